import test_tabs { css, wait }
import ../helpers { play_game, readouts }

with test_tabs

test "two fingers fly the craft, and an interrupted touch lets go of both" {
  tab = play_game(is_phone: true)
  tab.resize(390, 800)
  tab.finger_down("Spin", 30.0, 30.0)
  tab.finger_down("Tilt left", 30.0, 30.0, finger: 2)
  wait(1500ms)
  expect tab.count(css(".pad .is-held")) == 2 and readouts(tab)[0] != "0.00 mi"
  tab.cancel_touch()
  wait(6s)
  expect tab.count(css(".pad .is-held")) == 0 and readouts(tab)[0] == "0.00 mi"
}
