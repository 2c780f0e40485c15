import test_tabs { css, wait }
import ../helpers { play_game, readouts }

with test_tabs

test "two fingers fly the craft, and an interrupted touch lets go of both" {
  tab = play_game(is_phone: true)
  tab.resize(390, 800)
  tab.finger_down("Spin", 30.0, 30.0)
  tab.finger_down("Tilt left", 30.0, 30.0, finger: 2)
  wait(1500ms)
  expect tab.count(css(".pad .is-held")) == 2 and readouts(tab)[0] != "0.00 mi"
  tab.cancel_touch()
  wait(6s)
  expect tab.count(css(".pad .is-held")) == 0 and readouts(tab)[0] == "0.00 mi"
}

test "nothing overlaps or runs off the screen, on a phone either way up or on a tablet" {
  for (width, height) in [(360, 640), (844, 390), (820, 1180)] {
    tab = play_game(is_phone: true)
    tab.resize(width, height)
    boxes = tab.bounding_boxes(css(".hud .glass"))
    for index, box in boxes {
      expect box.x >= 0.0 and box.x + box.width <= F64(width) and box.y + box.height <= F64(height)
      expect not boxes[..index].any(other => other.overlaps(box))
    }

    tab.close()
  }
}
