// The keys that fly the craft. commands.tests has those that are only pressed.
import test_tabs { css, wait }
import ./helpers { hold, play_game, readouts }

with test_tabs

test "holding the up arrow lifts the craft away from the ground" {
  tab = play_game()
  wait(2s)
  ground = tab.color_at(css(".stage"), 100.0, 560.0)
  tab.key_down("up")
  wait(2500ms)
  expect tab.color_at(css(".stage"), 100.0, 560.0).g > ground.g + 50
}

test "Space flies the craft without pressing the button that was last clicked" {
  tab = play_game()
  tab.click("Last checkpoint")
  hold(tab, "space", 1s)
  expect readouts(tab)[0] != "0.00 mi"
}
