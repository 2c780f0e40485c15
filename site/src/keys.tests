// The keys that fly the craft. commands.tests has those that are only pressed.
import test_tabs { BrowserTab, css, wait }
import ./helpers { hold, play_game, readouts }

with test_tabs

test "holding the up arrow lifts the craft away from the ground" {
  tab = play_game()
  wait(2s)
  ground = tab.color_at(css(".stage"), 100.0, 560.0)
  tab.key_down("up")
  wait(2500ms)
  expect tab.color_at(css(".stage"), 100.0, 560.0).g > ground.g + 50
}

test "Space flies the craft without pressing the button that was last clicked" {
  tab = play_game()
  tab.click("Last checkpoint")
  hold(tab, "space", 1s)
  expect readouts(tab)[0] != "0.00 mi"
}

fn is_spinning(tab: BrowserTab) -> Bool { tab.count(css(".key-spin.is-held")) == 1 }

test "with two keys down for the rotors, they run until both are let go" {
  tab = play_game()
  tab.key_down("w")
  hold(tab, "up", 600ms)
  height = readouts(tab)[0]
  wait(1s)
  expect is_spinning(tab) and readouts(tab)[0] > height
  tab.key_up("w")
  expect not is_spinning(tab)
}

test "a flying key does nothing while Ctrl is down" {
  tab = play_game()
  hold(tab, "up", 1s)
  tab.press("r")
  tab.key_down("ctrl")
  hold(tab, "up", 1s)
  expect readouts(tab)[0] == "0.00 mi" and readouts(tab)[4] == "100%"
}
