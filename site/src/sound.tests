import test_tabs
import ./helpers { play_game }

with test_tabs

test "the sound stays off after a reload" {
  tab = play_game()
  tab.press("m")
  tab.reload()
  tab.click("Start the climb")
  tab.click("Turn the sound on")
  expect tab.is_visible("Turn the sound off")
}
