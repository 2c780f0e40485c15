import test_tabs { BrowserTab }
import ./helpers { play_game, readouts }

with test_tabs

test "letting go of Space after choosing a part doesn't leave it behind" {
  tab = play_game()
  tab.key_down("space")
  tab.click("Radio")
  tab.key_repeat("space")
  tab.key_up("space")
  expect readouts(tab)[3] == "1,800 g"
  tab.press("space")
  expect readouts(tab)[3] == "1,750 g"
}

// Repeats a key that's down, lets it go, and then closes any dialog.
fn is_repeat_ignored(tab: BrowserTab, key: Str) -> Bool {
  before = tab.screen()
  tab.key_repeat(key)
  tab.key_up(key)
  after = tab.screen()
  tab.press("escape")
  after == before
}

test "no command does any more when its key repeats" {
  tab = play_game()
  for command in all() {
    tab.key_down(command.keys)
    expect is_repeat_ignored(tab, command.keys)
  }
}

test "no flying key does anything to a dialog that opens while it's down" {
  set_time_limit(120s)
  tab = play_game()
  for key in ["space", "up", "left", "right", "w", "a", "d"] {
    for button in ["Radio", "Camps", "Pause and help"] {
      tab.key_down(key)
      tab.click(button)
      expect is_repeat_ignored(tab, key)
    }
  }
}
