import test_tabs { BrowserTab }
import ./helpers { play_game, readouts }

with test_tabs

test "holding P down ends a pause, and doesn't start another" {
  tab = play_game()
  tab.press("p")
  expect tab.is_visible("Paused")
  tab.key_down("p")
  tab.key_repeat("p")
  expect not tab.is_visible("Paused")
}

test "letting go of Space after choosing a part doesn't leave it behind" {
  tab = play_game()
  tab.key_down("space")
  tab.click("Radio")
  tab.key_repeat("space")
  tab.key_up("space")
  expect readouts(tab)[3] == "1,800 g"
  tab.press("space")
  expect readouts(tab)[3] == "1,750 g"
}

// Repeats a key that's down, lets it go, and then closes any dialog.
fn is_repeat_ignored(tab: BrowserTab, key: Str) -> Bool {
  before = tab.screen()
  tab.key_repeat(key)
  tab.key_up(key)
  after = tab.screen()
  tab.press("escape")
  after == before
}

test "no command does any more when its key repeats" {
  tab = play_game()
  for command in all() {
    tab.key_down(command.keys)
    expect is_repeat_ignored(tab, command.keys)
  }
}

test "no flying key does anything to a dialog that opens while it's down" {
  set_time_limit(120s)
  tab = play_game()
  for key in ["space", "up", "left", "right", "w", "a", "d"] {
    for button in ["Radio", "Camps", "Pause and help"] {
      tab.key_down(key)
      tab.click(button)
      expect is_repeat_ignored(tab, key)
    }
  }
}

// A test can't turn Caps Lock on, which is the other way that the two could disagree.
test "just the keys that start a pause end one" {
  tab = play_game()
  for keys in ["p", "ctrl+p", "alt+p", "shift+p"] {
    tab.press(keys)
    starts = tab.is_visible("Paused")
    if not starts { tab.press("p") }
    tab.press(keys)
    expect starts == (keys == "p") and tab.is_visible("Paused") == not starts
    tab.press("escape")
  }
}
