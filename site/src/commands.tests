import test_tabs { BrowserTab, css }
import ./helpers { hold, play_game, readouts }

with test_tabs

test "letting go of Space after choosing a part doesn't leave it behind" {
  tab = play_game()
  tab.key_down("space")
  tab.click("Radio")
  tab.key_repeat("space")
  tab.key_up("space")
  expect readouts(tab)[3] == "1,800 g"
  tab.press("space")
  expect readouts(tab)[3] == "1,750 g"
}

// Repeats a key that's down, lets it go, and then closes any dialog.
fn is_repeat_ignored(tab: BrowserTab, key: Str) -> Bool {
  before = tab.screen()
  tab.key_repeat(key)
  tab.key_up(key)
  after = tab.screen()
  tab.press("escape")
  after == before
}

test "no command does any more when its key repeats" {
  tab = play_game()
  for command in all() {
    tab.key_down(command.keys)
    expect is_repeat_ignored(tab, command.keys)
  }
}

test "no flying key does anything to a dialog that opens while it's down" {
  set_time_limit(120s)
  tab = play_game()
  for key in ["space", "up", "left", "right", "w", "a", "d"] {
    for button in ["Radio", "Camps", "Pause and help"] {
      tab.key_down(key)
      tab.click(button)
      expect is_repeat_ignored(tab, key)
    }
  }
}

test "a part's number offers to leave it, just while the craft has it and is at a stop" {
  tab = play_game()
  tab.press("3")
  expect tab.texts(css(".discard :is(h2, p, dd)")) == [
    "Leave the roll cage?",
    "Hitting a cliff at half the speed will wreck the craft.",
    "1,800 g → 1,660 g",
    "4.8 mi → 5.4 mi",
  ]
  tab.press("enter")
  expect readouts(tab)[3] == "1,660 g"
  tab.press("3")
  expect tab.count(css("dialog")) == 0
  tab.press("r")
  expect readouts(tab)[3] == "1,800 g"

  hold(tab, "up", 1s)
  tab.press("3")
  expect tab.is_visible("Land to leave a part") and tab.count(css("dialog")) == 0
}
