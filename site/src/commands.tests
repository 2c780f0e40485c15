import test_tabs { wait }
import ./helpers { new_climb, readouts }

with test_tabs

test "holding P down ends a pause, and doesn't start another" {
  tab = new_climb()
  tab.press("p")
  expect tab.is_visible("Paused")
  tab.key_down("p")
  tab.key_repeat("p")
  expect not tab.is_visible("Paused")
}

test "letting go of Space after choosing a part doesn't leave it behind" {
  tab = new_climb()
  tab.key_down("space")
  tab.click("Radio")
  tab.key_repeat("space")
  tab.key_up("space")
  expect readouts(tab)[3] == "1,800 g"
  tab.press("space")
  expect readouts(tab)[3] == "1,750 g"
}

// What the page shows if `key` goes down, the mouse clicks `button`, and the key then repeats.
fn screen_after(key: Str, button: Str?, repeats: Int) -> Text {
  tab = new_climb()
  tab.key_down(key)
  if button is some(label) { tab.click(label) }
  for _ in 0..repeats { tab.key_repeat(key) }
  tab.key_up(key)
  screen = tab.screen()
  tab.store(:local, "thin-air-ascent-muted", "false")
  tab.close()
  screen
}

test "no command does any more when its key repeats" {
  set_time_limit(120s)
  for command in all() {
    expect screen_after(command.keys, none, 1) == screen_after(command.keys, none, 0)
  }
}

test "no flying key does anything to a dialog that opens while it's down" {
  set_time_limit(120s)
  for key in ["space", "up", "left", "right", "w", "a", "d"] {
    for button in ["Radio", "Camps", "Pause and help"] {
      expect screen_after(key, button, 1) == screen_after(key, button, 0)
    }
  }
}
