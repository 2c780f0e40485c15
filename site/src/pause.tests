// The pause. leaving.tests has the one that comes of leaving the page.
import test_tabs { css, wait }
import ./helpers { checkpoint, leave, play_from, play_game, readouts }

with test_tabs

test "a pause holds the craft in the air, and lets go of the keys" {
  tab = play_game()
  tab.key_down("up")
  wait(1500ms)
  tab.press("p")
  paused = readouts(tab)
  wait(1s)
  expect readouts(tab) == paused and paused[0] != "0.00 mi"
  tab.key_up("up")
  tab.click("Carry on")
  wait(8s)
  expect readouts(tab)[0] == "0.00 mi"
}

test "a pause while the spring is being wound doesn't set off a hop" {
  tab = play_from(checkpoint(:frost))
  tab.key_down("up")
  wait(500ms)
  tab.press("p")
  tab.key_up("up")
  expect tab.is_visible("Paused")
  tab.press("p")
  wait(400ms)
  expect not tab.is_visible("Paused") and readouts(tab)[0] == "10.20 mi"
}

test "holding P down ends a pause, and doesn't start another" {
  tab = play_game()
  tab.press("p")
  expect tab.is_visible("Paused")
  tab.key_down("p")
  tab.key_repeat("p")
  expect not tab.is_visible("Paused")
}

// A test can't turn Caps Lock on, which is the other way that the two could disagree.
test "just the keys that start a pause end one" {
  tab = play_game()
  for keys in ["p", "ctrl+p", "alt+p", "shift+p"] {
    tab.press(keys)
    starts = tab.is_visible("Paused")
    if not starts { tab.press("p") }
    tab.press(keys)
    expect starts == (keys == "p") and tab.is_visible("Paused") == not starts
    tab.press("escape")
  }
}

test "M, C and R do nothing in a pause" {
  tab = play_game()
  leave(tab, "Radio")
  tab.press("p")
  for key in ["m", "c", "r"] {
    tab.press(key)
    expect tab.is_visible("Paused") and tab.count(css(".camps")) == 0
  }

  tab.click("Carry on")
  expect tab.is_visible("Turn the sound off") and readouts(tab)[3] == "1,750 g"
}
