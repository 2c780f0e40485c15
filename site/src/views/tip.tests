import test_tabs { css, wait }
import ../helpers { checkpoint, hold, leave, play_from, play_game, readouts, tips }

with test_tabs

test "a hard landing wrecks the craft, and Enter goes back to camp" {
  tab = play_game()
  expect tips(tab) == ["Hold ↑ to spin up, and tilt with ← →. The next camp is uphill."]
  leave(tab, "Height gauge")
  hold(tab, "up", 3s)
  wait(6s)
  expect tips(tab) == ["Wrecked. That landing was too hard, so run the rotors to slow a fall."]
  expect tab.is_disabled("Radio")
  tab.press("enter")
  expect tab.is_enabled("Radio") and readouts(tab)[3] == "1,720 g"
}

test "hitting a cliff too fast has its own words, and a button back to the last camp" {
  tab = play_from(checkpoint(:scarp))
  tab.key_down("right")
  hold(tab, "up", 7s)
  expect tips(tab) == ["Wrecked. You hit the cliff too fast, so rise first and cross over after."]
  expect tab.texts(css(".tip button")) == ["Back to Under the Scarp"]
}

test "the first hops come with a lesson" {
  tab = play_from(checkpoint(:lava, [:battery, :solar_wing]))
  expect tips(tab)
    == ["Hold ↑ to wind the spring, and keep holding to stretch the hop. Lean with →."]
}

test "a craft in the shade is told that it won't charge there" {
  tab = play_from(checkpoint(:brink, [:battery], spent: 50_000, offset: -23.0))
  expect tips(tab)
    == ["Nothing charges in the shade. The sun is where the ground's edge is bright."]
}

test "a flat battery in the shade is a dead end, with a way out" {
  tab = play_from(checkpoint(:brink, [:battery], spent: 59_000, offset: -23.0))
  expect tips(tab) == ["Stranded. The charge has run out, and the sun doesn't reach here."]
  expect tab.is_visible("Back to The Brink")
}

test "a craft that's low on charge is told to rest, until it has" {
  tab = play_from(checkpoint(:foothills, [:battery, :solar_wing], spent: 55_000))
  expect tips(tab) == ["Low on charge. Rest here in the sun for a moment."]
  wait(3s)
  expect tips(tab) == []
}
