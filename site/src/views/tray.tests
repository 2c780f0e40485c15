import test_tabs { css, wait }
import ../helpers { checkpoint, hold, leave, play_from, play_game, readouts }

with test_tabs

test "the dialog says what leaving a part would do, and keeping it changes nothing" {
  tab = play_game()
  tab.click("Spare battery")
  expect tab.is_visible("You'll only be able to charge to 60%.")

  // The rotors lift 3,600 g at base camp, so these need air of 50% and of 44.2%.
  expect tab.texts(css("dd")) == ["1,800 g → 1,590 g", "4.8 mi → 5.7 mi"]
  tab.click("Keep it")
  expect readouts(tab)[3..] == ["1,800 g", "100%"]
}

test "a part that's left takes its mass and its help with it at once" {
  tab = play_from(checkpoint(:lava))
  expect readouts(tab) == ["5.50 mi", "45%", "1,625 g", "1,800 g", "100%"]
  leave(tab, "Height gauge")
  leave(tab, "Spare battery")
  expect readouts(tab) == ["No gauge", "45%", "1,625 g", "1,510 g", "60%"]
  expect tab.texts(css(".part.is-gone span")) == ["Spare battery", "Height gauge"]
  expect tab.is_disabled("Height gauge") and tab.is_enabled("Radio")
}

test "parts can't be left in the air, and can again after landing" {
  tab = play_game()
  hold(tab, "up", 800ms)
  expect tab.is_disabled("Radio") and tab.is_visible("Land to leave a part")
  wait(4s)
  expect tab.is_enabled("Radio")
}

test "on a phone, where the parts have no names, the legs say which they are" {
  tab = play_game()
  expect tab.texts(css(".part .side")) == []
  (width, height) = each((360, 640), (844, 390))
  tab.resize(width, height)
  expect tab.texts(css(".part")).filter(text => text.ends_with(" 90 g"))
    == ["Rear 90 g", "Front 90 g"]
}
