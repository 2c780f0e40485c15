import test_tabs { css, open_tab, wait }
import ./helpers { checkpoint, logbook_at, open_game, play_game, stored_text }
import ./rules/camp { Camp }

with test_tabs

test "holding the up arrow lifts the craft away from the ground" {
  tab = play_game()
  wait(2s)
  ground = tab.color_at(css(".stage"), 100.0, 560.0)
  tab.key_down("up")
  wait(2500ms)
  expect tab.color_at(css(".stage"), 100.0, 560.0).g > ground.g + 50
}

test "a link names the mountain, and a number that isn't one can't be started" {
  tab = open_tab("/?mountain=77")
  expect tab.value("Mountain") == "77"
  tab.type("Mountain", "0")
  expect tab.is_disabled("Start the climb") and tab.is_visible("Choose a mountain from 1 to 99999.")
  tab.type("Mountain", "512")
  tab.press("enter")
  expect tab.address() == "/?mountain=512" and not tab.is_visible("Start the climb")
}

test "a saved climb is offered, and isn't replaced without asking" {
  tab = open_game(logbook_at(checkpoint(:lava)))
  tab.click("New climb")
  expect tab.is_visible("Your climb to Lava Falls will be forgotten.")
  tab.click("Cancel")
  tab.reload()
  expect tab.is_visible("Continue from Lava Falls")
  tab.click("New climb")
  tab.click("Start over")
  tab.reload()
  expect tab.is_visible("Start the climb") and not tab.is_visible("Continue from Lava Falls")
}

test "whichever climb the title screen offers, it stays saved until the player agrees to lose it" {
  set_time_limit(120s)
  for camp in Camp.all[1..] {
    tab = open_game(logbook_at(checkpoint(camp)))
    saved = stored_text(tab)
    tab.press_in("Mountain", "enter")
    expect stored_text(tab) == saved
    tab.click("Start over")
    expect stored_text(tab) != saved
    tab.close()
  }
}

test "the sound stays off after a reload" {
  tab = play_game()
  tab.press("m")
  tab.reload()
  tab.click("Start the climb")
  tab.click("Turn the sound on")
  expect tab.is_visible("Turn the sound off")
}

test "random clicks and keys don't break the page" {
  set_time_limit(120s)
  tab = play_game()
  tab.set_frame_rate(4)
  tab.run_random_steps(40)
  expect tab.is_visible(css(".stage"))
}
