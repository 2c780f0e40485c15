import test_tabs { css }
import ./helpers { checkpoint, logbook_at, open_game, play_game, stored_text }
import ./rules/camp { Camp }

with test_tabs

test "a saved climb is offered, and isn't replaced without asking" {
  tab = open_game(logbook_at(checkpoint(:lava)))
  tab.click("New climb")
  expect tab.is_visible("Your climb to Lava Falls will be forgotten.")
  tab.click("Cancel")
  tab.reload()
  expect tab.is_visible("Continue from Lava Falls")
  tab.click("New climb")
  tab.click("Start over")
  tab.reload()
  expect tab.is_visible("Start the climb") and not tab.is_visible("Continue from Lava Falls")
}

test "whichever climb the title screen offers, it stays saved until the player agrees to lose it" {
  set_time_limit(120s)
  for camp in Camp.all[1..] {
    tab = open_game(logbook_at(checkpoint(camp)))
    saved = stored_text(tab)
    tab.press_in("Mountain", "enter")
    expect stored_text(tab) == saved
    tab.click("Start over")
    expect stored_text(tab) != saved
    tab.close()
  }
}

test "random clicks and keys don't break the page" {
  set_time_limit(120s)
  tab = play_game()
  tab.set_frame_rate(4)
  tab.run_random_steps(40)
  expect tab.is_visible(css(".stage"))
}
