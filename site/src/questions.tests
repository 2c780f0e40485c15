import test_tabs { BrowserTab, becomes_true, css, wait }
import ./helpers {
  blank_tab, book_key, camps_listed, checkpoint, eight_camps, finish, finished, leave, logbook_at,
  open_game, play_game, put_in_book, readouts, retreat_to, stored_text,
}
import ./rules/camp { Camp }

with test_tabs

test "a saved climb is offered, and isn't replaced without asking" {
  tab = open_game(logbook_at(checkpoint(:lava)))
  tab.click("New climb")
  expect tab.is_visible("Your climb to Lava Falls will be forgotten.")
  tab.click("Cancel")
  tab.reload()
  expect tab.is_visible("Continue from Lava Falls")
  tab.click("New climb")
  tab.click("Start over")
  tab.reload()
  expect tab.is_visible("Start the climb") and not tab.is_visible("Continue from Lava Falls")
}

test "whichever climb the title screen offers, it stays saved until the player agrees to lose it" {
  set_time_limit(120s)
  for camp in Camp.all[1..] {
    tab = open_game(logbook_at(checkpoint(camp)))
    saved = stored_text(tab)
    tab.press_in("Mountain", "enter")
    expect stored_text(tab) == saved
    tab.click("Start over")
    expect stored_text(tab) != saved
    tab.close()
  }
}

test "a new climb doesn't wipe the summit picture without asking" {
  // This climb isn't in the summit book.
  tab = play_game(finished(1, 980, 379.0))
  tab.click("Climb again")
  tab.click("New climb")
  expect tab.is_visible("Start a new climb?")
  expect tab.is_visible("Your summit picture will be forgotten, so save it first if you want it.")
  tab.click("Cancel")
  tab.click("See your summit picture")
  expect tab.is_visible("You reached the summit")
}

test "the question before a new climb only warns of a picture that isn't in the book" {
  warning = "Your summit picture will be forgotten, so save it first if you want it."
  tab = blank_tab()
  finish(tab, finished(42, 980, 379.4))
  tab.click("Climb again")
  tab.click("New climb")
  expect tab.is_visible("Your summit picture stays in the summit book.")
  expect not tab.is_visible(warning)
  tab.click("Cancel")
  tab.store(:local, book_key(42), none, is_heard: false)
  tab.click("New climb")
  expect tab.is_visible(warning)
}

test "on a phone, two taps on Camps forget no camp" {
  tab = play_game(eight_camps(), is_phone: true)
  button = tab.bounding_box("Camps")
  tab.tap("Camps")
  wait(600ms)
  list = tab.bounding_box(css(".camps"))
  (x, y) = (button.x + button.width / 2.0, button.y + button.height / 2.0)
  tab.finger_down(css(".camps"), x - list.x, y - list.y)
  tab.finger_up()
  tab.reload()
  expect tab.is_visible("Continue from Frost Line")
  tab.tap("Continue from Frost Line")
  tab.tap("Camps")
  expect camps_listed(tab).size == 8
}

fn question(tab: BrowserTab) -> List<Text> { tab.texts(css(".confirm :is(h2, p)")) }

test "each earlier camp asks, with how many would be lost, and refusing changes nothing" {
  set_time_limit(120s)
  tab = play_game(eight_camps(), is_phone: true)
  saved = stored_text(tab)
  tab.tap("Camps")
  for (camp, lost) in [
    ("Base Camp", "7 camps"), ("The Brink", "4 camps"), ("Collapse Pits", "1 camp"),
  ] {
    for refusal in ["enter", "escape"] {
      tab.tap("Go back to {camp}")
      expect question(tab) == ["Go back to {camp}?", "You'll lose {lost} above it."]
      expect tab.is_focused("Cancel")
      tab.press(refusal)
      expect question(tab) == [] and camps_listed(tab).size == 8
      expect readouts(tab)[3..] == ["1,610 g", "50%"]
      expect stored_text(tab) == saved
    }
  }

  retreat_to(tab, "Collapse Pits")
  expect readouts(tab)[0] == "8.35 mi" and readouts(tab)[3..] == ["1,660 g", "75%"]
  tab.tap("Camps")
  expect camps_listed(tab).size == 7
}

test "the latest camp doesn't ask, and nor does R" {
  tab = play_game(eight_camps(), is_phone: true)
  leave(tab, "Camera")
  if each(true, false) {
    tab.press("r")
  } else {
    tab.tap("Camps")
    tab.tap("Go back to Frost Line")
  }

  expect tab.count(css("dialog")) == 0 and readouts(tab)[3] == "1,610 g"
  tab.tap("Camps")
  expect camps_listed(tab).size == 8
}

test "the summit counts as a camp, and its picture is warned of just while it isn't in the book" {
  set_time_limit(120s)
  tab = blank_tab()
  for seed in 2..=21 {
    put_in_book(tab, finished(seed, 870, 308.0), finished(seed, 870, 308.0))
  }

  finish(tab, finished(1, 980, 379.4))
  loss = "You'll lose 1 camp above it."
  warning = "{loss} Your summit picture will be lost too, so save it first if you want it."
  expect detail_at_summit(tab) == warning
  tab.click("Save the picture")
  expect becomes_true(5s, () => tab.downloads().size == 1)

  tab.click("Summit book")
  tab.click("Forget mountain 2")
  tab.click(css(".confirm button", text: "Forget"))
  tab.click("Close")
  tab.click("Add it")
  expect detail_at_summit(tab) == loss

  // Another tab forgets this mountain, and this one doesn't hear.
  tab.store(:local, book_key(1), none, is_heard: false)
  expect detail_at_summit(tab) == warning
}

// Reads what going back to Pangboche Crater would cost, and refuses.
fn detail_at_summit(tab: BrowserTab) -> Text {
  tab.click("Try to carry more")
  tab.click("Go back to Pangboche Crater")
  detail = question(tab)[1]
  tab.click("Cancel")
  tab.click("Close")
  detail
}
