import test_tabs { BrowserTab, becomes_true, css, wait }
import ../helpers {
  blank_tab, book_key, checkpoint, eight_camps, finish, finished, leave, logbook_at, play_from,
  play_game, put_in_book, readouts, retreat_to, stored_text,
}

with test_tabs

test "the checkpoint gives back a part and the charge that went with it" {
  tab = play_from(checkpoint(:brink, [:radio], spent: 25_000, offset: -23.0))
  leave(tab, "Spare battery")
  expect readouts(tab)[3..] == ["1,540 g", "60%"]
  tab.press("r")
  expect readouts(tab)[3..] == ["1,750 g", "75%"]
  expect tab.texts(css(".part.is-gone span")) == ["Radio"]
}

test "with several camps behind it, R goes to the latest and each button goes to its own" {
  var logbook = logbook_at(checkpoint(:lava, [:cage, :radio, :camera], spent: 30_000))
  logbook.earlier.push(checkpoint(:foothills, [:cage], spent: 10_000))
  logbook.earlier.push(checkpoint(:brink, [:cage, :radio], spent: 20_000))
  tab = play_game(logbook)
  leave(tab, "Spare battery")
  tab.press("r")
  expect readouts(tab) == ["5.50 mi", "45%", "1,625 g", "1,540 g", "70%"]
  tab.press("c")
  retreat_to(tab, "Lycus Foothills")
  expect readouts(tab) == ["0.90 mi", "88%", "3,162 g", "1,660 g", "90%"]
}

test "the camps are listed with what they saved, and going back forgets the higher ones" {
  tab = play_from(checkpoint(:lava, [:cage, :camera], spent: 45_500))
  tab.press("c")
  expect tab.texts(css(".camps li div"))
    == ["Base Camp 0.0 mi · 1,800 g · 100% charge", "Lava Falls 5.5 mi · 1,590 g · 54% charge"]
  retreat_to(tab, "Base Camp")
  expect readouts(tab) == ["0.00 mi", "100%", "3,600 g", "1,800 g", "100%"]
  tab.click("Camps")
  expect tab.texts(css(".camps li strong")) == ["Base Camp"]
  tab.reload()
  expect tab.is_visible("Start the climb")
}

fn camps_listed(tab: BrowserTab) -> List<Text> { tab.texts(css(".camps li strong")) }

test "on a phone, two taps on Camps forget no camp" {
  tab = play_game(eight_camps(), is_phone: true)
  button = tab.bounding_box("Camps")
  tab.tap("Camps")
  wait(600ms)
  list = tab.bounding_box(css(".camps"))
  (x, y) = (button.x + button.width / 2.0, button.y + button.height / 2.0)
  tab.finger_down(css(".camps"), x - list.x, y - list.y)
  tab.finger_up()
  tab.reload()
  expect tab.is_visible("Continue from Frost Line")
  tab.tap("Continue from Frost Line")
  tab.tap("Camps")
  expect camps_listed(tab).size == 8
}

fn question(tab: BrowserTab) -> List<Text> { tab.texts(css(".confirm :is(h2, p)")) }

test "each earlier camp asks, with how many would be lost, and refusing changes nothing" {
  set_time_limit(120s)
  tab = play_game(eight_camps(), is_phone: true)
  saved = stored_text(tab)
  tab.tap("Camps")
  for (camp, lost) in [
    ("Base Camp", "7 camps"), ("The Brink", "4 camps"), ("Collapse Pits", "1 camp"),
  ] {
    for refusal in ["enter", "escape"] {
      tab.tap("Go back to {camp}")
      expect question(tab) == ["Go back to {camp}?", "You'll lose {lost} above it."]
      expect tab.is_focused("Cancel")
      tab.press(refusal)
      expect question(tab) == [] and camps_listed(tab).size == 8
      expect readouts(tab)[3..] == ["1,610 g", "50%"]
      expect stored_text(tab) == saved
    }
  }

  retreat_to(tab, "Collapse Pits")
  expect readouts(tab)[0] == "8.35 mi" and readouts(tab)[3..] == ["1,660 g", "75%"]
  tab.tap("Camps")
  expect camps_listed(tab).size == 7
}

test "the latest camp doesn't ask, and nor does R" {
  tab = play_game(eight_camps(), is_phone: true)
  leave(tab, "Camera")
  if each(true, false) {
    tab.press("r")
  } else {
    tab.tap("Camps")
    tab.tap("Go back to Frost Line")
  }

  expect tab.count(css("dialog")) == 0 and readouts(tab)[3] == "1,610 g"
  tab.tap("Camps")
  expect camps_listed(tab).size == 8
}

test "the summit counts as a camp, and its picture is warned of just while it isn't in the book" {
  set_time_limit(120s)
  tab = blank_tab()
  for seed in 2..=21 {
    put_in_book(tab, finished(seed, 870, 308.0), finished(seed, 870, 308.0))
  }

  finish(tab, finished(1, 980, 379.4))
  loss = "You'll lose 1 camp above it."
  warning = "{loss} Your summit picture will be lost too, so save it first if you want it."
  expect detail_at_summit(tab) == warning
  tab.click("Save the picture")
  expect becomes_true(5s, () => tab.downloads().size == 1)

  tab.click("Summit book")
  tab.click("Forget mountain 2")
  tab.click(css(".confirm button", text: "Forget"))
  tab.click("Close")
  tab.click("Add it")
  expect detail_at_summit(tab) == loss

  // Another tab forgets this mountain, and this one doesn't hear.
  tab.store(:local, book_key(1), none, is_heard: false)
  expect detail_at_summit(tab) == warning
}

// Reads what going back to Pangboche Crater would cost, and refuses.
fn detail_at_summit(tab: BrowserTab) -> Text {
  tab.click("Try to carry more")
  tab.click("Go back to Pangboche Crater")
  detail = question(tab)[1]
  tab.click("Cancel")
  tab.click("Close")
  detail
}
