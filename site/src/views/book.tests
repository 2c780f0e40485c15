import test_tabs { BrowserTab, becomes_true, css, role }
import ../helpers {
  blank_tab, book_key, checkpoint, finish, finished, held_by, hold, is_asked, last_hop, listed,
  logbook_at, nearly, open_game, play_game, put_in_book, readouts, records_shown, retreat_to,
  save_elsewhere, stored_text, without_clocks,
}
import ../rules/climb { Logbook, Waypoint }

with test_tabs

// Heaviest and then Fastest, for each mountain.
fn figures(tab: BrowserTab) -> List<Text> { tab.texts(css(".book .record")) }

// Saves the picture that's in this part of the page, and returns its name and its bytes.
fn download(tab: BrowserTab, place: Str) -> test_tabs.TestFile {
  before = tab.downloads().size
  tab.click(css("{place} button", text: "Save the picture"))
  expect becomes_true(5s, () => tab.downloads().size > before)
  tab.downloads()[before]
}

fn with_route(take logbook: Logbook) -> Logbook {
  logbook.route = List.filled_by(40, i => Waypoint { x: 20.0 * F64(i), y: F64(i * (10 + i % 2)) })
  logbook.latest.route_size = 40
  logbook
}

test "an empty book says how to fill it" {
  tab = open_game()
  tab.click("Summit book")
  expect listed(tab) == [] and tab.has_text(css(".book"), "Reach a summit")
  tab.press("escape")
  expect tab.is_focused("Summit book")
}

test "both records keep the very picture that the summit showed, after going back to base camp" {
  set_time_limit(120s)
  tab = blank_tab()
  finish(tab, with_route(finished(42, 980, 379.4)))
  at_summit = download(tab, "section.summit")
  tab.click("Try to carry more")
  retreat_to(tab, "Base Camp")
  tab.reload()
  saved = stored_text(tab)
  tab.click("Summit book")
  expect listed(tab) == [42]
  for category in ["Heaviest", "Fastest"] {
    tab.press_in("{category} on mountain 42: 980 g · 6:19 · 0 crashes", "enter")
    expect tab.count(css("dialog .story li")) == 7
    is_same_picture = download(tab, "dialog") == at_summit
    expect is_same_picture
    tab.press("escape")
  }

  expect listed(tab) == [42] and stored_text(tab) == saved
}

test "an out-of-date tab's climb is entered, and looking at it leaves the saved climb alone" {
  set_time_limit(120s)
  tab = play_game(nearly(finished(42, 980, 379.4)))
  tab.hide()
  other = blank_tab()
  finish(other, finished(7, 870, 308.4))
  other.close()
  tab.show()
  last_hop(tab)
  expect is_asked(tab)
  tab.press("escape")
  expect records_shown(tab)[0] == "Heaviest 980 g · 6:19 · 0 crashes New record"
  tab.close()

  fresh = open_game()
  fresh.click("See your summit picture")
  before = download(fresh, "section.summit")
  fresh.click("Summit book")
  expect listed(fresh) == [7, 42]
  fresh.click("Fastest on mountain 42: 980 g · 6:19 · 0 crashes")
  expect download(fresh, "dialog").name == "thin-air-ascent-42.png"
  fresh.click("Back to the book")
  fresh.click("Close")
  fresh.click("Climb again")
  fresh.click("See your summit picture")
  is_same_picture = download(fresh, "section.summit") == before
  expect is_same_picture and before.name == "thin-air-ascent-7.png"
}

test "mountains are listed by number, and damage costs only the damaged record" {
  tab = open_game(nearly(finished(5, 980, 379.4)))
  for seed in [100, 9, 42, 8] {
    put_in_book(
      tab,
      finished(seed, 1050, 580.0, crashes: 3),
      finished(seed, 870, 308.0, crashes: 1),
    )
  }

  key = book_key(42)
  tab.store(:local, key, (tab.stored(:local, key) else "").replace(`"grams":1050`, `"grams":1`))
  tab.store(:local, book_key(8), "[oops")
  tab.reload()
  expect tab.is_visible("Continue from Pangboche Crater")
  tab.click("Summit book")
  (heavy, fast) = ("1,050 g · 9:40 · 3 crashes", "870 g · 5:08 · 1 crash")
  expect listed(tab) == [9, 42, 100] and figures(tab) == [heavy, fast, fast, fast, heavy, fast]
}

fn forget(tab: BrowserTab, seed: Int) {
  tab.click("Forget mountain {seed}")
  tab.click(css(".confirm button", text: "Forget"))
}

test "a forgotten mountain stays forgotten, and its saved climb can be added again" {
  set_time_limit(120s)
  climb = finished(1, 980, 379.4)
  tab = blank_tab()
  if each(true, false) { save_elsewhere(tab, without_clocks(climb)) } else { finish(tab, climb) }

  saved = stored_text(tab)
  tab.visit("/")
  for _ in 0..2 {
    tab.click("Summit book")
    tab.click("Forget mountain 1")
    tab.click("Cancel")
    expect figures(tab) == ["980 g · 6:19 · 0 crashes", "980 g · 6:19 · 0 crashes"]
    forget(tab, 1)
    tab.reload()
    tab.click("Summit book")
    expect listed(tab) == [] and stored_text(tab) == saved
    tab.click("Close")
    tab.click("See your summit picture")
    expect tab.is_visible(css("#poster")) and records_shown(tab) == []
    tab.click("Add it")
    expect tab.count(css(".badge", text: "New record")) == 2 and not tab.is_visible("Add it")
  }
}

fn book_texts(tab: BrowserTab) -> List<Text?> {
  List.filled_by(21, i => tab.stored(:local, book_key(i + 1)))
}

test "a full book drops nothing, and takes a new mountain once another has been forgotten" {
  set_time_limit(120s)
  tab = blank_tab()
  for seed in 1..=20 {
    put_in_book(tab, finished(seed, 980, 379.0), finished(seed, 980, 379.0))
  }

  finish(tab, finished(20, 870, 308.4))
  expect records_shown(tab)[1] == "Fastest 870 g · 5:08 · 0 crashes New record"
  before = book_texts(tab)
  finish(tab, finished(21, 980, 379.4))
  expect tab.has_text(css(".left-out"), "the book is full") and book_texts(tab) == before
  tab.click("Add it")
  expect tab.has_text(css(".left-out"), "the book is full") and book_texts(tab) == before
  tab.click("Summit book")
  forget(tab, 3)
  tab.click("Close")
  expect not tab.has_text(css(".left-out"), "the book is full")
  tab.click("Add it")
  tab.click("Summit book")
  expect listed(tab) == [1, 2] + List.filled_by(18, i => i + 4)
}

test "Climb it starts that mountain afresh, and asks just when a new climb would" {
  tab = blank_tab()
  put_in_book(tab, finished(42, 980, 379.0), finished(42, 980, 379.0))
  has_climb = each(true, false)
  if has_climb { save_elsewhere(tab, nearly(finished(7, 870, 300.0))) }

  tab.visit("/")
  tab.press_in("Summit book", "enter")
  tab.press_in("Climb it: mountain 42", "enter")
  if has_climb {
    expect tab.is_visible("Your climb to Pangboche Crater will be forgotten.")
    tab.press("escape")
    expect tab.address() == "/" and tab.is_focused("Climb it: mountain 42")
    tab.press("enter")
    tab.click("Start over")
  }

  expect tab.address() == "/?mountain=42" and not tab.is_visible(role(:dialog))
  expect readouts(tab) == ["0.00 mi", "100%", "3,600 g", "1,800 g", "100%"]
  hold(tab, "space", 1s)
  expect readouts(tab)[0] != "0.00 mi"
}

test "changing the book doesn't put another tab out of date" {
  set_time_limit(120s)
  tab = play_game(logbook_at(checkpoint(:lava)), held_by(finished(1, 980, 379.0)))
  other = open_game()
  other.click("Summit book")
  forget(other, 1)
  expect listed(other) == []
  tab.press("r")
  expect not tab.is_visible(role(:dialog))
}

test "by keyboard, a held Enter agrees to nothing, and the book keeps the keys after Forget" {
  tab = open_game(nearly(finished(7, 870, 300.0)))
  put_in_book(tab, finished(42, 980, 379.0), finished(42, 980, 379.0))
  for button in ["Summit book", "Climb it: mountain 42", "Forget mountain 42"] {
    tab.focus(button)
    tab.key_down("enter")
    tab.key_repeat("enter")
    tab.key_up("enter")
    expect tab.is_visible(css(".confirm")) == (button != "Summit book")
    if button != "Summit book" { tab.press("escape") }
    expect listed(tab) == [42]
  }

  tab.press("enter")
  tab.press_in(css(".confirm button", text: "Forget"), "enter")
  expect listed(tab) == []
  tab.press("escape")
  expect tab.is_focused("Summit book")
}
