import test_tabs { BrowserTab, becomes_true, css, open_tab }
import ../helpers {
  blank_tab, finish, finished, last_hop, listed, nearly, open_with, put_in_book, records_shown,
}
import ../rules/climb { Logbook, Waypoint }

with test_tabs

// Heaviest and then Fastest, for each mountain.
fn figures(tab: BrowserTab) -> List<Text> { tab.texts(css(".book .record")) }

// Saves the picture that's in this part of the page, and returns its name and its bytes.
fn download(tab: BrowserTab, place: Str) -> test_tabs.TestFile {
  before = tab.downloads().size
  tab.click(css("{place} button", text: "Save the picture"))
  expect becomes_true(5s, () => tab.downloads().size > before)
  tab.downloads()[before]
}

fn with_route(take logbook: Logbook) -> Logbook {
  logbook.route = List.filled_by(40, i => Waypoint { x: 20.0 * F64(i), y: F64(i * (10 + i % 2)) })
  logbook.latest.route_size = 40
  logbook
}

test "an empty book says how to fill it" {
  tab = open_tab("/")
  tab.click("Summit book")
  expect listed(tab) == [] and tab.has_text(css(".book"), "Reach a summit")
  tab.press("escape")
  expect tab.is_focused("Summit book")
}

test "both records keep the very picture that the summit showed, after going back to base camp" {
  set_time_limit(120s)
  tab = blank_tab()
  finish(tab, with_route(finished(42, 980, 379.4)))
  at_summit = download(tab, "section.summit")
  tab.click("Try to carry more")
  tab.click("Go back to Base Camp")
  tab.reload()
  saved = tab.stored(:local, "thin-air-ascent")
  tab.click("Summit book")
  expect listed(tab) == [42]
  for category in ["Heaviest", "Fastest"] {
    tab.press_in("{category} on mountain 42: 980 g · 6:19 · 0 crashes", "enter")
    expect tab.count(css("dialog .story li")) == 7
    is_same_picture = download(tab, "dialog") == at_summit
    expect is_same_picture
    tab.press("escape")
  }

  expect listed(tab) == [42] and tab.stored(:local, "thin-air-ascent") == saved
}

test "an out-of-date tab's climb is entered, and looking at it leaves the saved climb alone" {
  set_time_limit(120s)
  tab = open_with(nearly(finished(42, 980, 379.4)))
  tab.click("Continue from Pangboche Crater")
  tab.hide()
  other = blank_tab()
  finish(other, finished(7, 870, 308.4))
  other.close()
  tab.show()
  last_hop(tab)
  expect tab.is_visible("Which climb do you want to keep?")
  tab.press("escape")
  expect records_shown(tab)[0] == "Heaviest 980 g · 6:19 · 0 crashes New record"
  tab.close()

  fresh = blank_tab()
  fresh.visit("/")
  fresh.click("See your summit picture")
  before = download(fresh, "section.summit")
  fresh.click("Summit book")
  expect listed(fresh) == [7, 42]
  fresh.click("Fastest on mountain 42: 980 g · 6:19 · 0 crashes")
  expect download(fresh, "dialog").name == "thin-air-ascent-42.png"
  fresh.click("Back to the book")
  fresh.click("Close")
  fresh.click("Climb again")
  fresh.click("See your summit picture")
  is_same_picture = download(fresh, "section.summit") == before
  expect is_same_picture and before.name == "thin-air-ascent-7.png"
}

test "mountains are listed by number, and damage costs only the damaged record" {
  tab = open_with(nearly(finished(5, 980, 379.4)))
  for seed in [100, 9, 42, 8] {
    put_in_book(
      tab,
      finished(seed, 1050, 580.0, crashes: 3),
      finished(seed, 870, 308.0, crashes: 1),
    )
  }

  key = "thin-air-ascent-book/42"
  tab.store(:local, key, (tab.stored(:local, key) else "").replace(`"grams":1050`, `"grams":1`))
  tab.store(:local, "thin-air-ascent-book/8", "[oops")
  tab.reload()
  expect tab.is_visible("Continue from Pangboche Crater")
  tab.click("Summit book")
  (heavy, fast) = ("1,050 g · 9:40 · 3 crashes", "870 g · 5:08 · 1 crash")
  expect listed(tab) == [9, 42, 100] and figures(tab) == [heavy, fast, fast, fast, heavy, fast]
}
