import random
import test_tabs { BrowserTab, css }
import ./helpers {
  as_saved, blank_tab, book_key, finish, finished, last_hop, listed, nearly, open_game, play_game,
  records_shown, save_elsewhere, save_key, stored_text, without_clocks,
}

with test_tabs

const both_new: List<Text> = [
  "Heaviest 980 g · 6:19 · 0 crashes New record",
  "Fastest 980 g · 6:19 · 0 crashes New record",
]

test "a finished climb from before the book is entered as the page opens, and left as it was" {
  climb = without_clocks(finished(1, 980, 379.0))
  tab = open_game(climb)
  expect tab.stored(:local, book_key(1)) is not none and stored_text(tab) == as_saved(climb)
  tab.click("See your summit picture")
  expect records_shown(tab) == both_new
}

test "if there's no room for it then, it's entered the next time" {
  tab = blank_tab()
  save_elsewhere(tab, without_clocks(finished(1, 980, 379.0)))
  tab.set_storage_full(true)
  tab.visit("/")
  tab.click("See your summit picture")
  expect records_shown(tab) == [] and tab.has_text(css(".left-out"), "no room")
  tab.set_storage_full(false)
  tab.reload()
  tab.click("See your summit picture")
  expect records_shown(tab) == both_new
}

test "if it's left to Add it, it doesn't come back by itself once it's been forgotten" {
  tab = blank_tab()
  save_elsewhere(tab, without_clocks(finished(1, 980, 379.0)))
  tab.set_storage_full(true)
  tab.visit("/")
  tab.click("See your summit picture")
  tab.click("Add it")
  expect records_shown(tab) == [] and tab.has_text(css(".left-out"), "no room")
  tab.set_storage_full(false)
  tab.click("Add it")
  expect records_shown(tab) == both_new
  tab.store(:local, book_key(1), none)
  tab.reload()
  tab.click("See your summit picture")
  expect records_shown(tab) == [] and tab.is_visible("Add it")
}

test "an old climb that isn't finished isn't entered" {
  tab = open_game(nearly(without_clocks(finished(1, 980, 379.0))))
  expect tab.stored_keys(:local) == [save_key]
}

test "the question before a new climb only warns of a picture that isn't in the book" {
  warning = "Your summit picture will be forgotten, so save it first if you want it."
  tab = blank_tab()
  finish(tab, finished(42, 980, 379.4))
  tab.click("Climb again")
  tab.click("New climb")
  expect tab.is_visible("Your summit picture stays in the summit book.")
  expect not tab.is_visible(warning)
  tab.click("Cancel")
  tab.store(:local, book_key(42), none, is_heard: false)
  tab.click("New climb")
  expect tab.is_visible(warning)
}

test "whichever order four open tabs finish in, the book has the best of their climbs" {
  set_time_limit(180s)
  var rng = random.new(each(1..=2))
  var tabs = List<BrowserTab>()
  for (seed, grams, seconds) in [
    (42, 980, 379.4), (42, 870, 308.4), (7, 980, 400.4), (42, 1050, 580.4),
  ] {
    tab = play_game(nearly(finished(seed, grams, seconds)))
    tab.resize(400, 400)
    tab.hide()
    tabs.push(tab)
  }

  rng.shuffle(edit tabs)
  for tab in tabs {
    tab.show()
    last_hop(tab)
    if tab.is_visible("Keep this one") {
      tab.click(["Keep this one", "Use the saved climb"][rng.below(2)])
    }

    tab.hide()
  }

  fresh = open_game()
  fresh.click("Summit book")
  expect listed(fresh) == [7, 42]
  expect fresh.texts(css(".book .record")).map(text => text.replace(" · 0 crashes", ""))
    == ["980 g · 6:40", "980 g · 6:40", "1,050 g · 9:40", "870 g · 5:08"]
}
