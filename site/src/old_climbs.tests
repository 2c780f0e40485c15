import test_tabs { css }
import ./helpers {
  as_saved, blank_tab, book_key, finished, nearly, open_game, records_shown, save_elsewhere,
  save_key, stored_text, without_clocks,
}

with test_tabs

const both_new: List<Text> = [
  "Heaviest 980 g · 6:19 · 0 crashes New record",
  "Fastest 980 g · 6:19 · 0 crashes New record",
]

test "a finished climb from before the book is entered as the page opens, and left as it was" {
  climb = without_clocks(finished(1, 980, 379.0))
  tab = open_game(climb)
  expect tab.stored(:local, book_key(1)) is not none and stored_text(tab) == as_saved(climb)
  tab.click("See your summit picture")
  expect records_shown(tab) == both_new
}

test "if there's no room for it then, it's entered the next time" {
  tab = blank_tab()
  save_elsewhere(tab, without_clocks(finished(1, 980, 379.0)))
  tab.set_storage_full(true)
  tab.visit("/")
  tab.click("See your summit picture")
  expect records_shown(tab) == [] and tab.has_text(css(".left-out"), "no room")
  tab.set_storage_full(false)
  tab.reload()
  tab.click("See your summit picture")
  expect records_shown(tab) == both_new
}

test "if it's left to Add it, it doesn't come back by itself once it's been forgotten" {
  tab = blank_tab()
  save_elsewhere(tab, without_clocks(finished(1, 980, 379.0)))
  tab.set_storage_full(true)
  tab.visit("/")
  tab.click("See your summit picture")
  tab.click("Add it")
  expect records_shown(tab) == [] and tab.has_text(css(".left-out"), "no room")
  tab.set_storage_full(false)
  tab.click("Add it")
  expect records_shown(tab) == both_new
  tab.store(:local, book_key(1), none)
  tab.reload()
  tab.click("See your summit picture")
  expect records_shown(tab) == [] and tab.is_visible("Add it")
}

test "an old climb that isn't finished isn't entered" {
  tab = open_game(nearly(without_clocks(finished(1, 980, 379.0))))
  expect tab.stored_keys(:local) == [save_key]
}
