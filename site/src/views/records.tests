import test_tabs { css }
import ../helpers {
  blank_tab, finish, finished, held_by, last_hop, nearly, open_game, play_game, put_in_book,
  records_shown, save_key,
}

with test_tabs

test "each climb of mountain 42 takes just the records that it beats" {
  set_time_limit(120s)
  tab = blank_tab()
  for (grams, seconds, crashes, heaviest, fastest) in [
    (980, 379.4, 0, "980 g · 6:19 · 0 crashes New record", "980 g · 6:19 · 0 crashes New record"),
    (870, 308.1, 1, "980 g · 6:19 · 0 crashes", "870 g · 5:08 · 1 crash New record"),
    (1050, 580.4, 3, "1,050 g · 9:40 · 3 crashes New record", "870 g · 5:08 · 1 crash"),
    (980, 379.4, 0, "1,050 g · 9:40 · 3 crashes", "870 g · 5:08 · 1 crash"),
    (1050, 579.4, 4, "1,050 g · 9:39 · 4 crashes New record", "870 g · 5:08 · 1 crash"),
    (980, 308.8, 2, "1,050 g · 9:39 · 4 crashes", "980 g · 5:08 · 2 crashes New record"),
    (980, 308.2, 0, "1,050 g · 9:39 · 4 crashes", "980 g · 5:08 · 2 crashes"),
  ] {
    finish(tab, finished(42, grams, seconds, crashes: crashes))
    expect records_shown(tab) == ["Heaviest {heaviest}", "Fastest {fastest}"]
    expect not tab.is_visible("Add it")
  }
}

test "a tab that slept through another's record doesn't replace it with a worse one" {
  tab = play_game(nearly(finished(42, 980, 379.4)))
  put_in_book(tab, finished(42, 1050, 580.0), finished(42, 1050, 580.0), is_heard: false)
  last_hop(tab)
  expect records_shown(tab)
    == ["Heaviest 1,050 g · 9:40 · 0 crashes", "Fastest 980 g · 6:19 · 0 crashes New record"]

  // It does hear of this one.
  put_in_book(tab, finished(42, 1050, 300.0), finished(42, 1050, 300.0))
  expect records_shown(tab)
    == ["Heaviest 1,050 g · 5:00 · 0 crashes", "Fastest 1,050 g · 5:00 · 0 crashes"]
}

const no_room = "This climb isn't in the summit book, because this browser has no room for it."

test "with no room, the old records stay, and the climb can be added once there is some" {
  tab = play_game(nearly(finished(42, 980, 379.4)), held_by(finished(42, 870, 400.0)))
  tab.set_storage_full(true)
  last_hop(tab)
  expect tab.texts(css(".left-out p")) == [no_room]
  tab.click("Add it")
  expect tab.texts(css(".left-out p")) == [no_room]
  expect records_shown(tab)
    == ["Heaviest 870 g · 6:40 · 0 crashes", "Fastest 870 g · 6:40 · 0 crashes"]
  tab.set_storage_full(false)
  tab.click("Add it")
  expect records_shown(tab) == [
    "Heaviest 980 g · 6:19 · 0 crashes New record",
    "Fastest 980 g · 6:19 · 0 crashes New record",
  ]
  expect not tab.is_visible("Add it") and not tab.is_visible(no_room)
}

test "after a reload, the summit screen says that there's no room just if there's still none" {
  tab = open_game(finished(42, 980, 379.0))
  is_full = each(true, false)
  tab.set_storage_full(is_full)
  tab.click("See your summit picture")
  expect tab.is_visible(no_room) == is_full and tab.is_visible("Add it")
  expect tab.stored_keys(:local) == [save_key]
}
