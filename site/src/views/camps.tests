import test_tabs { css }
import ../helpers { checkpoint, leave, logbook_at, play_from, play_game, readouts, retreat_to }

with test_tabs

test "the checkpoint gives back a part and the charge that went with it" {
  tab = play_from(checkpoint(:brink, [:radio], spent: 25_000, offset: -23.0))
  leave(tab, "Spare battery")
  expect readouts(tab)[3..] == ["1,540 g", "60%"]
  tab.press("r")
  expect readouts(tab)[3..] == ["1,750 g", "75%"]
  expect tab.texts(css(".part.is-gone span")) == ["Radio"]
}

test "with several camps behind it, R goes to the latest and each button goes to its own" {
  var logbook = logbook_at(checkpoint(:lava, [:cage, :radio, :camera], spent: 30_000))
  logbook.earlier.push(checkpoint(:foothills, [:cage], spent: 10_000))
  logbook.earlier.push(checkpoint(:brink, [:cage, :radio], spent: 20_000))
  tab = play_game(logbook)
  leave(tab, "Spare battery")
  tab.press("r")
  expect readouts(tab) == ["5.50 mi", "45%", "1,625 g", "1,540 g", "70%"]
  tab.press("c")
  retreat_to(tab, "Lycus Foothills")
  expect readouts(tab) == ["0.90 mi", "88%", "3,162 g", "1,660 g", "90%"]
}

test "the camps are listed with what they saved, and going back forgets the higher ones" {
  tab = play_from(checkpoint(:lava, [:cage, :camera], spent: 45_500))
  tab.press("c")
  expect tab.texts(css(".camps li div"))
    == ["Base Camp 0.0 mi · 1,800 g · 100% charge", "Lava Falls 5.5 mi · 1,590 g · 54% charge"]
  retreat_to(tab, "Base Camp")
  expect readouts(tab) == ["0.00 mi", "100%", "3,600 g", "1,800 g", "100%"]
  tab.click("Camps")
  expect tab.texts(css(".camps li strong")) == ["Base Camp"]
  tab.reload()
  expect tab.is_visible("Start the climb")
}
