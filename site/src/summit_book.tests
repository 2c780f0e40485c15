import random
import test_tabs { BrowserTab, css }
import ./helpers { finished, last_hop, listed, nearly, open_game, play_game }

with test_tabs

test "whichever order four open tabs finish in, the book has the best of their climbs" {
  set_time_limit(180s)
  var rng = random.new(each(1..=2))
  var tabs = List<BrowserTab>()
  for (seed, grams, seconds) in [
    (42, 980, 379.4), (42, 870, 308.4), (7, 980, 400.4), (42, 1050, 580.4),
  ] {
    tab = play_game(nearly(finished(seed, grams, seconds)))
    tab.resize(400, 400)
    tab.hide()
    tabs.push(tab)
  }

  rng.shuffle(edit tabs)
  for tab in tabs {
    tab.show()
    last_hop(tab)
    if tab.is_visible("Keep this one") {
      tab.click(["Keep this one", "Use the saved climb"][rng.below(2)])
    }

    tab.hide()
  }

  fresh = open_game()
  fresh.click("Summit book")
  expect listed(fresh) == [7, 42]
  expect fresh.texts(css(".book .record")).map(text => text.replace(" · 0 crashes", ""))
    == ["980 g · 6:40", "980 g · 6:40", "1,050 g · 9:40", "870 g · 5:08"]
}
