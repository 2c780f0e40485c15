// Leaving the page, which never hears of a key or a finger that's let go meanwhile.
import test_tabs { BrowserTab, role, wait }
import ./helpers { as_saved, blank_tab, checkpoint, hold, logbook_at, readouts }

with test_tabs

fn figures(tab: BrowserTab) -> List<Text> { readouts(tab) + tab.texts(role(:timer)) }

test "Back and Forward return to a paused flight, whose rotors run down until ↑ is pressed" {
  set_time_limit(120s)
  tab = blank_tab()
  tab.store(:local, "thin-air-ascent", as_saved(logbook_at(checkpoint(:scarp, [:gauge]))))
  tab.visit("/?elsewhere")
  tab.visit("/")
  tab.click("Continue from Under the Scarp")
  tab.key_down("up")
  wait(3s)
  tab.back()
  tab.key_up("up")
  tab.forward()
  expect tab.is_visible("Paused")
  paused = figures(tab)
  wait(5s)
  expect figures(tab) == paused

  tab.click("Carry on")
  wait(1s)
  charge = readouts(tab)[4]
  wait(1s)
  expect readouts(tab)[4] == charge
  hold(tab, "up", 1s)
  expect readouts(tab)[4] < charge
}
