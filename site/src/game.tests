// Several tabs of one browser, which share its one saved climb.
import test_tabs { BrowserTab, css, open_tab, wait }
import ./helpers { checkpoint, hold, logbook_at, open_with, resume_at }

with test_tabs

fn stored_text(tab: BrowserTab) -> Text? { tab.stored(:local, "thin-air-ascent") }
fn is_asked(tab: BrowserTab) -> Bool { tab.is_visible("Which climb do you want to keep?") }

// The climbs that the question names.
fn choices(tab: BrowserTab) -> List<Text> { tab.texts(css("dialog li")) }

fn fresh_offer() -> List<Text> {
  tab = open_tab("/")
  offer = tab.texts(css(".title-screen > button"))
  tab.close()
  offer
}

// The craft is already on the summit's pad, so any hop ends this climb.
fn nearly_finished() -> BrowserTab {
  var logbook = logbook_at(checkpoint(:summit))
  logbook.latest.camp = :pangboche
  tab = open_with(logbook)
  tab.click("Continue from Pangboche Crater")
  tab
}

// One tab that's been left at Lycus Foothills, and another that has since saved the summit.
fn forgotten_and_finished() -> (BrowserTab, BrowserTab) {
  forgotten = resume_at(checkpoint(:foothills))
  finished = nearly_finished()
  hold(finished, "up", 1s)
  (forgotten, finished)
}

test "R in a forgotten tab asks first, and the saved climb gives the summit picture" {
  (tab, _) = forgotten_and_finished()
  summit = stored_text(tab)
  tab.press("r")
  expect fresh_offer() == ["See your summit picture"] and stored_text(tab) == summit
  expect is_asked(tab) and tab.is_focused("Use the saved climb")
  expect choices(tab)
    == ["The saved climb Mountain 1, at The Summit", "This one Mountain 1, at Lycus Foothills"]
  tab.click("Use the saved climb")
  expect tab.is_visible(css("#poster")) and not is_asked(tab) and stored_text(tab) == summit
}
