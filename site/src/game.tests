// Several tabs of one browser, which share its one saved climb.
import random { Rng }
import test_tabs { BrowserTab, css, open_tab, wait }
import ./helpers { checkpoint, hold, logbook_at, open_with, resume_at }

with test_tabs

fn stored_text(tab: BrowserTab) -> Text? { tab.stored(:local, "thin-air-ascent") }
fn is_asked(tab: BrowserTab) -> Bool { tab.is_visible("Which climb do you want to keep?") }

// The climbs that the question names.
fn choices(tab: BrowserTab) -> List<Text> { tab.texts(css("dialog li")) }

fn fresh_offer() -> List<Text> {
  tab = open_tab("/")
  offer = tab.texts(css(".title-screen > button"))
  tab.close()
  offer
}

// The craft is already on the summit's pad, so any hop ends this climb.
fn nearly_finished() -> BrowserTab {
  var logbook = logbook_at(checkpoint(:summit))
  logbook.latest.camp = :pangboche
  tab = open_with(logbook)
  tab.click("Continue from Pangboche Crater")
  tab
}

// One tab that's been left at Lycus Foothills, and another that has since saved the summit.
fn forgotten_and_finished() -> (BrowserTab, BrowserTab) {
  forgotten = resume_at(checkpoint(:foothills))
  finished = nearly_finished()
  hold(finished, "up", 1s)
  (forgotten, finished)
}

test "R in a forgotten tab asks first, and the saved climb gives the summit picture" {
  (tab, _) = forgotten_and_finished()
  summit = stored_text(tab)
  tab.press("r")
  expect fresh_offer() == ["See your summit picture"] and stored_text(tab) == summit
  expect is_asked(tab) and tab.is_focused("Use the saved climb")
  expect choices(tab)
    == ["The saved climb Mountain 1, at The Summit", "This one Mountain 1, at Lycus Foothills"]
  tab.click("Use the saved climb")
  expect tab.is_visible(css("#poster")) and not is_asked(tab) and stored_text(tab) == summit
}

type Move = restore | take_off | go_back | start_over | reload

// Each of these but a reload would save the climb.
fn make(tab: BrowserTab, move: Move, edit rng: Rng) {
  match move {
    :restore => tab.press("r")
    :take_off => hold(tab, "up", 600ms)
    :go_back => {
      tab.press("c")
      tab.click("Go back to Base Camp")
    }
    :start_over => {
      tab.press("c")
      tab.click("Title screen")
      start_mountain(tab, 2 + rng.below(99_000))
    }
    :reload => {
      tab.reload()
      if tab.is_visible("New climb") {
        tab.click("Continue from Lycus Foothills")
      } else {
        start_mountain(tab, 2 + rng.below(99_000))
      }
    }
  }
}

fn start_mountain(tab: BrowserTab, seed: Int) {
  tab.type("Mountain", "{seed}")
  tab.press("enter")
}

test "whatever three tabs do, each replaces only a save that it carried on from or agreed to lose" {
  set_time_limit(180s)
  var rng = random.new(each(1..=4))
  tabs = List.filled_by(3, _ => resume_at(checkpoint(:foothills)))
  for tab in tabs { tab.resize(400, 400) }

  // The save that each tab may replace without asking.
  var own = tabs.map(stored_text)
  for _ in 0..12 {
    index = rng.below(3)
    (tab, move) = (tabs[index], Move.all[rng.below(5)])
    wait(100ms * (1 + rng.below(5)))
    if move == :take_off and not tab.is_visible("Choose a part to leave behind") { continue }
    before = stored_text(tab)
    make(tab, move, edit rng)
    if move == :reload { own[index] = before }
    if tab.is_visible("Start over") {
      tab.click("Start over")
      own[index] = before
    }

    if own[index] != before {
      expect stored_text(tab) == before and is_asked(tab)
      answer = ["Use the saved climb", "Keep this one", "escape"][rng.below(3)]
      if answer == "escape" { tab.press(answer) } else { tab.click(answer) }
      expect (stored_text(tab) != before) == (answer == "Keep this one")
      if answer != "escape" { own[index] = stored_text(tab) }
    } else {
      expect stored_text(tab) != before or move == :reload
      own[index] = stored_text(tab)
    }

    expect not is_asked(tab)

    // A landing would save too, in the middle of another tab's move.
    if move == :take_off {
      tab.press("r")
      if is_asked(tab) { tab.press("escape") } else { own[index] = stored_text(tab) }
    }
  }
}
