// What happens, and what the player is told, when the browser can't keep a checkpoint.
import json { Json }
import random { Rng }
import test_tabs { BrowserTab, css, wait }
import ./helpers {
  as_saved, blank_tab, checkpoint, choices, finished, fresh_offer, hold, is_asked, last_hop,
  leave_ground, logbook_at, named_for, nearly, notices, play_from, play_game, reach_controls,
  readouts, retreat_to, save_elsewhere, save_key, stored_text,
}
import ./rules/camp { Camp }
import ./rules/climb { Checkpoint, Climb, Logbook }

with test_tabs

fn warning(camp: Str) -> Text {
  "Your checkpoint at {camp} isn't saved. This browser's storage is full or blocked."
}

test "with full storage each new camp warns, until there's room and one is saved" {
  set_time_limit(120s)
  earlier: List<Checkpoint> = [
    named_for(:base, checkpoint(:clouds)), named_for(:foothills, checkpoint(:lava)),
  ]
  tab = play_game(
    Logbook { ..logbook_at(named_for(:scarp, checkpoint(:brink))), earlier },
    is_phone: true,
  )
  tab.set_storage_full(true)
  leave_ground(tab)
  expect notices(tab) == [warning("The Brink")]
  reach_controls(tab)
  tab.tap("Dismiss")
  tab.press("r")
  expect notices(tab) == [] and readouts(tab)[0] == "3.70 mi"

  tab.tap("Camps")
  retreat_to(tab, "Lycus Foothills")
  tab.tap("Dismiss")
  leave_ground(tab)
  expect notices(tab) == [warning("Lava Falls")]

  tab.tap("Camps")
  retreat_to(tab, "Base Camp")
  tab.set_storage_full(false)
  leave_ground(tab)
  expect notices(tab) == ["Checkpoint saved at Cloud Deck"]
  reach_controls(tab)
  tab.reload()
  expect tab.is_visible("Continue from Cloud Deck")
}

test "after a failed save and another tab's save, the next camp asks which climb to keep" {
  tab = play_from(named_for(:scarp, checkpoint(:brink)))
  tab.set_storage_full(true)
  wait(200ms)
  tab.press("r")
  tab.click("Dismiss")
  tab.set_storage_full(false)
  other = as_saved(logbook_at(checkpoint(:lava)))
  tab.store(:local, save_key, other, is_heard: each(true, false))
  leave_ground(tab)
  expect choices(tab)
    == ["The saved climb Mountain 1, at Lava Falls", "This one Mountain 1, at The Brink"]
  expect notices(tab) == [] and stored_text(tab) == other
  tab.click("Keep this one")
  tab.reload()
  expect tab.is_visible("Continue from The Brink")
}

test "with nothing ever stored, the first camp warns again, and the tab still has its climb" {
  set_time_limit(120s)
  tab = blank_tab()
  tab.set_storage_full(true)
  tab.visit("/?mountain=1")
  tab.click("Start the climb")
  tab.click("Dismiss")
  tab.key_down("right")
  hold(tab, "up", 4200ms)
  wait(800ms)
  tab.key_up("right")
  wait(3s)
  expect notices(tab) == [warning("Lycus Foothills")] and stored_text(tab) is none
  tab.press("c")
  tab.click("Title screen")
  tab.click("Continue from Lycus Foothills")
  expect readouts(tab)[0] == "0.90 mi"
}

test "a lone tab whose summit wasn't saved is warned, and can start over without a second question" {
  tab = play_game(nearly(finished(1, 980, 379.4)))
  tab.set_storage_full(true)
  last_hop(tab)
  expect notices(tab) == [warning("The Summit")]
  tab.click("Climb again")
  expect tab.is_visible("See your summit picture")
  tab.set_storage_full(false)
  tab.click("New climb")
  tab.click("Start over")
  expect tab.count(css("dialog")) == 0 and notices(tab) == []
  tab.reload()
  expect tab.is_visible("Start the climb")
}

// What the test knows of the browser, and how many climbs other tabs have saved in it.
data Browser { is_full: Bool = false, is_out_of_date: Bool = false, others: Int = 0 }
data Stored is Json { logbook: Logbook }

fn disturb(tab: BrowserTab, edit browser: Browser, edit rng: Rng) {
  if rng.below(4) == 0 {
    browser.others += 1
    browser.is_out_of_date = true
    other = as_saved(Climb(1 + browser.others).logbook())
    tab.set_storage_full(false)
    tab.store(:local, save_key, other, is_heard: rng.below(2) == 0)
  }

  browser.is_full = rng.below(2) == 0
  tab.set_storage_full(browser.is_full)
  if tab.is_visible(css(".toast[data-kind=warning]")) and rng.below(2) == 0 {
    tab.click(css(".toast[data-kind=warning] button", text: "Dismiss"))
  }
}

fn answer(tab: BrowserTab, edit browser: Browser, edit rng: Rng) {
  expect is_asked(tab) == browser.is_out_of_date
  if not browser.is_out_of_date { return }
  if rng.below(3) == 0 { return tab.press("escape") }
  tab.click("Keep this one")
  browser.is_out_of_date = false
}

test "whatever happens to the storage, each new camp is saved, warned of or asked about" {
  set_time_limit(180s)
  var rng = random.new(each(1..=4)), browser = Browser {}
  earlier = List.filled_by(8, i => named_for(Camp.all[i], checkpoint(Camp.all[i + 1])))
  tab = play_game(Logbook { ..logbook_at(checkpoint(:karzok)), earlier })
  for index in reverse 0..8 {
    disturb(tab, edit browser, edit rng)
    tab.press("c")
    retreat_to(tab, Camp.all[index].label)
    answer(tab, edit browser, edit rng)
    disturb(tab, edit browser, edit rng)
    (camp, before) = (Camp.all[index + 1], stored_text(tab))
    leave_ground(tab)
    told = notices(tab).filter(notice => notice.contains(camp.label))
    if browser.is_out_of_date {
      expect told == [] and stored_text(tab) == before
    } else if browser.is_full {
      expect told == [warning(camp.label)] and stored_text(tab) == before
    } else {
      stored = json.decode<Stored>(stored_text(tab) else "").logbook
      expect told == ["Checkpoint saved at {camp.label}"]
      expect stored.seed == 1 and stored.latest.camp == camp
      expect not tab.is_visible(css(".toast[data-kind=warning]"))
    }

    answer(tab, edit browser, edit rng)
  }
}

test "a lone tab isn't asked after its storage has been full, cleared or damaged" {
  tab = play_from(checkpoint(:foothills))
  for is_full in [true, true, false, false] {
    before = stored_text(tab)
    tab.set_storage_full(is_full)
    wait(200ms)
    tab.press("r")
    expect not is_asked(tab) and (stored_text(tab) == before) == is_full
  }

  off_the_mountain = as_saved(logbook_at(checkpoint(:lava, offset: 5000.0)))
  for text in [none, some("[oops"), some(off_the_mountain[..])] {
    tab.store(:local, save_key, text)
    wait(200ms)
    tab.press("r")
    expect not is_asked(tab) and fresh_offer() == ["Continue from Lycus Foothills"]
  }
}

test "a tab whose last save found no room doesn't erase a climb that's been saved since" {
  tab = play_from(checkpoint(:foothills))
  tab.set_storage_full(true)
  wait(200ms)
  tab.press("r")
  tab.set_storage_full(false)
  save_elsewhere(tab, logbook_at(checkpoint(:summit)))
  wait(200ms)
  tab.press("r")
  expect fresh_offer() == ["See your summit picture"]
}

test "the sound's switch still works, and says once that it isn't saved" {
  tab = play_from(checkpoint(:scarp))
  tab.set_storage_full(true)
  for button in ["Turn the sound on", "Turn the sound off", "Turn the sound on"] {
    tab.press("m")
    wait(400ms)
    expect tab.is_visible(button) and notices(tab) == ["The sound's setting isn't saved."]
  }

  tab.reload()
  tab.click("Continue from Under the Scarp")
  expect tab.is_visible("Turn the sound off")
}

test "the title screen offers a refused checkpoint, until another tab saves" {
  tab = play_from(named_for(:scarp, checkpoint(:brink)))
  tab.set_storage_full(true)
  leave_ground(tab)
  tab.press("c")
  tab.click("Title screen")
  expect tab.is_visible("Continue from The Brink") and notices(tab) == [warning("The Brink")]
  tab.set_storage_full(false)
  save_elsewhere(tab, logbook_at(checkpoint(:lava, [:battery, :solar_wing])))
  tab.click("Continue from Lava Falls")
  expect readouts(tab)[0] == "5.50 mi" and readouts(tab)[3] == "1,440 g"
  expect not is_asked(tab) and notices(tab) == []
}
