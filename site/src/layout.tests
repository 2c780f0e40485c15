// That nothing on the screen covers what the player needs, in any size of window.
import test_tabs { BoundingBox, BrowserTab, css, role, wait }
import ./helpers {
  by_way_of, checkpoint, eight_camps, finished, held_by, hold, leave_ground, logbook_at, named_for,
  notices, play_game, reach_controls, reached, ticks_in,
}
import ./rules/book { Records }
import ./rules/camp { Camp }
import ./rules/climb { Checkpoint }

with test_tabs

// Four upright phones, three on their sides, a tablet and a desktop.
const windows = [
  (320, 568), (375, 553), (360, 640), (390, 844), (568, 320), (667, 375), (844, 390), (820, 1180),
  (1280, 800),
]

const phones = windows.filter(((width, height)) => min(width, height) < 600)

// README.md's known limits allow panels to overlap in a window that's 360 pixels tall or less.
fn is_supported(height: Int) -> Bool { height > 360 }

fn expect_on_screen(box: BoundingBox, width: Int, height: Int) {
  expect box.x >= 0.0 and box.x + box.width <= F64(width)
  expect box.y >= 0.0 and box.y + box.height <= F64(height)
}

fn expect_clear_of(tab: BrowserTab, box: BoundingBox, selector: Str) {
  expect not tab.bounding_boxes(css(selector)).any(other => other.overlaps(box))
}

// The craft is at its highest on the screen when it's far over a drop. The view then draws back to
// 0.64, and the craft's top is 9.4 units above the center.
fn craft_top(width: Int, height: Int) -> F64 {
  F64(height) / 2.0 - 9.4 * 0.64 * min(F64(height) / 38.0, F64(width) / 42.0)
}

test "no panel or button overlaps another, or runs off the screen" {
  tab = play_game(is_phone: true)
  for (width, height) in windows {
    if not is_supported(height) { continue }
    tab.resize(width, height)
    boxes = tab.bounding_boxes(css(".hud .glass"))
    for index, box in boxes {
      expect_on_screen(box, width, height)
      expect not boxes[..index].any(other => other.overlaps(box))
    }
  }
}

// Records that passed this checkpoint after 20 seconds.
fn records_through(stop: Checkpoint) -> Records {
  held_by(by_way_of(finished(1, 870, 308.0), Checkpoint { ..stop, arrival_ticks: ticks_in(20.0) }))
}

// The Brink adds a weight limit, and Karzok Crater has the longest line.
test "on a phone, the clock's line and the race are whole, and clear of the craft and the rest" {
  set_time_limit(120s)
  (camp, seconds, words) = each(
    (Camp.foothills, 25.0, "Under the Scarp is 1.20 mi up"),
    (Camp.brink, 999.0, "Lava Falls is 1.80 mi up"),
    (Camp.karzok, 60_000.0, "Pangboche Crater is 1.00 mi up"),
  )
  latest = reached(camp, seconds)
  tab = play_game(logbook_at(latest, seconds), records_through(latest), is_phone: true)
  for (width, height) in phones {
    tab.resize(width, height)
    expect tab.texts(role(:timer))[0].ends_with(words) and tab.count(css(".race p")) == 2
    expect not tab.overflows_horizontally(css(".progress-line, .race"))
    (clock, race) = (tab.bounding_box(role(:timer)), tab.bounding_box(css(".race")))
    for box in [clock, race] {
      expect_on_screen(box, width, height)
      expect box.y + box.height < craft_top(width, height)
      expect_clear_of(tab, box, ".instruments, .toolbar, .limit, .tip, .tray, .pad button")
    }

    expect_clear_of(tab, clock, ".radio, .race")
  }
}

test "on a phone, a checkpoint's notice covers neither the clock's line nor the toolbar's first row" {
  set_time_limit(120s)
  latest = named_for(:scarp, reached(:brink, 60.0))
  tab = play_game(logbook_at(latest, seconds: 60.0), records_through(latest), is_phone: true)
  hold(tab, "up", 1s)
  wait(1s)
  for (width, height) in phones {
    tab.resize(width, height)
    notice = tab.bounding_box(css(".toast"))
    expect not notice.overlaps(tab.bounding_box(role(:timer)))
    expect not notice.overlaps(tab.bounding_box("Camps"))
  }
}

test "a checkpoint's notice doesn't cover Pause" {
  tab = play_game(logbook_at(named_for(:scarp, checkpoint(:brink))), is_phone: true)
  leave_ground(tab)
  expect notices(tab) == ["Checkpoint saved at The Brink"]
  reach_controls(tab)
}

test "every notice at once is clear of the flying buttons and the toolbar, in any window" {
  set_time_limit(120s)
  tab = play_game(logbook_at(named_for(:karzok, checkpoint(:pangboche))), is_phone: true)
  leave_ground(tab)
  tab.set_storage_full(true)
  tab.press("r")
  for _ in 0..4 { tab.press("m") }
  expect notices(tab).size == 3
  for (width, height) in windows {
    tab.resize(width, height)
    for box in tab.bounding_boxes(css(".toasts, .toast")) {
      expect_on_screen(box, width, height)
      expect_clear_of(tab, box, ".toolbar, .pad button")
    }
  }
}

test "a second tap on any Go back can't agree, however the list is scrolled" {
  tab = play_game(eight_camps(), is_phone: true)
  tab.tap("Camps")
  tab.tap("Go back to Cloud Deck")
  for (width, height) in windows {
    tab.resize(width, height)
    agree = tab.bounding_box(css(".confirm button", text: "Go back"))
    expect tab.bounding_boxes(css(".camps li button")).all(asks => agree.x + agree.width < asks.x)
  }
}
