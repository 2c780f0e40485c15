// What the player is told when the browser can't keep a checkpoint.
import test_tabs { BrowserTab, css, wait }
import ./helpers {
  as_saved, checkpoint, hold, logbook_at, on_phone, readouts, resume_at, retreat_to,
}
import ./rules/camp { Camp }
import ./rules/climb { Checkpoint, Logbook }

with test_tabs

fn stored_text(tab: BrowserTab) -> Text? { tab.stored(:local, "thin-air-ascent") }
fn notices(tab: BrowserTab) -> List<Text> { tab.texts(css(".toast > span")) }

fn warning(camp: Str) -> Text {
  "Your checkpoint at {camp} isn't saved. This browser's storage is full or blocked."
}

// A checkpoint that lies on a higher camp's pad, so that leaving the ground reaches that camp.
fn on_pad_of(pad: Camp, camp: Camp) -> Checkpoint { Checkpoint { ..checkpoint(pad), camp } }

fn leave_ground(tab: BrowserTab) {
  hold(tab, "up", 600ms)
  wait(200ms)
}

// A step fails if anything else is at that point.
fn press_corners(tab: BrowserTab, button: Str) {
  box = tab.bounding_box(button)
  for (x, y) in [(0.2, 0.2), (0.8, 0.2), (0.2, 0.8), (0.8, 0.8)] {
    tab.point_at(button, x * box.width, y * box.height)
  }
}

fn reach_controls(tab: BrowserTab) {
  for button in ["Tilt left", "Tilt right", "Spin", "Pause and help"] { press_corners(tab, button) }
}

test "with full storage each new camp warns, until there's room and one is saved" {
  set_time_limit(120s)
  earlier: List<Checkpoint> = [on_pad_of(:clouds, :base), on_pad_of(:lava, :foothills)]
  tab = on_phone(Logbook { ..logbook_at(on_pad_of(:brink, :scarp)), earlier })
  tab.set_storage_full(true)
  leave_ground(tab)
  expect notices(tab) == [warning("The Brink")]
  reach_controls(tab)
  tab.tap("Dismiss")
  tab.press("r")
  expect notices(tab) == [] and readouts(tab)[0] == "3.70 mi"

  retreat_to(tab, "Lycus Foothills")
  tab.tap("Dismiss")
  leave_ground(tab)
  expect notices(tab) == [warning("Lava Falls")]

  retreat_to(tab, "Base Camp")
  tab.set_storage_full(false)
  leave_ground(tab)
  expect notices(tab) == ["Checkpoint saved at Cloud Deck"]
  reach_controls(tab)
  tab.reload()
  expect tab.is_visible("Continue from Cloud Deck")
}

test "a checkpoint's notice doesn't cover Pause" {
  tab = on_phone(logbook_at(on_pad_of(:brink, :scarp)))
  leave_ground(tab)
  expect notices(tab) == ["Checkpoint saved at The Brink"]
  reach_controls(tab)
}

test "after a failed save and another tab's save, the next camp asks which climb to keep" {
  tab = resume_at(on_pad_of(:brink, :scarp))
  tab.set_storage_full(true)
  wait(200ms)
  tab.press("r")
  tab.click("Dismiss")
  tab.set_storage_full(false)
  other = as_saved(logbook_at(checkpoint(:lava)))
  tab.store(:local, "thin-air-ascent", other, is_heard: each(true, false))
  leave_ground(tab)
  expect tab.texts(css("dialog li"))
    == ["The saved climb Mountain 1, at Lava Falls", "This one Mountain 1, at The Brink"]
  expect notices(tab) == [] and stored_text(tab) == other
  tab.click("Keep this one")
  tab.reload()
  expect tab.is_visible("Continue from The Brink")
}
