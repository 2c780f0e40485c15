import test_tabs { BrowserTab, css, role, wait }
import ../helpers {
  checkpoint, finished, hold, last_hop, leave, logbook_at, nearly, open_game, play_game,
  records_shown,
}

with test_tabs

fn line(tab: BrowserTab) -> Text { tab.texts(role(:timer)).join("|") }

test "the title screen has no line, and a new climb starts at 0:00" {
  tab = open_game()
  expect line(tab) == ""
  tab.click("Start the climb")
  expect line(tab) == "0:00 · Lycus Foothills is 0.90 mi up"
}

test "the time goes on by whole seconds" {
  tab = play_game(logbook_at(checkpoint(:scarp), seconds: 134.9))
  expect line(tab) == "2:14 · The Brink is 1.60 mi up"
  wait(250ms)
  expect line(tab) == "2:15 · The Brink is 1.60 mi up"
}

// Flying straight up, the feet are at 1.0060, 1.2921 and 1.6837 miles at these times. The gauge is
// no yardstick, since it rounds to a whole foot first.
test "the distance keeps up with the craft in the air" {
  tab = play_game(logbook_at(checkpoint(:foothills), seconds: 0.0))
  tab.key_down("up")
  for (time, miles) in [("0:01", "1.09"), ("0:02", "0.81"), ("0:03", "0.42")] {
    wait(1200ms)
    expect line(tab) == "{time} · Under the Scarp is {miles} mi up"
  }
}

test "the clock stands still for a pause and a wreck, and R doesn't turn it back" {
  set_time_limit(120s)
  tab = play_game(logbook_at(checkpoint(:scarp), seconds: 134.0))
  tab.press("p")
  tab.set_frame_rate(2)
  wait(1m)
  tab.set_frame_rate(10)
  tab.click("Carry on")
  expect line(tab) == "2:14 · The Brink is 1.60 mi up"

  // This flies into a cliff, with the clock between 140 and 141 seconds.
  tab.key_down("right")
  hold(tab, "up", 7s)
  tab.key_up("right")
  expect tab.has_text(css(".tip-place"), "Wrecked.") and line(tab).starts_with("2:20 · ")
  wait(10s)
  tab.press("r")
  expect line(tab) == "2:20 · The Brink is 1.60 mi up"
}

test "a reload goes on from the last save" {
  set_time_limit(120s)
  tab = play_game(logbook_at(checkpoint(:brink), seconds: 3665.0))
  expect line(tab) == "61:05 · Lava Falls is 1.80 mi up"
  wait(30_300ms)
  expect line(tab) == "61:35 · Lava Falls is 1.80 mi up"
  tab.reload()
  tab.click("Continue from The Brink")
  expect line(tab) == "61:05 · Lava Falls is 1.80 mi up"
}

test "the summit has no line, and its picture and records have the time that was last shown" {
  tab = play_game(nearly(finished(1, 870, 308.3)))
  expect line(tab) == "5:08 · The Summit is next"
  last_hop(tab)
  expect line(tab) == "" and tab.has_text(css(".story"), "to the top in 5:08,")
  expect records_shown(tab).count(record => record.contains("· 5:08 ·")) == 2
}

test "the distance stays without the radio, goes with the gauge, and comes back with it" {
  tab = play_game(logbook_at(checkpoint(:scarp), seconds: 134.0))
  leave(tab, "Radio")
  expect line(tab) == "2:14 · The Brink is 1.60 mi up"
  tab.click("Height gauge")
  expect tab.has_text(css(".discard"), "the distance to the next camp")
  tab.click("Leave it behind")
  expect line(tab) == "2:14 · The Brink is next"
  tab.press("r")
  expect line(tab) == "2:14 · The Brink is 1.60 mi up"
}

test "a screen reader isn't told of each change" {
  tab = play_game(logbook_at(checkpoint(:scarp), seconds: 0.0))
  expect tab.attribute(role(:timer), "aria-live") == "off"
  expect tab.count(css(":is([aria-live], [role=status], [role=alert]) .progress-line")) == 0
}

test "nothing moves as the digits change, even at ten minutes" {
  (width, height) = each((1280, 800), (360, 640))
  tab = play_game(logbook_at(checkpoint(:foothills), seconds: 599.0))
  tab.resize(width, height)
  parts = css(".progress-line, .progress-line > *")
  before = tab.bounding_boxes(parts)
  expect line(tab) == "9:59 · Under the Scarp is 1.20 mi up"
  tab.key_down("up")
  for _ in 0..10 {
    wait(300ms)
    expect tab.bounding_boxes(parts) == before
  }

  expect line(tab).starts_with("10:0") and not line(tab).contains("1.20")
}
