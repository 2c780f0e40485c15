// What a lone tab saves, and which saves it offers. See also full_storage.tests and
// several_tabs.tests.
import test_tabs { css, open_blank_tab, wait }
import ./helpers {
  checkpoint, hold, logbook_at, named_for, open_game, play_from, readouts, save_key, stored_text,
}
import ./rules/part { Part }

with test_tabs

test "a reload after a wreck between camps gives the last checkpoint, and still counts the crash" {
  tab = play_from(checkpoint(:foothills, [:gauge], offset: 11.0))
  hold(tab, "up", 3s)
  wait(7s)
  expect tab.has_text(css(".tip-place"), "Wrecked.")
  tab.reload()
  tab.click("Continue from Lycus Foothills")
  expect tab.is_enabled("Radio") and readouts(tab)[3] == "1,720 g"
  expect (stored_text(tab) else "").contains(`"crashes":1`)
}

test "what's left at a camp is saved by the takeoff, even across a reload" {
  tab = play_from(checkpoint(:foothills))
  tab.press("3")
  tab.press("enter")
  hold(tab, "space", 600ms)
  tab.reload()
  tab.click("Continue from Lycus Foothills")
  expect tab.texts(css(".part.is-gone span")) == ["Roll cage"]
}

test "landing on the next camp saves a checkpoint" {
  tab = play_from(named_for(:foothills, checkpoint(:scarp, offset: 8.0)))
  tab.key_down("left")
  hold(tab, "up", 1s)
  tab.key_up("left")
  wait(2500ms)
  expect tab.is_visible("Checkpoint saved at Under the Scarp")
  tab.reload()
  expect tab.is_visible("Continue from Under the Scarp")
}

// This hop only just clears the cliff, and ends with the craft's middle out over the drop.
test "so does landing on the very edge of its pad" {
  missing = [Part.solar_wing, :cage, :battery, :radio, :camera, :gauge]
  tab = play_from(named_for(:karzok, checkpoint(:pangboche, missing, offset: -14.0)))
  tab.key_down("up")
  wait(500ms)
  hold(tab, "right", 500ms)
  wait(4s)
  expect tab.is_visible("Choose a part to leave behind")
  expect tab.is_visible("Checkpoint saved at Pangboche Crater")
  tab.reload()
  expect tab.is_visible("Continue from Pangboche Crater")
}

test "a damaged save or a bad link still leaves a game to start" {
  tab = open_blank_tab()
  tab.store(:local, save_key, `{"logbook":{"seed":1}}`)
  tab.visit("/?mountain=everest")
  expect tab.is_enabled("Start the climb")
}

test "a save that has lost part of its route isn't offered" {
  var logbook = logbook_at(checkpoint(:lava))
  logbook.latest.route_size = 1
  expect open_game(logbook).is_enabled("Start the climb")
}

test "nor is one that would drop the craft through the mountain" {
  expect open_game(logbook_at(checkpoint(:pangboche, offset: 5000.0))).is_enabled("Start the climb")
}

test "nor is one whose clock can't go any further" {
  var logbook = logbook_at(checkpoint(:lava))
  logbook.ticks = 1 << 56
  expect open_game(logbook).is_enabled("Start the climb")
}
