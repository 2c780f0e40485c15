// Several tabs of one browser, which share its one saved climb.
import random { Rng }
import test_tabs { BrowserTab, becomes_true, css, open_tab, wait }
import ./helpers {
  checkpoint, choices, fresh_offer, hold, is_asked, leave, logbook_at, named_for, open_game,
  play_from, play_game, readouts, retreat_to, save_elsewhere, stored_text,
}
import ./rules/climb { Climb }

with test_tabs

// One tab that's been left at Lycus Foothills, and another that has since saved the summit.
fn forgotten_and_finished() -> (BrowserTab, BrowserTab) {
  forgotten = play_from(checkpoint(:foothills))
  forgotten.hide()
  finished = play_from(named_for(:pangboche, checkpoint(:summit)))
  hold(finished, "up", 1s)
  forgotten.show()
  (forgotten, finished)
}

test "R in a forgotten tab asks first, and the saved climb gives the summit picture" {
  set_time_limit(120s)
  (tab, _) = forgotten_and_finished()
  summit = stored_text(tab)
  tab.press("r")
  expect fresh_offer() == ["See your summit picture"] and stored_text(tab) == summit
  expect is_asked(tab) and tab.is_focused("Use the saved climb")
  expect choices(tab)
    == ["The saved climb Mountain 1, at The Summit", "This one Mountain 1, at Lycus Foothills"]
  tab.click("Use the saved climb")
  expect tab.is_visible(css("#poster")) and not is_asked(tab) and stored_text(tab) == summit
}

type Move = restore | take_off | go_back | start_over | reload

// Each of these but a reload would save the climb.
fn make(tab: BrowserTab, move: Move, edit rng: Rng) {
  match move {
    :restore => tab.press("r")
    :take_off => hold(tab, "up", 600ms)
    :go_back => {
      tab.press("c")
      if tab.count(css(".camps li")) > 1 {
        retreat_to(tab, "Base Camp")
      } else {
        tab.click("Go back to Base Camp")
      }
    }
    :start_over => {
      tab.press("c")
      tab.click("Title screen")
      start_mountain(tab, 2 + rng.below(99_000))
    }
    :reload => {
      tab.reload()
      if tab.is_visible("New climb") {
        tab.click("Continue from Lycus Foothills")
      } else {
        start_mountain(tab, 2 + rng.below(99_000))
      }
    }
  }
}

fn start_mountain(tab: BrowserTab, seed: Int) {
  tab.type("Mountain", "{seed}")
  tab.press("enter")
}

test "whatever three tabs do, each replaces only a save that it carried on from or agreed to lose" {
  set_time_limit(180s)
  var rng = random.new(each(1..=4))
  tabs = List.filled_by(3, _ => {
    tab = play_from(checkpoint(:foothills))
    tab.resize(400, 400)
    tab.hide()
    tab
  })

  // The save that each tab may replace without asking.
  var own = tabs.map(stored_text)
  for _ in 0..12 {
    index = rng.below(3)
    (tab, move) = (tabs[index], Move.all[rng.below(5)])
    tab.show()
    wait(100ms * (1 + rng.below(5)))
    before = stored_text(tab)
    make(tab, move, edit rng)
    if move == :reload { own[index] = before }
    if tab.is_visible("Start over") {
      tab.click("Start over")
      own[index] = before
    }

    if own[index] != before {
      expect stored_text(tab) == before and is_asked(tab)
      answer = ["Use the saved climb", "Keep this one", "escape"][rng.below(3)]
      if answer == "escape" { tab.press(answer) } else { tab.click(answer) }
      expect (stored_text(tab) != before) == (answer == "Keep this one")
      if answer != "escape" { own[index] = stored_text(tab) }
    } else {
      expect stored_text(tab) != before or move == :reload
      own[index] = stored_text(tab)
    }

    expect not is_asked(tab)

    // Leaving the tab in flight would pause it.
    if move == :take_off {
      tab.press("r")
      if is_asked(tab) { tab.press("escape") } else { own[index] = stored_text(tab) }
    }

    tab.hide()
  }
}

test "keeping this climb saves it, and puts the other tab out of date" {
  set_time_limit(120s)
  (tab, other) = forgotten_and_finished()
  tab.press("r")
  tab.click("Keep this one")
  expect fresh_offer() == ["Continue from Lycus Foothills"]
  tab.press("r")
  expect not is_asked(tab)
  other.click("Try to carry more")
  retreat_to(other, "Pangboche Crater")
  expect is_asked(other) and other.is_focused("Use the saved climb")
  expect fresh_offer() == ["Continue from Lycus Foothills"]
}

test "letting go of Space answers nothing, and Escape only puts the question off" {
  set_time_limit(120s)
  (tab, _) = forgotten_and_finished()
  tab.key_down("space")
  wait(1s)
  expect is_asked(tab)
  tab.key_repeat("space")
  tab.key_up("space")
  expect is_asked(tab) and fresh_offer() == ["See your summit picture"]
  tab.press("escape")
  expect not is_asked(tab)
  tab.press("r")
  expect is_asked(tab) and fresh_offer() == ["See your summit picture"]
}

test "a second tab that only continues the climb doesn't put the first out of date" {
  tab = play_from(checkpoint(:foothills))
  other = open_tab("/")
  other.click("Continue from Lycus Foothills")
  before = stored_text(tab)
  hold(tab, "up", 600ms)
  expect tab.is_visible("Land to leave a part")
  wait(3s)
  expect tab.is_visible("Choose a part to leave behind")
  tab.press("r")
  expect not is_asked(tab) and stored_text(tab) != before
}

test "whichever climb is kept, its checkpoint gives the parts and the charge that it saved" {
  (answer, mass, charge) =
    each(("Use the saved climb", "1,660 g", "40%"), ("Keep this one", "1,750 g", "75%"))

  // Both are in the shade, where the charge stays as it was saved.
  tab = play_from(checkpoint(:brink, [:radio], spent: 25_000, offset: -23.0))
  save_elsewhere(tab, logbook_at(checkpoint(:brink, [:cage], spent: 60_000, offset: -23.0)))
  tab.press("r")
  tab.click(answer)
  expect readouts(tab)[3..] == [mass, charge]
  leave(tab, "Spare battery")
  tab.press("r")
  expect readouts(tab)[3..] == [mass, charge] and not is_asked(tab)
  tab.reload()
  tab.click("Continue from The Brink")
  expect readouts(tab)[3..] == [mass, charge]
}

test "the question holds a hop in the air, and keeping the climb carries on with it" {
  tab = play_from(checkpoint(:frost))
  save_elsewhere(tab, logbook_at(checkpoint(:lava)))
  hold(tab, "up", 2s)
  expect is_asked(tab) and readouts(tab)[0] == "10.20 mi"
  tab.click("Keep this one")
  wait(500ms)
  expect readouts(tab)[0] > "10.25 mi"
}

test "a tab that slept through a save asks all the same, and only replaces the climb that it named" {
  tab = play_from(checkpoint(:foothills))
  save_elsewhere(tab, logbook_at(checkpoint(:lava)), is_heard: false)
  tab.press("r")
  expect choices(tab)[0] == "The saved climb Mountain 1, at Lava Falls"
  save_elsewhere(tab, Climb(42).logbook(), is_heard: false)
  tab.click("Keep this one")
  expect choices(tab)[0] == "The saved climb Mountain 42, at Base Camp"
  save_elsewhere(tab, Climb(43).logbook(), is_heard: false)
  tab.click("Use the saved climb")
  expect tab.address() == "/?mountain=43" and readouts(tab)[0] == "0.00 mi"
}

test "agreeing to start over doesn't give up a climb that's saved in the meantime" {
  tab = open_game(logbook_at(checkpoint(:lava)))
  tab.click("New climb")
  save_elsewhere(tab, logbook_at(checkpoint(:summit)))
  tab.click("Start over")
  expect is_asked(tab) and tab.is_focused("Use the saved climb")
  expect fresh_offer() == ["See your summit picture"]
}

test "at the summit, choosing another finished climb changes the picture too" {
  tab = play_from(named_for(:pangboche, checkpoint(:summit)))
  save_elsewhere(tab, logbook_at(checkpoint(:summit, [:battery, :cage])))
  hold(tab, "up", 1s)
  tab.click("Use the saved climb")
  tab.click("Save the picture")
  expect becomes_true(5s, () => tab.downloads().size == 1)
  tab.click("Climb again")
  tab.click("See your summit picture")
  tab.click("Save the picture")
  expect becomes_true(5s, () => tab.downloads().size == 2)
  is_same_picture = tab.downloads()[0] == tab.downloads()[1]
  expect is_same_picture
}

test "after a wreck the question has the focus, and holding Enter down doesn't answer it" {
  tab = play_from(checkpoint(:foothills, [:gauge], offset: 11.0))
  save_elsewhere(tab, logbook_at(checkpoint(:lava)))
  hold(tab, "up", 3s)
  wait(7s)
  expect is_asked(tab) and tab.is_focused("Use the saved climb")
  tab.press("escape")
  tab.focus("Back to Lycus Foothills")
  tab.key_down("enter")
  tab.key_repeat("enter")
  tab.key_up("enter")
  expect is_asked(tab)
}

test "lifting a finger from Spin doesn't answer or close the question" {
  tab = play_game(is_phone: true)
  tab.resize(1280, 800)
  save_elsewhere(tab, logbook_at(checkpoint(:lava)))
  tab.finger_down("Spin", 30.0, 30.0)
  wait(500ms)
  expect is_asked(tab)
  tab.finger_up()
  expect is_asked(tab)
}

test "a checkpoint that the browser didn't get isn't announced as saved" {
  tab = play_from(named_for(:foothills, checkpoint(:scarp)))
  is_out_of_date = each(false, true)
  if is_out_of_date { save_elsewhere(tab, logbook_at(checkpoint(:lava))) }
  hold(tab, "up", 600ms)
  tab.press("escape")
  expect tab.is_visible("Checkpoint saved at Under the Scarp") == not is_out_of_date
}

// A tab at Frost Line, whose next save finds another tab's at Lycus Foothills.
fn overtaken() -> BrowserTab {
  tab = play_from(checkpoint(:frost))
  save_elsewhere(tab, logbook_at(checkpoint(:foothills)))
  tab
}

const both_climbs: List<Text> = [
  "The saved climb Mountain 1, at Lycus Foothills",
  "This one Mountain 1, at Frost Line",
]

test "tapping Space raises the question and never answers it, but Enter does" {
  tab = overtaken()
  before = stored_text(tab)
  for _ in 0..6 {
    hold(tab, "space", 130ms)
    wait(200ms)
    expect choices(tab) == both_climbs and stored_text(tab) == before
  }

  tab.press_in("Keep this one", "space")
  expect choices(tab) == both_climbs and stored_text(tab) == before
  tab.press("enter")
  expect not is_asked(tab) and fresh_offer() == ["Continue from Frost Line"]
}

test "whatever the flying keys do, and whichever button has the focus, the question stays open" {
  set_time_limit(120s)
  var rng = random.new(each(1..=3))
  tab = overtaken()
  before = stored_text(tab)
  keys = ["space", "up", "left", "right", "w", "a", "d", "shift"]
  var is_down = [false; 8]
  tab.key_down("space")
  is_down[0] = true
  wait(1s)
  for _ in 0..30 {
    if rng.below(8) == 0 {
      tab.focus(["Use the saved climb", "Keep this one"][rng.below(2)])
    }

    index = if rng.below(2) == 0 { 0 } else { rng.below(keys.size) }
    if is_down[index] and rng.below(3) == 0 {
      tab.key_repeat(keys[index])
    } else {
      if is_down[index] { tab.key_up(keys[index]) } else { tab.key_down(keys[index]) }
      is_down[index] = not is_down[index]
    }

    expect choices(tab) == both_climbs and stored_text(tab) == before
  }
}
