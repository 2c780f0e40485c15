// What the page shows on a mountain that has records.
import test_tabs { BrowserTab, css, wait }
import ../helpers {
  book_key, by_way_of, checkpoint, finished, held_by, hold, leave, logbook_at, named_for, play_game,
  put_in_book, reached, readouts, retreat_to, stored_text, without_clocks,
}
import ../rules/book { Records }
import ../rules/climb { Logbook, Waypoint }
import ../rules/mountain { Mountain }

with test_tabs

fn lines(tab: BrowserTab) -> List<Text> { tab.texts(css(".race p")) }

fn fastest() -> Logbook {
  by_way_of(finished(1, 870, 308.0), reached(:brink, 70.2, [:cage]))
}

fn heaviest() -> Logbook {
  by_way_of(finished(1, 1050, 580.0), reached(:brink, 99.0, [:battery]))
}

fn records() -> Records { Records { heaviest: heaviest(), fastest: fastest() } }

const weighed = "Your heaviest weighed 1,590 g here"

test "the lines stay through a takeoff, R and a reload, and follow a new landing and the radio" {
  set_time_limit(120s)
  below = named_for(:scarp, reached(:brink, 40.0))
  climb = by_way_of(logbook_at(reached(:brink, 62.9), seconds: 100.0), below)
  tab = play_game(climb, records())
  ahead: List<Text> = ["8 s ahead of your fastest", weighed]
  expect lines(tab) == ahead
  hold(tab, "up", 1s)
  expect tab.is_visible("Land to leave a part") and lines(tab) == ahead
  wait(3800ms)
  tab.press("r")
  expect lines(tab) == ahead
  tab.reload()
  tab.click("Continue from The Brink")
  expect lines(tab) == ahead
  tab.press("c")
  retreat_to(tab, "Under the Scarp")
  expect lines(tab) == []
  hold(tab, "up", 1s)
  wait(3s)
  expect lines(tab) == ["35 s behind your fastest", weighed]
  leave(tab, "Radio")
  expect lines(tab) == []
}

test "each time is in whole seconds" {
  (seconds, line) = each(
    (69.9, "1 s ahead of your fastest"),
    (70.0, "Level with your fastest"),
    (70.9, "Level with your fastest"),
    (71.0, "1 s behind your fastest"),
  )
  tab = play_game(logbook_at(reached(:brink, seconds)), records())
  expect lines(tab) == [line, weighed]
}

test "an old record has no times, and says nothing at a camp that it skipped" {
  lava = reached(:lava, 120.0, [:battery, :solar_wing])
  record = without_clocks(by_way_of(finished(1, 980, 379.0), lava))
  climb = by_way_of(logbook_at(reached(:lava, 90.0)), reached(:foothills, 9.0))
  tab = play_game(climb, held_by(record))
  expect lines(tab) == ["Your heaviest weighed 1,440 g here"]
  for camp in ["Lycus Foothills", "Base Camp"] {
    tab.press("c")
    retreat_to(tab, camp)
    expect lines(tab) == [] and tab.is_visible("Mission Control")
  }
}

test "each line needs only its own record, and the first needs this climb's time too" {
  here = logbook_at(reached(:brink, 62.9))
  (climb, heavy, fast, line) = each(
    (here, finished(1, 1050, 580.0), fastest(), "8 s ahead of your fastest"),
    (here, heaviest(), finished(1, 870, 308.0), weighed),
    (without_clocks(here), heaviest(), fastest(), weighed),
  )
  expect lines(play_game(climb, Records { heaviest: heavy, fastest: fast })) == [line]
}

test "another mountain's records aren't raced" {
  record = by_way_of(finished(2, 870, 308.0), reached(:brink, 70.2))
  tab = play_game(logbook_at(reached(:brink, 62.9)), held_by(record))
  expect lines(tab) == []
  put_in_book(tab, heaviest(), fastest())
  expect lines(tab).size == 2
}

// The route passes level over Pangboche Crater, this far above the middle of a resting craft.
fn passing(take record: Logbook, above: F64) -> Logbook {
  flag = Mountain(1).flag(:pangboche)
  record.route =
    [-900.0, -3.0, 3.0, 90.0].map(x => Waypoint { x: flag.x + x, y: flag.y + 1.3 + above })
  record.latest.route_size = 4
  record
}

// At rest, a world unit is 800 / 38 pixels, and the craft's middle is 2.48 units below the center.
fn shows_trail(tab: BrowserTab, above: F64) -> Bool {
  y = 400.0 + (2.48 - above) * 800.0 / 38.0
  [2.0, 300.0, 560.0].all(x => {
    color = tab.color_at(css(".stage"), x, y)
    100 < color.b < 200 and color.b > color.g + 40
  })
}

test "Fastest's route is a trail that belongs to no part, and goes when it's forgotten" {
  set_time_limit(120s)
  fast = passing(without_clocks(fastest()), 6.0)
  heavy = passing(heaviest(), 8.0)
  tab = play_game(logbook_at(checkpoint(:pangboche)), Records { heaviest: heavy, fastest: fast })
  wait(4s)
  expect shows_trail(tab, 6.0) and not shows_trail(tab, 8.0)
  for part in ["Radio", "Camera", "Height gauge"] { leave(tab, part) }
  wait(200ms)
  expect shows_trail(tab, 6.0)
  tab.store(:local, book_key(1), none)
  wait(200ms)
  expect not shows_trail(tab, 6.0)
}

// The gusts follow the clock, so the two saves only agree if every tick does.
test "a flight, and what its checkpoint restores, are the same with records as without" {
  set_time_limit(120s)
  ends = [1, 2].map(seed => {
    record = if seed == 1 { passing(fastest(), 6.0) } else { finished(2, 870, 308.0) }
    tab = play_game(logbook_at(reached(:lava, 60.0, [:battery, :cage])), held_by(record))
    hold(tab, "up", 1500ms)
    in_flight = readouts(tab)
    wait(5s)
    tab.press("r")
    end = (in_flight, readouts(tab), stored_text(tab))
    tab.store(:local, book_key(1), none)
    tab.close()
    end
  })

  expect ends[0] == ends[1] and ends[0].0[0] != "5.50 mi"
}
