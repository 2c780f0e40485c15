import test_tabs { BrowserTab, TestColor, becomes_true, css, wait }
import ../helpers {
  checkpoint, hold, logbook_at, named_for, play_from, play_game, readouts, retreat_to,
}
import ../rules/camp { Camp }
import ../rules/climb { Climb, Logbook, Waypoint }
import ../rules/craft { Controls }
import ../rules/mountain { Mountain }
import ../rules/part { Part, removable_parts }
import ../rules/pilot

with test_tabs

const amber = TestColor { r: 255, g: 194, b: 71, a: 255 }
const flight_white = TestColor { r: 255, g: 244, b: 230, a: 255 }
const hop_green = TestColor { r: 95, g: 242, b: 192, a: 255 }

// A finished climb that left three parts, not in order of height, and whose route is one flight and
// then one hop, both level and seven miles up.
fn finished_climb() -> BrowserTab {
  mountain = Mountain(1)
  var logbook = logbook_at(checkpoint(:summit))
  for (part, camp) in [(Part.gauge, Camp.frost), (:battery, :brink), (:rear_leg, :clouds)] {
    _ = logbook.latest.kit.discard(part, mountain.flag(camp).x)
  }

  logbook.route = [100.0, 200.0, 300.0].map(x => Waypoint { x, y: 210.0, is_hop: x == 300.0 })
  logbook.ticks = 425 * 120
  logbook.crashes = 1
  picture_of(logbook)
}

fn picture_of(logbook: Logbook) -> BrowserTab {
  tab = play_game(logbook)
  tab.set_frame_rate(4)
  tab
}

// The picture is 1600 wide. Base camp is at (130, 790) in it, and the summit is at (1400, 250).
fn color_over(tab: BrowserTab, x: F64, miles: F64) -> TestColor {
  mountain = Mountain(1)
  along = (x - mountain.flag(:base).x) / (mountain.flag(:summit).x - mountain.flag(:base).x)
  color_in_picture(tab, 130.0 + 1270.0 * along, 790.0 - 540.0 * miles / 13.6)
}

fn color_in_picture(tab: BrowserTab, x: F64, y: F64) -> TestColor {
  scale = tab.bounding_box(css("#poster")).width / 1600.0
  tab.color_at(css("#poster"), x * scale, y * scale)
}

test "the lowest piece has the first card, and is missing from the craft's portrait" {
  tab = finished_climb()
  battery_green = TestColor { r: 47, g: 191, b: 155, a: 255 }
  cards = [630.0, 800.0, 970.0].map(x => color_in_picture(tab, x - 9.0, 876.0) == battery_green)
  expect cards == [true, false, false]

  // The portrait's middle is at (1462, 204), and it has 40 pixels to a unit.
  expect color_in_picture(tab, 1462.0, 206.0) == TestColor { r: 233, g: 169, b: 44, a: 255 }
  expect color_in_picture(tab, 1462.0 - 39.0, 201.0).g < 120
}

test "the picture marks each piece where it was left, and draws the route" {
  tab = finished_climb()
  marked = Camp.all.filter(camp => color_over(tab, Mountain(1).flag(camp).x, camp.miles) == amber)
  expect marked == [:brink, :clouds, :frost]
  expect color_over(tab, 150.0, 7.0) == flight_white
  expect color_over(tab, 250.0, 7.0) == hop_green
}

test "the story has the totals, and the pieces from the lowest up" {
  tab = finished_climb()
  tab.resize(390, 800)
  expect tab.texts(css(".story p, .story li")) == [
    "1,420 g carried to the top in 7:05, with 1 crash.",
    "Still on board: solar wing, roll cage, stabilizer, front leg, camera, radio.",
    "Spare battery, left at 3.7 mi",
    "Rear leg, left at 7.2 mi",
    "Height gauge, left at 10.2 mi",
  ]
}

test "the picture can be saved" {
  tab = finished_climb()
  tab.click("Save the picture")
  expect becomes_true(5s, () => tab.downloads().size == 1)
  expect tab.downloads()[0].name == "thin-air-ascent-1.png"
  expect tab.downloads()[0].body[1..4] == "PNG".bytes
}

test "the last hop ends the climb, and an earlier camp opens it again" {
  missing = [Part.battery, :solar_wing, :cage, :gauge, :camera, :radio, :front_leg]
  tab = play_from(named_for(:pangboche, checkpoint(:summit, missing, offset: -16.0)))
  tab.key_down("up")
  hold(tab, "right", 1s)
  wait(5s)
  tab.key_up("up")
  expect tab.is_visible("You reached the summit")
  tab.click("Try to carry more")
  retreat_to(tab, "Base Camp")
  expect readouts(tab)[3] == "1,800 g"
}

// The part to leave at each camp, from the foothills up to Pangboche Crater.
const leaving_order = [
  Part.cage,
  :solar_wing,
  :radio,
  :battery,
  :camera,
  :stabilizer,
  :gauge,
  :rear_leg,
  :front_leg,
]

// Hops back down the mountain to a wreck, and returns where that flight went.
fn crash_backward(edit climb: Climb) -> List<Waypoint> {
  for _ in 0..1200 { _ = climb.tick(Controls {}) }
  for _ in 0..2400 { _ = climb.tick(Controls { spins: true, steering: :left }) }
  climb.route[climb.latest.route_size..]
}

// A whole climb that's flown with the player's keys, and the flight that it lost to its one wreck.
fn flown_climb() -> (Climb, List<Waypoint>) {
  var climb = Climb(1), lost = List<Waypoint>()
  for index, part in leaving_order {
    pilot.climb_mountain(edit climb, [], goal: Camp.all[index + 1])
    _ = climb.discard(part)
    if part == :gauge {
      lost = crash_backward(edit climb)
      climb.restore()
    }
  }

  pilot.climb_mountain(edit climb, [])
  (climb, lost)
}

// Where two strokes meet, the soft edge of one is blended over the other, which can round a color
// by a step or two.
fn shows(tab: BrowserTab, point: Waypoint, color: TestColor) -> Bool {
  seen = color_over(tab, point.x, point.y / 30.0)
  [(seen.r, color.r), (seen.g, color.g), (seen.b, color.b)].all(
    ((a, b)) => (Int(a) - Int(b)).abs() <= 2
  )
}

// A spot on each part's emblem, from the emblem's middle, and the color that only it has there.
const emblems = [
  (Part.battery, -9.0, -10.0, 0x2fbf9b),
  (Part.solar_wing, -18.0, 0.0, 0x2f5fd0),
  (Part.cage, 28.7, -6.4, 0xdbe7f2),
  (Part.stabilizer, -20.0, -10.5, 0xf0483e),
  (Part.rear_leg, -19.0, 20.0, 0xff7a45),
  (Part.front_leg, 19.0, 20.0, 0xff7a45),
  (Part.gauge, 0.0, 16.0, 0xff4d5e),
  (Part.camera, 2.0, 4.0, 0x58c7ff),
  (Part.radio, -3.8, -18.3, 0xff5a4d),
]

// The parts that a row of nine cards shows, from left to right.
fn parts_on_cards(tab: BrowserTab) -> List<Part> {
  var parts = List<Part>()
  for card in 0..9 {
    for (part, x, y, code) in emblems {
      color = color_in_picture(tab, 120.0 + 170.0 * F64(card) + x, 886.0 + y)
      if Int(color.r) * 0x10000 + Int(color.g) * 0x100 + Int(color.b) == code { parts.push(part) }
    }
  }

  parts
}

test "a flown climb's picture has its whole route, all nine pieces, and nothing of its wreck" {
  set_time_limit(120s)
  (climb, lost) = flown_climb()
  tab = picture_of(climb.logbook())
  spots = climb.craft.kit.pieces.map(piece => climb.mountain.surface(piece.x))
  expect spots.map(spot => climb.mountain.camp_at(spot.x))
    == Camp.all[1..10].map(camp => some(camp))
  expect spots.all(spot => color_over(tab, spot.x, spot.y / 30.0) == amber)
  expect parts_on_cards(tab) == leaving_order

  // A thread comes down to the top of each card.
  for card in 0..9 {
    expect has_ink(tab, card, [-1.0, 0.0, 1.0], 845.0) and not has_ink(tab, card, [-70.0], 845.0)
  }

  // A piece's mark covers the route. The craft flies as far as Lava Falls, and hops from Cloud
  // Deck.
  clear = climb.route.filter(point => spots.all(spot => not is_beside(point, spot.x, spot.y, 9.0)))
  expect clear.size > 700
  for index in 0..clear.size by 7 {
    point = clear[index]
    expect shows(tab, point, if point.is_hop { hop_green } else { flight_white })
    if point.x < spots[3].x { expect not point.is_hop }
    if point.x > spots[4].x { expect point.is_hop }
  }

  strays =
    lost.filter(stray => climb.route.all(point => not is_beside(point, stray.x, stray.y, 4.0)))
  expect strays.size > 10 and strays.all(stray => not shows(tab, stray, hop_green))

  tab.resize(390, 800)
  story = tab.texts(css(".story p, .story li"))
  expect story[0].starts_with("800 g carried to the top in ")
    and story[0].ends_with(", with 1 crash.")
  expect story[1..] == [
    "Only the rotors and the spring are left.",
    "Roll cage, left at 0.9 mi",
    "Solar wing, left at 2.1 mi",
    "Radio, left at 3.7 mi",
    "Spare battery, left at 5.5 mi",
    "Camera, left at 7.2 mi",
    "Stabilizer, left at 8.8 mi",
    "Height gauge, left at 10.2 mi",
    "Rear leg, left at 11.5 mi",
    "Front leg, left at 12.5 mi",
  ]
}

fn is_beside(point: Waypoint, x: F64, y: F64, distance: F64) -> Bool {
  (point.x - x).hypot(point.y - y) < distance
}

// Whether any of these spots on a card has something bright on it. The card and the rock are dark.
fn has_ink(tab: BrowserTab, card: Int, offsets: [F64], y: F64) -> Bool {
  offsets.any(x => color_in_picture(tab, 120.0 + 170.0 * F64(card) + x, y).g > 100)
}

test "nine pieces that were left at one stop each get a card" {
  tab = picture_of(logbook_at(checkpoint(:summit, removable_parts)))
  expect parts_on_cards(tab) == removable_parts
  expect color_in_picture(tab, 130.0, 790.0) == amber
  across = List.filled_by(30, step => F64(step) - 15.0)
  for card in 0..9 {
    // Each has a name, and a weight and a height under that.
    expect [934.0, 944.0, 956.0].map(y => has_ink(tab, card, across, y)) == [true, false, true]
  }
}
