import test_tabs { BrowserTab, TestColor, css, wait }
import ../helpers { checkpoint, hold, logbook_at, open_with, readouts }
import ../rules/camp { Camp }
import ../rules/climb { Waypoint }
import ../rules/mountain { Mountain }
import ../rules/part { Part }

with test_tabs

// A finished climb that left three parts, not in order of height, and whose route is one flight and
// then one hop, both level and seven miles up.
fn finished_climb() -> BrowserTab {
  mountain = Mountain(1)
  var logbook = logbook_at(checkpoint(:summit))
  for (part, camp) in [(Part.gauge, Camp.frost), (:battery, :brink), (:rear_leg, :clouds)] {
    _ = logbook.latest.kit.discard(part, mountain.flag(camp).x)
  }

  logbook.route = [100.0, 200.0, 300.0].map(x => Waypoint { x, y: 210.0, is_hop: x == 300.0 })
  logbook.ticks = 425 * 120
  logbook.crashes = 1
  tab = open_with(logbook)
  tab.set_frame_rate(4)
  tab.click("See your summit picture")
  tab
}

// The picture is 1600 wide. Base camp is at (130, 790) in it, and the summit is at (1400, 250).
fn color_over(tab: BrowserTab, x: F64, miles: F64) -> TestColor {
  mountain = Mountain(1)
  along = (x - mountain.flag(:base).x) / (mountain.flag(:summit).x - mountain.flag(:base).x)
  color_in_picture(tab, 130.0 + 1270.0 * along, 790.0 - 540.0 * miles / 13.6)
}

fn color_in_picture(tab: BrowserTab, x: F64, y: F64) -> TestColor {
  scale = tab.bounding_box(css("#poster")).width / 1600.0
  tab.color_at(css("#poster"), x * scale, y * scale)
}

test "the lowest piece has the first card, and is missing from the craft's portrait" {
  tab = finished_climb()
  battery_green = TestColor { r: 47, g: 191, b: 155, a: 255 }
  cards = [630.0, 800.0, 970.0].map(x => color_in_picture(tab, x - 9.0, 876.0) == battery_green)
  expect cards == [true, false, false]

  // The portrait's middle is at (1462, 204), and it has 40 pixels to a unit.
  expect color_in_picture(tab, 1462.0, 206.0) == TestColor { r: 233, g: 169, b: 44, a: 255 }
  expect color_in_picture(tab, 1462.0 - 39.0, 197.0).g < 120
}

test "the picture marks each piece where it was left, and draws the route" {
  tab = finished_climb()
  amber = TestColor { r: 255, g: 194, b: 71, a: 255 }
  marked = Camp.all.filter(camp => color_over(tab, Mountain(1).flag(camp).x, camp.miles) == amber)
  expect marked == [:brink, :clouds, :frost]
  expect color_over(tab, 150.0, 7.0) == TestColor { r: 255, g: 244, b: 230, a: 255 }
  expect color_over(tab, 250.0, 7.0) == TestColor { r: 95, g: 242, b: 192, a: 255 }
}

test "the story has the totals, and the pieces from the lowest up" {
  tab = finished_climb()
  tab.resize(390, 800)
  expect tab.texts(css(".story p, .story li")) == [
    "1,420 g carried to the top in 7:05, with 1 crash.",
    "Still on board: solar wing, roll cage, stabilizer, front leg, camera, radio.",
    "Spare battery, left at 3.7 mi",
    "Rear leg, left at 7.2 mi",
    "Height gauge, left at 10.2 mi",
  ]
}

test "the picture can be saved" {
  tab = finished_climb()
  tab.click("Save the picture")
  expect test_tabs.becomes_true(5s, () => tab.downloads().size == 1)
  expect tab.downloads()[0].name == "thin-air-ascent-1.png"
  expect tab.downloads()[0].body[1..4] == "PNG".bytes
}

test "the last hop ends the climb, and an earlier camp opens it again" {
  missing = [Part.battery, :solar_wing, :cage, :gauge, :camera, :radio, :front_leg]
  var logbook = logbook_at(checkpoint(:summit, missing, offset: -16.0))
  logbook.latest.camp = :pangboche
  tab = open_with(logbook)
  tab.click("Continue from Pangboche Crater")
  tab.key_down("up")
  hold(tab, "right", 1s)
  wait(5s)
  tab.key_up("up")
  expect tab.is_visible("You reached the summit")
  tab.click("Try to carry more")
  tab.click("Go back to Base Camp")
  expect readouts(tab)[3] == "1,800 g"
}
