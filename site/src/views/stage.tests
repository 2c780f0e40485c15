// These read the picture itself. At rest in a 1280 by 800 window, a world unit is 800 / 38 pixels,
// and the craft's middle is 6 units left of the center and 2.48 units below it.
import test_tabs { BrowserTab, TestColor, css, wait }
import ../helpers { checkpoint, hold, leave, logbook_at, play_from, readouts }
import ../rules/climb { Checkpoint, Climb }
import ../rules/craft { Controls }
import ../rules/kit { Kit }
import ../rules/outlook
import ../rules/part { Part }

with test_tabs

const unit = 800.0 / 38.0

fn color_near_craft(tab: BrowserTab, x: F64, y: F64) -> TestColor {
  tab.color_at(css(".stage"), 640.0 + (x - 6.0) * unit, 400.0 + (2.48 - y) * unit)
}

// The view glides into place after the title screen.
const settling_time = 4s

fn is_green(color: TestColor) -> Bool { color.g > color.r + 40 }

test "a part is drawn on the craft until it's left, and then on the ground" {
  tab = play_from(checkpoint(:foothills))
  wait(settling_time)
  expect is_green(color_near_craft(tab, -0.97, 0.15))
    and not is_green(color_near_craft(tab, -2.7, -0.95))
  leave(tab, "Spare battery")
  wait(200ms)
  expect not is_green(color_near_craft(tab, -0.97, 0.15))
    and is_green(color_near_craft(tab, -2.7, -0.95))
}

test "a part that's left near the top of a cliff lies on the ledge, and not down the face" {
  tab = play_from(checkpoint(:frost, offset: -6.0))
  wait(settling_time)
  leave(tab, "Spare battery")
  wait(200ms)
  expect is_green(color_near_craft(tab, 2.3, -0.95))
}

fn shows_forecast(tab: BrowserTab) -> Bool {
  List
    .filled_by(12, step => 3.0 + 0.1 * F64(step))
    .any(y => is_green(color_near_craft(tab, 0.0, y)))
}

test "the dotted forecast goes with the camera" {
  tab = play_from(checkpoint(:pangboche))
  wait(settling_time)
  expect shows_forecast(tab)
  leave(tab, "Camera")
  wait(200ms)
  expect not shows_forecast(tab)
}

test "the line leans with the key that's held" {
  right = Controls { steering: :right }
  var climb = Climb.resume(logbook_at(checkpoint(:pangboche)))
  for _ in 0..120 { _ = climb.tick(right) }
  line = outlook.forecast(climb, right) else panic("there's no line")
  dots = line.path[..4].map(point => point - climb.craft.position)

  tab = play_from(checkpoint(:pangboche))
  wait(settling_time)
  expect not dots.any(dot => is_green(color_near_craft(tab, dot.x, dot.y)))
  tab.key_down("right")
  wait(1s)
  expect dots.all(dot => is_green(color_near_craft(tab, dot.x, dot.y))) and not shows_forecast(tab)
}

fn is_red(color: TestColor) -> Bool { color == TestColor { r: 255, g: 77, b: 94, a: 255 } }

fn stripped_at_pangboche(percent: u16) -> BrowserTab {
  missing = [Part.battery, :solar_wing, :cage, :stabilizer, :gauge, :radio]
  spent = (60 - percent) * 1000
  settled_at(checkpoint(:pangboche, missing, spent: spent))
}

// The pause lets the view settle without the craft charging.
fn settled_at(start: Checkpoint) -> BrowserTab {
  tab = play_from(start)
  tab.press("p")
  wait(settling_time)
  tab.click("Carry on")
  wait(200ms)
  tab
}

// The colors of the line's top, the middle of a landing mark, and the arm of a cross.
fn line_colors(tab: BrowserTab) -> List<TestColor> {
  [(0.0, 0.41 * 30.0 - 1.3), (0.0, -0.85), (0.25, -1.55)].map(
    ((x, y)) => color_near_craft(tab, x, y)
  )
}

test "a hop that would be a wreck has a red line and a cross, and is one" {
  tab = stripped_at_pangboche(24)
  expect line_colors(tab).map(is_red) == [true, false, true]
  hold(tab, "up", 7s)
  expect tab.has_text(css(".tip-place"), "Wrecked.")
}

test "a hop that would land has a green line and a landing mark, and lands" {
  tab = stripped_at_pangboche(60)
  expect line_colors(tab).map(is_green) == [true, true, false]
  hold(tab, "up", 7s)
  wait(1s)
  expect not tab.has_text(css(".tip-place"), "Wrecked.") and shows_forecast(tab)
}

// The line is dashed, so this looks along it for a dash.
fn shows_line_at(tab: BrowserTab, height: F64) -> Bool {
  [6.0, 6.2, 6.4, 6.6].any(x => color_near_craft(tab, x, height - 1.3).g > 90)
}

test "the dashed line is at the craft's reach, and rises when a part is left" {
  tab = play_from(checkpoint(:pangboche))
  wait(settling_time)
  heavy = outlook.reach(Kit(), 375.0)
  light = outlook.reach(checkpoint(:pangboche, [:cage]).kit, 375.0)
  expect shows_line_at(tab, heavy) and not shows_line_at(tab, light)
  leave(tab, "Roll cage")
  wait(200ms)
  expect shows_line_at(tab, light) and not shows_line_at(tab, heavy)
}

// Whether there are letters just under the dashed line, in the 20 pixels to the right of `x`.
fn shows_letters(tab: BrowserTab, x: F64, height: F64) -> Bool {
  List
    .filled_by(20, step => x + F64(step) / unit)
    .any(along => color_near_craft(tab, along, height - 1.3 - 2.5 / unit).b > 170)
}

// The label's middle is 14 units from the craft, and only the longer one reaches 17.5.
test "the dashed line has its longer label until the charge stops, at the same height" {
  start = checkpoint(:pangboche, [:battery], spent: 32_000)
  height = outlook.reach(start.kit, 375.0)
  tab = settled_at(start)
  expect shows_line_at(tab, height) and shows_letters(tab, 17.5, height)
  wait(2s)
  expect readouts(tab)[4] == "60%" and shows_line_at(tab, height)
  expect shows_letters(tab, 14.0, height) and not shows_letters(tab, 17.5, height)
}

// The arrow is five units from the craft, somewhere up and to the right.
fn shows_arrow(tab: BrowserTab) -> Bool {
  List.filled_by(10, step => 0.2 + 0.05 * F64(step)).any(angle => {
    color_near_craft(tab, 5.0 * angle.cos(), 5.0 * angle.sin())
      == TestColor { r: 255, g: 194, b: 71, a: 255 }
  })
}

test "the arrow to the next camp goes with the radio" {
  tab = play_from(checkpoint(:pangboche))
  wait(settling_time)
  expect shows_arrow(tab)
  leave(tab, "Radio")
  wait(200ms)
  expect not shows_arrow(tab)
}

// The beam makes the sky behind it redder.
fn shows_beam(tab: BrowserTab) -> Bool {
  List.filled_by(9, step => 509.5 + F64(step)).any(x => {
    tab.color_at(css(".stage"), x, 490.0).g < tab.color_at(css(".stage"), x - 12.0, 490.0).g - 15
  })
}

test "the beam to the ground goes with the height gauge" {
  for missing in [[Part.camera].list(), [Part.camera, Part.gauge].list()] {
    tab = play_from(checkpoint(:foothills, missing))
    wait(settling_time)
    hold(tab, "up", 2s)
    expect shows_beam(tab) == not missing.has(:gauge)
    tab.close()
  }
}
