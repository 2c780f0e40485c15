import test_tabs { css, wait }
import ../helpers { checkpoint, hold, leave, play_from, play_game, readouts }

with test_tabs

test "in flight, the air and the lift that are shown are those at the craft's height" {
  tab = play_game()
  hold(tab, "up", 6s)
  figures = readouts(tab).map(
    text => text.replace(",", "").replace("%", "").cut(' ').0.to_float() else panic("not a number")
  )
  air = (-figures[0] / 6.9).exp()
  expect figures[0] > 1.0
    and figures[1].is_near(100.0 * air, 1.0)
    and figures[2].is_near(3600.0 * air, 15.0)
}

test "a lighter craft can fly again where a heavier one had to hop" {
  tab = play_from(checkpoint(:lava, [:battery, :solar_wing]))
  expect tab.is_visible("Too little lift to spare, so it hops")
  leave(tab, "Radio")
  expect tab.is_visible("Enough lift to fly")
}

test "the craft charges while it rests in the sun, but not in the shade or while a dialog is open" {
  sunny = play_from(checkpoint(:foothills, [:solar_wing], spent: 60_000))
  sunny.click("Radio")
  wait(2s)
  expect readouts(sunny)[4] == "40%"
  sunny.press("escape")
  wait(2s)
  expect readouts(sunny)[4] == "61%" and sunny.is_visible("In sun")
  sunny.close()

  shaded = play_from(checkpoint(:brink, spent: 60_000, offset: -23.0))
  wait(2s)
  expect readouts(shaded)[4] == "40%" and shaded.is_visible("In shade")
}

test "the bars show the lift, the mass and the charge" {
  tab = play_from(checkpoint(:brink, [:battery, :solar_wing], spent: 15_000, offset: -23.0))
  bar = tab.bounding_box(css(".lift .bar"))
  widths =
    tab.bounding_boxes(css(".level, .lost")).map(box => (100.0 * box.width / bar.width).round())
  mark = 100.0 * (tab.bounding_box(css(".mark")).x - bar.x) / bar.width

  // The lift bar is full at base camp's 3,600 g, so it follows the air.
  expect readouts(tab)[1] == "69%" and widths == [69.0, 45.0, 40.0]
  expect mark.round() == 40.0
}
