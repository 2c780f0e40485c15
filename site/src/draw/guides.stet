// Draws the aids that lie over the mountain. Most of them come from a part, and go with it. The pen
// is in pixels.
import browser
import ../rules/camp { Camp }
import ../rules/climb { Climb }
import ../rules/craft { Controls }
import ../rules/outlook
import ../rules/radio
import ../rules/vector { Vector }
import ./lens { Lens }
import ./paint { Pen, box, disc, line, polygon, write }

const safe_color = "#5ff2c0"
const danger_color = "#ff4d5e"

pub fn draw(pen: Pen, lens: Lens, climb: Climb, controls: Controls) {
  camp_names(pen, lens, climb)
  if outlook.forecast(climb, controls) is some(forecast) { expected_path(pen, lens, forecast) }
  if climb.is_at_stop() { reach_line(pen, lens, climb) }
  if climb.craft.kit.has(:gauge) and climb.craft.stance == :flying { gauge_beam(pen, lens, climb) }
  if radio.beacon(climb) is some(camp) { beacon(pen, lens, climb, camp) }
}

fn camp_names(pen: Pen, lens: Lens, climb: Climb) {
  for camp in Camp.all {
    (x, y) = lens.to_screen(climb.mountain.flag(camp) - Vector { y: 0.5 })
    if -200.0 < x < lens.width + 200.0 { write(pen, camp.label, x, y + 20.0, size: 14) }
  }
}

// A tag moves left if it would run off the screen.
fn tag(pen: Pen, lens: Lens, text: Str, middle: F64, y: F64) {
  pen.font = paint.font(12)
  width = pen.measure_text(text).width + 16.0
  x = min(middle, lens.width - 24.0 - width / 2.0)
  box(pen, "rgb(28 14 26 / 0.78)", x - width / 2.0, y - 11.0, width, 22.0, corner: 11.0)
  write(pen, text, x, y + 4.0, size: 12)
}

// The craft can get onto any ledge that's a little way under this line.
fn reach_line(pen: Pen, lens: Lens, climb: Climb) {
  // The height is for full batteries, so it's promised outright just when they are.
  spec is_charged = climb.craft.kit.charge == climb.craft.kit.capacity()
  claim before write(text: words) { (words == "Highest you can get") == is_charged }

  craft = climb.craft
  top = craft.height() + outlook.reach(craft.kit, craft.height())
  (x, y) = lens.to_screen(Vector { x: craft.position.x, y: top })
  pen.set_line_dash([8.0, 8.0])
  line(pen, "rgb(255 244 230 / 0.6)", 1.5, [(x - 2.0 * lens.scale(), y), (lens.width, y)])
  pen.set_line_dash(List<F64>())
  is_low = craft.kit.charge < craft.kit.capacity()
  label = if is_low { "Highest you can get once charged" } else { "Highest you can get" }
  tag(pen, lens, label, x + 14.0 * lens.scale(), y)
}

fn expected_path(pen: Pen, lens: Lens, forecast: outlook.Forecast) {
  is_safe = forecast.ending == :resting
  color = if is_safe { safe_color } else { danger_color }
  for point in forecast.path {
    (x, y) = lens.to_screen(point)
    if not (-4.0 < x < lens.width + 4.0 and -4.0 < y < lens.height + 4.0) { continue }
    disc(pen, "rgb(28 14 26 / 0.35)", x, y, 3.2)
    disc(pen, color, x, y, 2.1)
  }

  (x, y) = lens.to_screen(forecast.path.last() else return)
  if is_safe {
    polygon(pen, color, [(x - 8.0, y - 13.0), (x + 8.0, y - 13.0), (x, y)])
  } else {
    line(pen, color, 3.5, [(x - 7.0, y - 7.0), (x + 7.0, y + 7.0)])
    line(pen, color, 3.5, [(x + 7.0, y - 7.0), (x - 7.0, y + 7.0)])
  }
}

// The beam is brighter while the gauge is braking.
fn gauge_beam(pen: Pen, lens: Lens, climb: Climb) {
  from = lens.to_screen(climb.craft.position - Vector { y: 1.0 })
  to = lens.to_screen(climb.mountain.surface(climb.craft.position.x))
  opacity = if climb.craft.is_braking(climb.mountain) { 0.8 } else { 0.3 }
  line(pen, "rgb(255 60 80 / {opacity})", 1.5, [from, to])
  disc(pen, danger_color, to.0, to.1, 2.5)
}

// An arrow that circles the craft and points at the next camp, while that's out of sight.
fn beacon(pen: Pen, lens: Lens, climb: Climb, camp: Camp) {
  flag = climb.mountain.flag(camp)
  (flag_x, flag_y) = lens.to_screen(flag)
  if 0.0 < flag_x < lens.width and 0.0 < flag_y < lens.height { return }
  toward = flag - climb.craft.position
  (x, y) = lens.to_screen(climb.craft.position + toward * (5.0 / toward.length()))
  pen.save()
  pen.translate(x, y)
  pen.rotate(-toward.y.atan2(toward.x))
  arrow = [(9.0, 0.0), (-6.0, 7.0), (-2.0, 0.0), (-6.0, -7.0), (9.0, 0.0)]
  line(pen, "rgb(28 14 26 / 0.6)", 3.0, arrow)
  polygon(pen, "#ffc247", arrow)
  pen.restore()
}
