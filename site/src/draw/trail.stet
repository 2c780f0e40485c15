// Draws a record's route, faint and unbroken, so that it isn't taken for the camera's dots. The pen
// is in world units.
import browser
import ../rules/climb { Waypoint }
import ./lens { Lens }
import ./paint { Pen }

pub fn draw(pen: Pen, lens: Lens, route: [Waypoint]) {
  (first, last) = lens.columns()
  var is_joined = false
  pen.begin_path()
  for index in 1..route.size {
    (from, to) = (route[index - 1], route[index])
    is_in_sight = max(from.x, to.x) >= F64(first) and min(from.x, to.x) <= F64(last)
    if is_in_sight and not is_joined { pen.move_to(from.x, from.y) }
    if is_in_sight { pen.line_to(to.x, to.y) }
    is_joined = is_in_sight
  }

  pen.stroke_style = "rgb(150 125 255 / 0.5)"
  pen.line_width = 2.5 / lens.scale()
  pen.line_join = :round
  pen.stroke()
}
