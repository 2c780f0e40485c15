// Draws the ground that the craft flies over. The pen is in world units, with y pointing up.
import browser
import ../rules/mountain { Mountain }
import ./lens { Lens }
import ./paint { Color, Pen, hex, line, polygon, ramp, scatter, trace_path, wander }

// Rusty dust at the foot gives way to dark lava, and then to frosted rock.
const rock_colors = [0xb5562e, 0xa8492c, 0x8c3f30, 0x7a4140, 0x70485a, 0x6b5570]
const rim_colors = [0xffc58a, 0xffb57c, 0xf7a37a, 0xf0ab94, 0xf3d3d0, 0xf4ecff]

pub fn rock_color(altitude: F64) -> Color { ramp(rock_colors, altitude) }
pub fn rim_color(altitude: F64) -> Color { ramp(rim_colors, altitude) }

pub fn draw(pen: Pen, lens: Lens, mountain: Mountain) {
  (first, last) = lens.columns()
  outline =
    List.filled_by(last - first + 1, i => (F64(first + i), mountain.ground_at(F64(first + i))))
  floor = [(F64(last), lens.bottom() - 1.0), (F64(first), lens.bottom() - 1.0)].list()
  rock = rock_color(lens.altitude())
  boulders(pen, lens, mountain)
  polygon(pen, rock.css(), outline + floor)

  pen.save()
  trace_path(pen, outline + floor)
  pen.clip()
  strata(pen, lens)
  for depth in [1.0, 2.6, 5.5, 10.0] {
    polygon(pen, "rgb(38 10 24 / 0.17)", buried(outline, depth) + copy floor)
  }

  buried_stones(pen, lens, mountain)
  pen.restore()
  rim(pen, lens, mountain)
}

// A ragged copy of the outline, this far inside the rock.
fn buried(outline: [(F64, F64)], depth: F64) -> List<(F64, F64)> {
  inside = outline.map(((x, y)) => {
    (x + depth * 0.55, y - depth * (0.7 + 0.6 * wander(x / (1.0 + depth), 3)))
  })

  [(outline[0].0 - 1.0, inside[0].1)].list() + inside
}

// Old lava flows lie in layers, which show where a cliff cuts through them.
fn strata(pen: Pen, lens: Lens) {
  (first, last) = lens.columns()
  lowest = (lens.bottom() / 2.5).to_int_clamped(-999, 999) - 2
  for layer in lowest..=(lens.top() / 2.5).to_int_clamped(-999, 999) + 1 {
    var points = List<(F64, F64)>()
    for column in first.floor_div(4)..=last.floor_div(4) + 1 {
      x = F64(column) * 4.0
      points.push(
        (x, F64(layer) * 2.5 + 1.6 * wander(x / 17.0, layer) + 0.3 * scatter(column, layer))
      )
    }

    color = if layer % 3 == 0 { "rgb(255 200 150 / 0.1)" } else { "rgb(40 10 20 / 0.1)" }
    line(pen, color, 0.15 + 0.7 * scatter(layer, 5), points)
  }
}

fn stone(pen: Pen, color: Str, x: F64, y: F64, size: F64, shape: Int) {
  peak = scatter(shape, 11) - 0.5
  polygon(pen, color, [
    (x - size, y - 0.4 * size),
    (x - 0.75 * size, y + 0.4 * size),
    (x + peak * size, y + 0.85 * size),
    (x + 0.8 * size, y + 0.35 * size),
    (x + size, y - 0.4 * size),
  ])
}

// These stand behind the craft, and it doesn't hit them.
fn boulders(pen: Pen, lens: Lens, mountain: Mountain) {
  (first, last) = lens.columns()
  color = rock_color(lens.altitude()).toward(hex(0x2a1020), 0.25).css()
  for column in first..=last {
    x = F64(column) + 0.5
    is_level = (mountain.ground_at(x + 1.5) - mountain.ground_at(x - 1.5)).abs() < 1.0
    if is_level and scatter(column, mountain.seed) < 0.26 and mountain.camp_at(x) is none {
      stone(pen, color, x, mountain.ground_at(x), 0.2 + 0.8 * scatter(column, 7).powi(3), column)
    }
  }
}

fn buried_stones(pen: Pen, lens: Lens, mountain: Mountain) {
  (first, last) = lens.columns()
  for column in first..=last {
    x = F64(column)
    y = mountain.ground_at(x) - 0.8 - 16.0 * scatter(column, 8).powi(2)
    color = if column % 2 == 0 { "rgb(255 190 150 / 0.12)" } else { "rgb(30 8 20 / 0.2)" }
    stone(pen, color, x, y, 0.12 + 0.35 * scatter(column, 9), column)
  }
}

// The edge of the ground is bright wherever the sun reaches it.
fn rim(pen: Pen, lens: Lens, mountain: Mountain) {
  (first, last) = lens.columns()
  pen.begin_path()
  for column in first..last {
    x = F64(column)
    if mountain.is_sunny(mountain.surface(x)) and mountain.is_sunny(mountain.surface(x + 1.0)) {
      pen.move_to(x, mountain.ground_at(x) - 0.1)
      pen.line_to(x + 1.0, mountain.ground_at(x + 1.0) - 0.1)
    }
  }

  pen.stroke_style = rim_color(lens.altitude()).css()
  pen.line_width = 0.24
  pen.stroke()
}

// This goes on top of the craft, so a craft that can't charge is seen to be in the dark. It deepens
// in thin layers, since a shadow with a hard edge looks like a ramp that could be landed on.
pub fn draw_shade(pen: Pen, lens: Lens, mountain: Mountain) {
  (first, last) = lens.columns()
  xs = List.filled_by(last - first + 1, i => F64(first + i))
  for layer in 0..8 {
    depth = 0.1 * F64(layer * layer)
    pen.begin_path()
    for x in xs {
      pen.line_to(x, max(mountain.shade_at(x) - depth, mountain.ground_at(x)))
    }

    for x in reverse xs { pen.line_to(x, mountain.ground_at(x)) }
    pen.fill_style = "rgb(44 10 40 / 0.048)"
    pen.fill()
  }
}
