// Draws the summit picture: the whole mountain, the route up it, and every piece that was left.
import browser
import ../rules/camp { Camp }
import ../rules/climb { Climb, Waypoint }
import ../rules/craft
import ../rules/kit { Piece }
import ../rules/mountain { Mountain, units_per_mile }
import ../rules/report
import ../rules/vector { Vector }
import ./helicopter
import ./land
import ./paint { Pen, box, disc, glow, hex, line, polygon, write }
import ./sky

pub const width = 1600.0
pub const height = 1000.0

// Base camp and the summit are at these places in the picture, whatever the mountain's length.
const base_x = 130.0
const base_y = 790.0
const summit_x = 1400.0
const summit_y = 250.0

const card_top = 846.0
const card_pitch = 170.0

const flight_color = "#fff4e6"
const hop_color = "#5ff2c0"
const piece_color = "#ffc247"
const faded = "#e2cbbd"

pub fn draw(pen: Pen, climb: Climb) {
  // Every piece is called out once.
  claim callout.calls.size == climb.craft.kit.pieces.size
  claim before callout(_, _, piece, _) {
    identical(report.pieces_uphill(climb).get(callout.calls.size), some(piece))
  }

  // Every leg of the route is drawn once, in order.
  claim route_leg.calls.size == max(climb.route.size - 1, 0)
  claim before route_leg(_, _, from, to) {
    route_leg.calls.size + 1 < climb.route.size
      and identical(from, climb.route[route_leg.calls.size])
      and identical(to, climb.route[route_leg.calls.size + 1])
  }

  backdrop(pen, climb.mountain)
  volcano(pen, climb.mountain)
  route(pen, climb)
  pieces = report.pieces_uphill(climb)
  for index, piece in pieces {
    callout(pen, climb, piece, width / 2.0 + card_pitch * (F64(index) - F64(pieces.size - 1) / 2.0))
  }

  survivor(pen, climb)
  heading(pen, climb)
}

fn place(mountain: Mountain, point: Vector) -> (F64, F64) {
  (base, summit) = (mountain.flag(:base), mountain.flag(:summit))
  (
    paint.mix(base_x, summit_x, (point.x - base.x) / (summit.x - base.x)),
    paint.mix(base_y, summit_y, point.y / summit.y),
  )
}

fn backdrop(pen: Pen, mountain: Mountain) {
  air = pen.create_linear_gradient(0, 0, 0, base_y)
  for (along, color) in [
    (0.0, "#05060f"), (0.35, "#17153a"), (0.6, "#553a5a"), (0.82, "#b06f5c"), (1.0, "#eeb482"),
  ] {
    air.add_color_stop(along, color)
  }

  pen.fill_style = air
  pen.fill_rect(0, 0, width, height)
  sky.stars(pen, width, 430.0, 1.0, 0.0)
  glow(pen, hex(0xdcecff), 0.3, summit_x + 62.0, summit_y - 50.0, 260.0)
  for (miles, label) in [(5.5, "5.5 mi, as high as Everest"), (10.0, "10 mi")] {
    (_, y) = place(mountain, Vector { y: miles * units_per_mile })
    line(pen, "rgb(255 244 230 / 0.18)", 1.0, [(0.0, y), (width, y)])
    write(pen, label, 60.0, y - 10.0, size: 17, color: faded, align: :left)
  }
}

fn volcano(pen: Pen, mountain: Mountain) {
  // The summit is drawn wider than it is, to give the craft's portrait somewhere to stand.
  top = mountain.flag(:summit).x
  outline = List.filled_by(1400, i => {
    x = F64(i) - 100.0
    place(mountain, Vector { x, y: mountain.ground_at(min(x, max(top, x - 90.0))) })
  })

  rock = pen.create_linear_gradient(0, summit_y, 0, height)
  rock.add_color_stop(0, land.rock_color(1.0).css())
  rock.add_color_stop(0.45, land.rock_color(0.5).css())
  rock.add_color_stop(0.73, land.rock_color(0.3).css())
  rock.add_color_stop(1, "#3a1a20")
  pen.fill_style = rock
  paint.trace_path(pen, outline + [(width, height), (0.0, height)])
  pen.fill()
  for depth in [14.0, 44.0, 100.0, 190.0] {
    polygon(
      pen,
      "rgb(30 8 22 / 0.16)",
      outline.map(((x, y)) => (x, y + depth)) + [(width, height), (0.0, height)],
    )
  }

  for camp in Camp.all {
    (x, y) = place(mountain, mountain.flag(camp))
    write(pen, camp.label, x + 8.0, y + 26.0, size: 14, color: faded, align: :left)
  }
}

fn route(pen: Pen, climb: Climb) {
  for index in 1..climb.route.size {
    invariant route_leg.calls.size == index - 1

    route_leg(pen, climb.mountain, climb.route[index - 1], climb.route[index])
  }
}

fn route_leg(pen: Pen, mountain: Mountain, from: Waypoint, to: Waypoint) {
  ends = [from, to].map(point => place(mountain, Vector { x: point.x, y: point.y }))
  line(pen, if to.is_hop { hop_color } else { flight_color }, 2.5, ends)
}

// A piece is marked where it lies, and a thread leads from there to its card.
fn callout(pen: Pen, climb: Climb, piece: Piece, card_x: F64) {
  (x, y) = place(climb.mountain, climb.mountain.surface(piece.x))
  pen.stroke_style = "rgb(255 194 71 / 0.6)"
  pen.line_width = 1.5
  pen.begin_path()
  pen.move_to(x, y)
  pen.bezier_curve_to(x, card_top - 20.0, card_x, paint.mix(y, card_top, 0.6), card_x, card_top)
  pen.stroke()
  disc(pen, "#1c0e1a", x, y, 9.0)
  disc(pen, piece_color, x, y, 6.5)

  box(pen, "#26151f", card_x - 79.0, card_top, 158.0, 128.0, corner: 14.0)
  helicopter.draw_emblem(pen, piece.part, card_x, card_top + 40.0, 28.0)
  write(pen, piece.part.label, card_x, card_top + 92.0, size: 18)
  detail = "{piece.part.grams} g at {report.height_of(piece, climb)}"
  write(pen, detail, card_x, card_top + 114.0, size: 15, color: piece_color)
}

fn survivor(pen: Pen, climb: Climb) {
  pen.save()
  pen.translate(summit_x + 62.0, summit_y)
  pen.scale(40.0, -40.0)
  posed = craft.Craft { kit: climb.craft.kit, position: Vector { y: craft.radius } }
  helicopter.draw(pen, posed, 0.0, 0.0)
  pen.restore()
}

fn heading(pen: Pen, climb: Climb) {
  place_name = "OLYMPUS MONS · 13.6 MI · MOUNTAIN {climb.mountain.seed}"
  write(pen, place_name, 60.0, 78.0, size: 19, color: piece_color, align: :left)
  write(pen, "Thin Air Ascent", 56.0, 158.0, size: 78, align: :left)
  write(pen, report.totals(climb), 60.0, 212.0, size: 27, align: :left)
  write(pen, report.kept(climb), 60.0, 250.0, size: 22, color: faded, align: :left)
  for (x, color, label) in [(60.0, flight_color, "Flown"), (200.0, hop_color, "Hopped")] {
    line(pen, color, 3.0, [(x, 296.0), (x + 30.0, 296.0)])
    write(pen, label, x + 42.0, 302.0, size: 18, color: faded, align: :left)
  }

  disc(pen, piece_color, 366.0, 296.0, 6.5)
  write(pen, "Left behind", 384.0, 302.0, size: 18, color: faded, align: :left)
}
