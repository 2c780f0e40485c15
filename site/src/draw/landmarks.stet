// Draws what people have put on the mountain: the camps, and the parts that were left behind. The
// pen is in world units.
import browser
import ../rules/camp { Camp }
import ../rules/climb { Climb }
import ../rules/kit { Piece }
import ../rules/mountain { Mountain, camp_reach }
import ../rules/part { Part }
import ../rules/vector { Vector }
import ./helicopter
import ./lens { Lens }
import ./paint { Pen, box, glow, hex, line, polygon }

const flag_height = 5.2

pub fn draw(pen: Pen, lens: Lens, climb: Climb, seconds: F64) {
  // Every piece is drawn on the ground, once.
  claim helicopter.draw_loose.calls.size == climb.craft.kit.pieces.size
  claim before helicopter.draw_loose(_, part) {
    climb.craft.kit.pieces.get(helicopter.draw_loose.calls.size)?.part == part
  }

  (first, last) = lens.columns()
  for camp in Camp.all {
    flag = climb.mountain.flag(camp)
    if F64(first) - camp_reach < flag.x < F64(last) + camp_reach {
      draw_camp(pen, flag, climb.checkpoints().any(saved => saved.camp == camp), seconds)
    }
  }

  pieces = climb.craft.kit.pieces
  for index, piece in pieces {
    spot = climb.mountain.surface(lying_x(climb.mountain, piece, pieces[..index]))
    pen.save()
    pen.translate(spot.x, spot.y + 0.25)
    pen.rotate(lying_angle(piece.part) + climb.mountain.slope_at(spot.x).atan())
    helicopter.draw_loose(pen, piece.part)
    pen.restore()
  }
}

table lying_angle(part: Part) -> F64 {
  :rear_leg          => -0.8
  :front_leg         => 0.8
  :battery or :radio => 1.35
  else               => 0.12
}

// Parts that were left at the same stop are laid out on both sides of it, clear of the craft and
// of any cliff. If the ledge runs out, the rest lie where the craft stood.
fn lying_x(mountain: Mountain, piece: Piece, earlier: [Piece]) -> F64 {
  (left, right) = mountain.ledge_around(piece.x, 13)
  places = List.filled_by(18, i => {
    piece.x + (2.5 + 1.2 * F64(i / 2)) * if i % 2 == 0 { -1.0 } else { 1.0 }
  })

  taken = earlier.count(other => (other.x - piece.x).abs() < 1.0)
  places.filter(x => left <= x <= right).get(taken) else piece.x
}

// A camp's lights turn from amber to green once it holds a checkpoint.
fn draw_camp(pen: Pen, flag: Vector, is_reached: Bool, seconds: F64) {
  light = hex(if is_reached { 0x5ff2c0 } else { 0xffc247 })
  pen.save()
  pen.translate(flag.x, flag.y)
  box(pen, "#3a3040", -camp_reach, -0.42, 2.0 * camp_reach, 0.44)
  for mark in -3..=3 {
    box(pen, "#e9dfd6", F64(mark) * 1.8 - 0.45, -0.26, 0.9, 0.12)
  }

  for x in [0.3 - camp_reach, camp_reach - 0.3] {
    glow(pen, light, 0.55 + 0.3 * (3.0 * seconds).sin(), x, 0.25, 1.5)
    box(pen, light.css(), x - 0.14, 0.0, 0.28, 0.42)
  }

  line(pen, "#f4ece4", 0.11, [(4.0, 0.0), (4.0, flag_height)])
  polygon(pen, light.css(), pennant(4.05, flag_height, seconds))
  pen.restore()
}

fn pennant(x: F64, y: F64, seconds: F64) -> List<(F64, F64)> {
  List.filled_by(13, i => {
    along = 1.0 - (F64(i) - 6.0).abs() / 6.0
    ripple = 0.14 * along * (5.0 * along - 4.0 * seconds).sin()
    (x + 2.0 * along, y - 0.6 + ripple + 0.6 * (6.0 - F64(i)) / 6.0)
  })
}
