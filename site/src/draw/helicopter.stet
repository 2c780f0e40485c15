// Draws the helicopter, one part at a time. The pen is in world units, with y pointing up.
import browser
import math { pi, tau }
import ../rules/craft { Craft }
import ../rules/part { Part }
import ./paint { Pen, box, disc, line, oval, polygon }

const metal = "#ece6dc"
const carbon = "#2b2630"

// Where each part's middle is on the craft, and about how far it reaches from there.
table extent(part: Part) -> (F64, F64, F64) {
  :airframe   => (0.0, 0.2, 1.0)
  :rotors     => (0.0, 0.95, 2.1)
  :spring     => (0.0, -0.7, 0.4)
  :battery    => (-0.8, -0.03, 0.48)
  :solar_wing => (0.0, 1.52, 0.95)
  :cage       => (0.0, 0.0, 1.1)
  :stabilizer => (-1.45, 0.3, 0.85)
  :rear_leg   => (-0.95, -0.78, 0.66)
  :front_leg  => (0.95, -0.78, 0.66)
  :gauge      => (0.42, -0.62, 0.3)
  :camera     => (0.74, 0.08, 0.38)
  :radio      => (-0.1, 2.0, 0.52)
}

const back_to_front: List<Part> = [
  :cage, :stabilizer, :rear_leg, :front_leg, :spring, :gauge, :radio, :battery, :camera, :airframe,
  :rotors, :solar_wing,
]

// `blade_angle` is how far the rotors have turned, in radians.
pub fn draw(pen: Pen, craft: Craft, ground_slope: F64, blade_angle: F64) {
  // A part that has been left is never drawn on the craft.
  claim before draw_attached(_, _, part, _, _, _) { craft.kit.has(part) }

  // On the ground, the legs flex so that the feet stay put while the body leans.
  lean = if craft.stance == :resting { (craft.tilt + ground_slope).clamp(-0.35, 0.35) } else { 0.0 }
  pen.save()

  // A craft that has lost its legs sits on its spring, and winding the spring pulls it down.
  sink = 0.14 * F64(2 - craft.kit.legs()) + 0.22 * craft.crouch
  pen.translate(craft.position.x, craft.position.y - sink)
  pen.rotate(-craft.tilt)
  for part in back_to_front {
    if craft.kit.has(part) { draw_attached(pen, craft, part, sink, lean, blade_angle) }
  }

  pen.restore()
}

fn draw_attached(pen: Pen, craft: Craft, part: Part, sink: F64, lean: F64, blade_angle: F64) {
  match part {
    :rotors => rotors(pen, craft.spin, blade_angle)
    :rear_leg => leg(pen, -1.0, sink - 1.4 * lean)
    :front_leg => leg(pen, 1.0, sink + 1.4 * lean)
    :spring => spring(pen, craft.crouch)
    else => draw_part(pen, part)
  }
}

// Draws a part at its own size, with its middle at the pen's origin.
pub fn draw_loose(pen: Pen, part: Part) {
  (x, y, _) = extent(part)
  pen.translate(-x, -y)
  draw_part(pen, part)
  pen.translate(x, y)
}

// Draws a part to fit a circle, for a pen that's in pixels.
pub fn draw_emblem(pen: Pen, part: Part, x: F64, y: F64, radius: F64) {
  scale = radius / extent(part).2
  pen.save()
  pen.translate(x, y)
  pen.scale(scale, -scale)
  draw_loose(pen, part)
  pen.restore()
}

fn draw_part(pen: Pen, part: Part) {
  match part {
    :airframe => airframe(pen)
    :rotors => rotors(pen, 0.0, 0.0)
    :spring => spring(pen, 0.0)
    :battery => battery(pen)
    :solar_wing => solar_wing(pen)
    :cage => cage(pen)
    :stabilizer => stabilizer(pen)
    :rear_leg => leg(pen, -1.0, 0.0)
    :front_leg => leg(pen, 1.0, 0.0)
    :gauge => gauge(pen)
    :camera => camera(pen)
    :radio => radio(pen)
  }
}

fn airframe(pen: Pen) {
  line(pen, metal, 0.14, [(0.0, 0.3), (0.0, 1.4)])
  box(pen, "#e9a92c", -0.58, -0.48, 1.16, 0.92, corner: 0.16)
  polygon(pen, "#ffd766", [(-0.1, 0.42), (0.46, 0.42), (0.56, 0.3), (0.56, -0.2)])
  polygon(pen, "#b9771c", [(-0.56, 0.05), (-0.56, -0.36), (-0.45, -0.47), (0.15, -0.47)])
  box(pen, carbon, -0.4, 0.38, 0.8, 0.14)
}

// The two rotors turn against each other, and are seen from the side.
fn rotors(pen: Pen, spin: F64, angle: F64) {
  for (y, turned) in [(0.8, angle), (1.12, 0.5 - angle)] {
    if spin > 0.2 { oval(pen, "rgb(70 60 80 / {0.45 * spin})", 0.0, y, 2.1, 0.1) }

    if spin > 0.2 {
      oval(pen, "rgb(255 244 230 / {0.4 * spin})", 0.0, y + 0.06, 2.1, 0.04)
    }

    half = 2.1 * max(turned.cos().abs(), 0.15)
    for side in [-1.0, 1.0] {
      oval(pen, "#625a72", side * half / 2.0, y, half / 2.0, 0.085)
      oval(pen, metal, side * half * 0.86, y + 0.01, half * 0.14, 0.055)
    }

    box(pen, metal, -0.16, y - 0.1, 0.32, 0.2)
  }
}

fn spring(pen: Pen, crouch: F64) {
  coil = (0.55 - 0.2 * crouch) / 5.0
  turns = List.filled_by(6, i => (if i % 2 == 0 { -0.16 } else { 0.16 }, -0.45 - coil * F64(i)))
  line(pen, if crouch > 0.0 { "#7ff0dc" } else { "#b9b2ad" }, 0.07, turns)
  box(pen, carbon, -0.3, -0.53 - coil * 5.0, 0.6, 0.1)
}

fn leg(pen: Pen, side: F64, flex: F64) {
  knee = (side * (1.0 + 0.3 * flex), -0.42 + 0.6 * flex)
  foot = (side * (1.4 + 0.7 * flex), -1.25 + flex)
  line(pen, metal, 0.11, [(side * 0.5, -0.28), knee, foot])
  disc(pen, "#ff7a45", knee.0, knee.1, 0.11)
  oval(pen, "#ff7a45", foot.0, foot.1, 0.2, 0.08)
}

fn battery(pen: Pen) {
  box(pen, metal, -0.89, 0.28, 0.18, 0.12, corner: 0.03)
  box(pen, "#2fbf9b", -1.04, -0.42, 0.48, 0.74, corner: 0.09)
  polygon(pen, "#effff9", [
    (-0.76, 0.22), (-0.93, -0.09), (-0.81, -0.09), (-0.85, -0.33), (-0.67, 0.01), (-0.79, 0.01),
  ])
}

fn solar_wing(pen: Pen) {
  polygon(pen, metal, [(-1.0, 1.34), (0.82, 1.34), (1.0, 1.7), (-0.82, 1.7)])
  for cell in 0..4 {
    x = -0.92 + 0.435 * F64(cell)
    color = if cell == 2 { "#6ea8ff" } else { "#2f5fd0" }
    polygon(pen, color, [(x, 1.39), (x + 0.39, 1.39), (x + 0.52, 1.65), (x + 0.13, 1.65)])
  }
}

fn cage(pen: Pen) {
  corners = List.filled_by(9, i => {
    angle = pi / 8.0 + tau * F64(i) / 8.0
    (1.22 * angle.cos(), 0.92 * angle.sin() - 0.1)
  })

  line(pen, "#9fb4c9", 0.08, corners)
  for (x, y) in corners { disc(pen, "#dbe7f2", x, y, 0.075) }
}

fn stabilizer(pen: Pen) {
  line(pen, metal, 0.09, [(-0.6, 0.2), (-1.9, 0.26)])
  polygon(pen, "#f2efe9", [
    (-1.5, 0.24), (-1.95, 0.72), (-2.25, 0.72), (-2.05, 0.24), (-2.2, -0.1), (-1.95, -0.1),
  ])
  polygon(pen, "#f0483e", [(-1.75, 0.5), (-1.95, 0.72), (-2.25, 0.72), (-2.16, 0.5)])
}

fn gauge(pen: Pen) {
  disc(pen, "#ff4d5e", 0.42, -0.75, 0.1)
  box(pen, metal, 0.25, -0.74, 0.34, 0.3, corner: 0.05)
  line(pen, carbon, 0.035, [(0.33, -0.53), (0.51, -0.53)])
  line(pen, carbon, 0.035, [(0.33, -0.62), (0.44, -0.62)])
}

fn camera(pen: Pen) {
  box(pen, metal, 0.44, -0.18, 0.58, 0.52, corner: 0.14)
  disc(pen, carbon, 0.77, 0.08, 0.2)
  disc(pen, "#58c7ff", 0.79, 0.08, 0.12)
  disc(pen, "#ffffff", 0.83, 0.13, 0.045)
}

fn radio(pen: Pen) {
  line(pen, metal, 0.06, [(0.0, 1.4), (0.0, 1.85), (-0.16, 2.3)])
  polygon(pen, metal, [(-0.26, 1.98), (0.16, 2.08), (0.0, 1.82)])
  disc(pen, "#ff5a4d", -0.17, 2.34, 0.1)
}
