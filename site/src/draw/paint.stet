// Colors and simple shapes, for all of the drawings.
import browser
import math { tau }

pub type Pen = CanvasRenderingContext2D

pub data Color { red: F64, green: F64, blue: F64 }

pub fn hex(code: Int) -> Color {
  Color { red: F64(code >> 16), green: F64((code >> 8) & 255), blue: F64(code & 255) }
}

pub fn Color.css(self, opacity: F64 = 1.0) -> Text {
  "rgb({@red.round()} {@green.round()} {@blue.round()} / {opacity.to_fixed(3)})"
}

pub fn Color.toward(self, other: Color, amount: F64) -> Color {
  Color {
    red: mix(@red, other.red, amount),
    green: mix(@green, other.green, amount),
    blue: mix(@blue, other.blue, amount),
  }
}

// The color that's this far, from 0 to 1, along a run of evenly spaced ones.
pub fn ramp(codes: [Int], along: F64) -> Color {
  place = along.clamp(0.0, 1.0) * F64(codes.size - 1)
  index = place.to_int_clamped(0, codes.size - 2)
  hex(codes[index]).toward(hex(codes[index + 1]), place - F64(index))
}

pub fn mix(from: F64, to: F64, amount: F64) -> F64 { from + (to - from) * amount }

// How far a value has got from `low` to `high`, from 0 to 1.
pub fn fraction(value: F64, low: F64, high: F64) -> F64 {
  ((value - low) / (high - low)).clamp(0.0, 1.0)
}

// A number from 0 to 1 that looks random, and is always the same for the same arguments. Scenery is
// placed by it, so none has to be stored.
pub fn scatter(index: Int, salt: Int) -> F64 {
  var bits = u32.wrap(index) *% 374_761_393 +% u32.wrap(salt) *% 668_265_263
  bits = (bits ^ (bits >> 13)) *% 1_274_126_177
  F64((bits ^ (bits >> 16)) & 0xffff) / 65_535.0
}

// Wanders smoothly between 0 and 1, and turns about once for each unit of x.
pub fn wander(x: F64, salt: Int) -> F64 {
  index = x.floor().to_int_clamped(-999_999, 999_999)
  along = x - x.floor()
  mix(scatter(index, salt), scatter(index + 1, salt), along * along * (3.0 - 2.0 * along))
}

pub fn trace_path(pen: Pen, points: [(F64, F64)]) {
  pen.begin_path()
  for (x, y) in points { pen.line_to(x, y) }
}

pub fn polygon(pen: Pen, color: Str, points: [(F64, F64)]) {
  pen.fill_style = color
  trace_path(pen, points)
  pen.fill()
}

pub fn line(pen: Pen, color: Str, width: F64, points: [(F64, F64)]) {
  pen.stroke_style = color
  pen.line_width = width
  pen.line_cap = :round
  pen.line_join = :round
  trace_path(pen, points)
  pen.stroke()
}

pub fn disc(pen: Pen, color: Str, x: F64, y: F64, radius: F64) {
  oval(pen, color, x, y, radius, radius)
}

pub fn oval(pen: Pen, color: Str, x: F64, y: F64, half_width: F64, half_height: F64) {
  pen.fill_style = color
  pen.begin_path()
  pen.ellipse(x, y, half_width, half_height, 0, 0, tau)
  pen.fill()
}

pub fn box(pen: Pen, color: Str, x: F64, y: F64, width: F64, height: F64, corner: F64 = 0.06) {
  pen.fill_style = color
  pen.begin_path()
  pen.round_rect(x, y, width, height, corner)
  pen.fill()
}

// A disc of light that fades out toward its edge.
pub fn glow(pen: Pen, color: Color, opacity: F64, x: F64, y: F64, radius: F64) {
  light = pen.create_radial_gradient(x, y, 0, x, y, radius)
  light.add_color_stop(0, color.css(opacity))
  light.add_color_stop(0.35, color.css(opacity * 0.4))
  light.add_color_stop(1, color.css(0.0))
  pen.fill_style = light
  pen.fill_rect(x - radius, y - radius, 2.0 * radius, 2.0 * radius)
}

pub fn font(size: Int) -> Text { "600 {size}px system-ui, sans-serif" }

pub fn write(
  pen: Pen,
  text: Str,
  x: F64,
  y: F64,
  size: Int = 13,
  color: Str = "#fff4e6",
  align: CanvasTextAlign = :center,
) {
  pen.font = font(size)
  pen.text_align = align
  pen.fill_style = color
  pen.fill_text(text, x, y)
}
