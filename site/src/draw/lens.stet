// Which part of the mountain is on the screen, and how large it's drawn.
import ../rules/camp { Camp }
import ../rules/climb { Climb }
import ../rules/mountain { units_per_mile }
import ../rules/vector { Vector }
import ./paint { fraction, mix }

// `focus` is the point of the world in the middle of the screen. The sizes are in CSS pixels.
pub data Lens { focus: Vector, zoom: F64 = 1.0, width: F64 = 1280.0, height: F64 = 800.0 }

// Pixels for each world unit.
pub fn Lens.scale(self) -> F64 { @zoom * min(@height / 38.0, @width / 42.0) }

pub fn Lens.to_screen(self, point: Vector) -> (F64, F64) {
  offset = (point - @focus) * @scale()
  (@width / 2.0 + offset.x, @height / 2.0 - offset.y)
}

// The whole xs that cover the screen, with a few to spare on each side.
pub fn Lens.columns(self) -> (Int, Int) {
  half = @width / 2.0 / @scale() + 4.0
  ((@focus.x - half).to_int_clamped(-9999, 9999), (@focus.x + half).to_int_clamped(-9999, 9999))
}

pub fn Lens.bottom(self) -> F64 { @focus.y - @height / 2.0 / @scale() }
pub fn Lens.top(self) -> F64 { @focus.y + @height / 2.0 / @scale() }

// How far up the mountain the view is, from 0 at base camp to 1 at the summit.
pub fn Lens.altitude(self) -> F64 { fraction(@focus.y, 4.0, Camp.summit.miles * units_per_mile) }

// The view looks a little uphill. It draws back when the ground is far below, or when there's a
// tall cliff ahead, so that the place to land is in sight.
pub fn Lens.aimed_at(self, climb: Climb) -> Lens {
  craft = climb.craft
  drop = craft.position.y - climb.mountain.ground_at(craft.position.x)
  looming =
    fraction(climb.mountain.ground_at(craft.position.x + 40.0) - craft.position.y, 17.0, 34.0)
  lead = Vector {
    x: (if @width > @height { 6.0 } else { 11.0 }) + 5.0 * looming,
    y: 3.0 + 8.0 * looming - min(drop * 0.4, 10.0),
  }

  zoom = mix(1.0, 0.64, max(fraction(drop, 7.0, 30.0), looming))
  Lens { ..self, focus: craft.position + lead + craft.velocity * 0.3, zoom }
}

// The title screen shows the craft close up, clear of the words.
pub fn Lens.close_up(self, climb: Climb) -> Lens {
  near = Lens { ..self, zoom: if @width > @height { 3.0 } else { 4.2 } }
  pixels = if @width > @height {
    Vector { x: -0.2 * @width, y: 0.08 * @height }
  } else {
    Vector { y: -0.27 * @height }
  }

  Lens { ..near, focus: climb.craft.position + pixels / near.scale() }
}

pub fn Lens.glide_to(edit self, goal: Lens, seconds: F64) {
  @focus += (goal.focus - @focus) * (1.0 - (-3.5 * seconds).exp())
  @zoom = mix(@zoom, goal.zoom, 1.0 - (-2.0 * seconds).exp())
}
