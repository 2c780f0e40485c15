// Puts one frame together.
import browser
import ../rules/climb { Climb }
import ./helicopter
import ./land
import ./landmarks
import ./sky
import ./lens { Lens }
import ./paint { Pen }

// All that moves on the screen but has no effect on the game.
pub type Scene { lens: Lens, seconds: F64 = 0.0, blade_angle: F64 = 0.0 }

pub fn Scene.new(climb: Climb) -> Scene {
  Scene { lens: Lens { focus: climb.craft.position }.close_up(climb) }
}

pub fn Scene.resize(edit self, width: F64, height: F64) {
  @lens.width = width
  @lens.height = height
}

pub fn Scene.advance(edit self, climb: Climb, seconds: F64, is_close_up: Bool) {
  @seconds += seconds
  @lens.glide_to(if is_close_up { @lens.close_up(climb) } else { @lens.aimed_at(climb) }, seconds)
  @blade_angle += 38.0 * climb.craft.spin * seconds
}

// The pen is in CSS pixels.
pub fn Scene.draw(self, pen: Pen, climb: Climb) {
  sky.draw(pen, @lens, @seconds)

  pen.save()
  @enter_world(pen)
  land.draw(pen, @lens, climb.mountain)
  landmarks.draw(pen, @lens, climb, @seconds)
  helicopter.draw(pen, climb.craft, @blade_angle)
  land.draw_shade(pen, @lens, climb.mountain)
  pen.restore()
}

// Changes the pen from pixels to world units.
fn Scene.enter_world(self, pen: Pen) {
  pen.translate(@lens.width / 2.0, @lens.height / 2.0)
  pen.scale(@lens.scale(), -@lens.scale())
  pen.translate(-@lens.focus.x, -@lens.focus.y)
}
