// Puts one frame together.
import browser
import ../rules/climb { Climb, Waypoint }
import ../rules/craft { Controls, Event }
import ./dust { Dust }
import ./guides
import ./helicopter
import ./land
import ./landmarks
import ./lens { Lens }
import ./paint { Pen }
import ./sky
import ./trail

// All that moves on the screen but has no effect on the game.
pub type Scene { lens: Lens, dust: Dust, seconds: F64 = 0.0, blade_angle: F64 = 0.0 }

pub fn Scene.new(climb: Climb) -> Scene {
  Scene { lens: Lens { focus: climb.craft.position }.close_up(climb), dust: Dust() }
}

pub fn Scene.resize(edit self, width: F64, height: F64) {
  @lens.width = width
  @lens.height = height
}

// A long way is cut to, since gliding there would only be a blur.
pub fn Scene.advance(edit self, climb: Climb, seconds: F64, is_close_up: Bool) {
  goal = if is_close_up { @lens.close_up(climb) } else { @lens.aimed_at(climb) }
  if (goal.focus - @lens.focus).length() > 120.0 { @lens = goal }
  @lens.glide_to(goal, seconds)
  @seconds += seconds
  @blade_angle += 38.0 * climb.craft.spin * seconds
  @dust.advance(climb, seconds)
}

pub fn Scene.show(edit self, event: Event, climb: Climb) {
  contact = climb.mountain.nearest_ground(climb.craft.position)
  match event {
    :took_off | :landed => @dust.kick_up(contact, 5, 3.0)
    :hopped => @dust.kick_up(contact, 14, 6.0)
    :bumped(speed) => @dust.kick_up(contact, 8, speed)
    :crashed => {
      @dust.kick_up(contact, 36, 9.0)
      @dust.shatter(climb)
    }
  }
}

// The pen is in CSS pixels. `raced` is the route of a record, or is empty.
pub fn Scene.draw(self, pen: Pen, climb: Climb, raced: [Waypoint], since_tick: F64) {
  dust_color = land.rim_color(@lens.altitude())
  sky.draw(pen, @lens, @seconds)

  pen.save()
  @enter_world(pen)
  @dust.draw_wind(pen, dust_color)
  trail.draw(pen, @lens, raced)
  land.draw(pen, @lens, climb.mountain)
  landmarks.draw(pen, @lens, climb, @seconds)
  if climb.craft.stance is not :wrecked(_) { @draw_craft(pen, climb, since_tick) }
  @dust.draw(pen, dust_color)
  land.draw_shade(pen, @lens, climb.mountain)
  pen.restore()
}

// Frames and ticks don't keep step, so the craft would judder if it were drawn where it last was.
fn Scene.draw_craft(self, pen: Pen, climb: Climb, since_tick: F64) {
  craft = climb.craft
  pen.save()
  pen.translate(craft.velocity.x * since_tick, craft.velocity.y * since_tick)
  helicopter.draw(pen, craft, climb.mountain.slope_at(craft.position.x), @blade_angle)
  pen.restore()
}

pub fn Scene.draw_guides(self, pen: Pen, climb: Climb, controls: Controls) {
  guides.draw(pen, @lens, climb, controls)
}

// Changes the pen from pixels to world units.
fn Scene.enter_world(self, pen: Pen) {
  pen.translate(@lens.width / 2.0, @lens.height / 2.0)
  pen.scale(@lens.scale(), -@lens.scale())
  pen.translate(-@lens.focus.x, -@lens.focus.y)
}
