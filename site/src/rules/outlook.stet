// Looks ahead for the player: how high the craft can get, and where it will come down.
import ./camp { Camp }
import ./climb { Climb }
import ./craft { Controls, Craft, Stance, winding_seconds }
import ./kit { Kit, launch_grams }
import ./mountain { units_per_mile }
import ./physics { tick_seconds }
import ./vector { Vector }

// The advice allows this much more than a cliff's height, for a hop that starts some way back and
// leans as it goes. A very good pilot can do with less.
const clearance = 2.6

// Looking ahead is done for every frame, so it must never go on forever. This is four times as long
// as any flight that has been found.
const horizon_ticks = 120 * physics.ticks_per_second

// How far the craft can rise from ground at this height, going straight up on full batteries.
pub fn reach(kit: Kit, ground: F64) -> F64 {
  claim terminates

  reach_of(kit.grams, kit.capacity(), ground)
}

fn reach_of(grams: Int, capacity: Int, ground: F64) -> F64 {
  var y = ground, speed = physics.takeoff_speed(grams, ground), charge = capacity
  if not physics.can_fly(grams, ground) {
    charge -= physics.winding_cost * (winding_seconds / tick_seconds).to_int_clamped(0, 999)
  }

  for _ in 0..horizon_ticks {
    if speed <= 0.0 { break }
    charge -= physics.spin_cost
    thrust = physics.thrust(grams, y, 0.0, if charge >= 0 { 1.0 } else { 0.0 })
    speed += (thrust + physics.drag(grams, y, Vector { y: speed })).y * tick_seconds
    y += speed * tick_seconds
  }

  y - ground
}

// The most that the craft can weigh, to ten grams, and still get up the last cliff before a camp.
pub fn weight_limit(camp: Camp, capacity: Int) -> Int {
  claim terminates

  foot = camp.miles * units_per_mile - camp.cliff
  var light = 0, heavy = launch_grams / 10
  while light < heavy {
    middle = (light + heavy + 1) / 2
    clears = reach_of(middle * 10, capacity, foot) >= camp.cliff + clearance
    if clears { light = middle } else { heavy = middle - 1 }
  }

  light * 10
}

// The path that the camera expects the craft's feet to take, and how the craft will be at the end
// of it.
pub type Forecast { pub readonly path: List<Vector>, pub readonly ending: Stance }
  // No line stops while the craft is still moving.
  claim @ending is :resting | :wrecked(_)

// Flies a copy of the craft through the gusts that are to come. On the ground this shows the hop
// that holding the rotors on would give. In thick air it shows where the craft would come down with
// its rotors off, since they're only ever tapped there.
pub fn forecast(climb: Climb, controls: Controls) -> Forecast? {
  claim if result is not none { climb.craft.kit.has(:camera) }

  // Each tick, on the ground or in the air, has the wind of its own place and time.
  claim before Craft.tick(flown, mountain, _, gust) {
    identical(mountain, climb.mountain)
      and identical(gust, climb.wind_ahead(flown, Craft.tick.calls.size))
  }

  // Winding and flying together are never followed for more than two minutes.
  spec two_minutes = 2 * 60 * physics.ticks_per_second
  claim terminates
  claim Craft.tick.calls.size <= two_minutes

  // Nothing else costs a craft in the air its line.
  claim if result is none and climb.craft.kit.has(:camera) and climb.craft.stance == :flying {
    climb.is_finished() or Craft.tick.calls.size == two_minutes
  }

  var craft = copy climb.craft, ticks_left = horizon_ticks
  if not craft.kit.has(:camera) or climb.is_finished() { return none }
  match craft.stance {
    :resting if craft.can_fly() => return none
    :resting => while craft.stance == :resting {
      invariant ticks_left >= 0 and Craft.tick.calls.size == horizon_ticks - ticks_left

      if ticks_left == 0 { return none }
      wind = climb.wind_ahead(craft, horizon_ticks - ticks_left)
      ticks_left -= 1
      _ = craft.tick(climb.mountain, Controls { ..controls, spins: true }, wind)

      // The spring is slack if the charge is too low, or the key is still down from the last hop.
      // Holding on won't mend either, since the winding uses up any sunlight as it comes.
      if craft.stance == :resting and craft.crouch == 0.0 { return none }
    }
    :flying => {}
    :wrecked(_) => return none
  }

  spins = climb.is_at_stop() or (controls.spins and not craft.can_fly())

  // The dots are evenly spaced, and clear of the craft.
  var path = List<Vector>(), top = craft.feet(), top_index: Size? = none
  loop {
    invariant ticks_left >= 0 and Craft.tick.calls.size == horizon_ticks - ticks_left

    if ticks_left == 0 { return none }
    wind = climb.wind_ahead(craft, horizon_ticks - ticks_left)
    ticks_left -= 1
    _ = craft.tick(climb.mountain, Controls { spins }, wind)
    if craft.stance != :flying { break }
    feet = craft.feet()
    if feet.y > top.y { (top, top_index) = (feet, path.size) }
    is_clear = (feet - climb.craft.position).length() > 2.6
    if is_clear and (feet - (path.last() else Vector {})).length() >= 0.8 { path.push(feet) }
  }

  // The top of a rise always gets a dot, however near it is to another or to the craft.
  if top_index is some(index) { path.insert(index, top) }
  path.push(craft.feet())
  Forecast { path, ending: craft.stance }
}
