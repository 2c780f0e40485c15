// The forces on the craft. Speeds are in world units a second.
import ./air { air_at, lift_grams, thickest_air }
import ./kit { Kit, launch_grams }
import ./mountain { feet_at }
import ./vector { Vector, is_angle, upward }

// The game moves in fixed ticks, so it plays the same on every screen.
pub const ticks_per_second = 120
pub const tick_seconds = 1.0 / F64(ticks_per_second)

pub const gravity = 7.0

// What a tick at full spin costs, and what a tick of winding the hop spring costs.
pub const spin_cost = 56
pub const winding_cost = 90

// The spring always stores the same energy, so it throws a lighter craft faster.
const spring_energy = 49_000.0

// How thick the air is, where 1 is the air at base camp.
pub fn density(y: F64) -> F64 { F64(air_at(feet_at(y))) / F64(thickest_air) }

// Whether the rotors have enough to spare at this height for a takeoff. If not, the craft hops.
pub fn can_fly(grams: Int, y: F64) -> Bool { lift_grams(feet_at(y)) * 100 >= grams * 115 }

// From nine and a half miles up, even a bare craft has to hop.
pub proof fn nothing_flies_near_the_top(kit: Kit, y: F64) {
  require feet_at(y) >= 50_160

  claim not can_fly(kit.grams, y)
}

// `crouch` is how far the spring was wound, from 0 to 1.
pub fn hop_speed(grams: Int, crouch: F64) -> F64 {
  (2.0 * spring_energy * crouch / F64(grams)).sqrt()
}

// The spring helps a takeoff more as the rotors have less to spare, so flying shades into hopping.
pub fn takeoff_speed(grams: Int, y: F64) -> F64 {
  lift_per_weight = F64(lift_grams(feet_at(y))) / F64(grams)
  hop_speed(grams, ((1.6 - lift_per_weight) / 0.45).clamp(0.06, 1.0))
}

// The push of the rotors, which goes by the square of their spin, together with gravity.
pub fn thrust(grams: Int, y: F64, tilt: F64, spin: F64) -> Vector {
  // However they're spun or tilted, they can't raise more than the air there will bear.
  claim if lift_grams(feet_at(y)) < grams <= launch_grams
      and 0.0 <= spin <= 1.0
      and is_angle(tilt) {
    result.y < 0.0
  }

  lift_per_weight = F64(lift_grams(feet_at(y))) * spin * spin / F64(grams)
  prove if lift_grams(feet_at(y)) < grams <= launch_grams and 0.0 <= spin <= 1.0 {
    0.0 <= lift_per_weight <= 0.9999
  }

  upward(tilt) * (gravity * lift_per_weight) - Vector { y: gravity }
}

pub fn drag(grams: Int, y: F64, airspeed: Vector) -> Vector {
  // It never helps a rise.
  claim if grams > 0 and airspeed.y >= 0.0 { result.y <= 0.0 }

  airspeed * (-0.34 * density(y) * F64(launch_grams) / F64(grams))
}
