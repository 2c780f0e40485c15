// The helicopter in motion: spinning up, flying, hopping, landing and resting.
import ./air { Feet, lift_grams }
import ./kit { Kit }
import ./mountain { Mountain, feet_at }
import ./physics { tick_seconds }
import ./vector { Vector, is_angle, upward }

// The craft meets the ground as a circle of this radius.
pub const radius = 1.3

// Ground counts as a cliff if the upward part of its normal is less than this, at about 32 degrees.
const cliff_normal = 0.85

// Tilts are in radians.
const most_flying_tilt = 0.55
const most_resting_tilt = 0.32

// The rotors go from still to full spin in this time.
const spin_up_seconds = 0.4
pub const winding_seconds = 0.7

pub type Steering = left | straight | right
pub data Controls { spins: Bool = false, steering: Steering = :straight }

pub type Crash = hard_landing | hit_cliff
pub type Stance = resting | flying | wrecked(Crash)
pub type Event = took_off | hopped | bumped(speed: F64) | landed | crashed

pub type Tilt = F64 where -most_flying_tilt <= it <= most_flying_tilt
pub type Fraction = F64 where 0.0 <= it <= 1.0

pub data Craft {
  kit: Kit,
  position: Vector,
  velocity: Vector = Vector {},
  stance: Stance = :resting,
  tilt: Tilt = 0.0,
  spin: Fraction = 0.0,
  crouch: Fraction = 0.0,
  // Holding the rotors on to soften a landing mustn't start another hop, so that needs a new press.
  awaits_release: Bool = false,
}

pub fn Craft.parked(take kit: Kit, mountain: Mountain, x: F64) -> Craft {
  claim identical(result.kit, kit) and result.stance == :resting
  claim identical(result.position.y, mountain.ground_at(x) + 1.3)
  claim result.velocity == Vector {} and result.spin == 0.0 and result.crouch == 0.0

  Craft { kit, position: mountain.surface(x) + Vector { y: radius } }
}

// The air is taken at the craft's feet, so that it agrees with the height gauge.
pub fn Craft.height(self) -> F64 { @position.y - radius }
pub fn Craft.feet(self) -> Vector { Vector { x: @position.x, y: @height() } }

// Where the craft stands on the ground that's under it. On a slope that's a little uphill of its
// middle, and it may be a corner, such as the lip of a cliff that its middle is hanging over.
pub fn Craft.footing(self, mountain: Mountain) -> F64 {
  claim result.is_nan() or @position.x.floor() <= result <= @position.x.ceil()

  (x, slope) = (@position.x, mountain.run_slope(@position.x))
  (x + radius * slope / (1.0 + slope * slope).sqrt()).clamp(x.floor(), x.ceil())
}

pub fn Craft.gauge_reading(self) -> Feet? {
  claim (result is none) == not @kit.has(:gauge)
  claim if result is some(feet) { feet == feet_at(@position.y - radius) }

  if @kit.has(:gauge) { feet_at(@height()) } else { none }
}

pub fn Craft.can_fly(self) -> Bool { physics.can_fly(@kit.grams, @height()) }
pub fn Craft.is_in_sun(self, mountain: Mountain) -> Bool { mountain.is_sunny(@position) }

// Moves the craft on by one tick. `wind` is the speed of the air toward the summit.
pub fn Craft.tick(edit self, mountain: Mountain, controls: Controls, wind: F64) -> Event? {
  // Nothing that happens in flight adds a part or takes one away.
  claim identical(@kit.pieces, old @kit.pieces) and @kit.grams == old @kit.grams

  // Charge only comes from resting in sunlight.
  claim if @kit.charge > old @kit.charge { old @stance == :resting and old @is_in_sun(mountain) }

  // The rotors only keep turning, and the spring is only wound, by using charge up.
  claim if @spin > 0.0 and @spin >= old @spin and old @stance == :flying {
    @kit.charge < old @kit.charge
  }

  claim if @crouch > old @crouch { @kit.charge < old @kit.charge }

  // An idle craft in the sun does charge, and a third as fast without its wing.
  spec sunlight = if old @kit.has(:solar_wing) { 270 } else { 90 }
  claim @kit.charge <= old @kit.charge + sunlight
  claim if old @stance == :resting
      and @stance == :resting
      and old @is_in_sun(mountain)
      and not controls.spins {
    @kit.charge == min(old @kit.charge + sunlight, @kit.capacity())
  }

  // Without the gauge, the rotors never run unless the player runs them.
  claim if not controls.spins and not @kit.has(:gauge) {
    @spin <= old @spin and @kit.charge >= old @kit.charge
  }

  // With the stabilizer the craft levels itself in any wind. Without it, only the wind turns it.
  claim if controls.steering == :straight and old @stance == :flying {
    is_left_to_itself(@kit, old @tilt, @tilt, wind)
  }

  // The same goes for spinning up on the ground, where the wind can't turn it.
  claim if controls.steering == :straight and old @stance == :resting and controls.spins {
    is_left_to_itself(@kit, old @tilt, @tilt, 0.0)
  }

  // It takes off only where its lift is at least 115% of its weight, and hops only where it isn't.
  spec has_lift_to_spare = lift_at_feet(old self) * 100 >= old @kit.grams * 115
  claim if result == :took_off { has_lift_to_spare }
  claim if result == :hopped { not has_lift_to_spare }

  // Until it meets the ground, a craft in the air moves just as `drift` says.
  spec moved = drifted(old self, mountain, controls, wind)
  claim if old @stance == :flying and moved.touch(mountain) is none { identical(self, moved) }

  // It's wrecked just when it meets the ground faster than the parts that it has now can bear.
  claim if old @stance == :flying {
    (@stance is :wrecked(_)) == (crash_of(moved, mountain) is not none)
  }

  claim if old @stance == :flying and crash_of(moved, mountain) is some(crash) {
    @stance == :wrecked(crash)
  }

  // It only comes to rest on ground that's level enough to stand on.
  claim if result == :landed {
    moved.touch(mountain) is some(touch) and not touch.is_cliff()
  }

  // Each change of stance is reported, and a wreck stays just as it is.
  claim (result == :landed) == (old @stance == :flying and @stance == :resting)
  claim (result == :crashed) == (old @stance is not :wrecked(_) and @stance is :wrecked(_))
  claim (result is some(:took_off | :hopped)) == (old @stance == :resting and @stance != :resting)
  claim if old @stance == :resting {
    @stance is not :wrecked(_) and identical(@position, old @position)
  }

  claim if old @stance is :wrecked(_) { identical(self, old self) }

  match @stance {
    :resting => @rest(mountain, controls)
    :flying => @fly(mountain, controls, wind)
    :wrecked(_) => none
  }
}

fn Craft.rest(edit self, mountain: Mountain, controls: Controls) -> Event? {
  if not controls.spins { @awaits_release = false }
  @lean(mountain, controls)
  if @can_fly() { @take_off(mountain, controls.spins) } else { @wind_up(mountain, controls.spins) }
}

fn Craft.take_off(edit self, mountain: Mountain, spins: Bool) -> Event? {
  @crouch = 0.0
  if not spins {
    @idle(mountain)
    return none
  }

  @turn_rotors(true)
  if @thrust().y <= 0.0 { return none }
  @leave_ground(physics.takeoff_speed(@kit.grams, @height()))
  :took_off
}

// The spring lets go when it's fully wound, or as soon as the winding stops.
fn Craft.wind_up(edit self, mountain: Mountain, spins: Bool) -> Event? {
  if spins and not @awaits_release and @kit.spend(physics.winding_cost) {
    @spin = approach(@spin, 1.0, 1.0 / spin_up_seconds)
    @crouch = approach(@crouch, 1.0, 1.0 / winding_seconds)
    if @crouch < 1.0 { return none }
  }

  // A brush of the key isn't meant as a hop.
  if @crouch < 0.1 {
    @crouch = 0.0
    @idle(mountain)
    return none
  }

  @leave_ground(physics.hop_speed(@kit.grams, @crouch))
  :hopped
}

fn Craft.idle(edit self, mountain: Mountain) {
  @turn_rotors(false)
  if @is_in_sun(mountain) { @kit.bask() }
}

fn Craft.leave_ground(edit self, speed: F64) {
  @stance = :flying
  @velocity = upward(@tilt) * speed
  @crouch = 0.0
}

// On the ground the craft leans as it's steered. Otherwise it straightens up as it spins, and sags
// toward a missing leg when it's idle.
fn Craft.lean(edit self, mountain: Mountain, controls: Controls) {
  claim if controls.steering == :straight and controls.spins {
    is_left_to_itself(@kit, old @tilt, @tilt, 0.0)
  }

  if controls.steering != :straight {
    @tilt = approach(@tilt, controls.steering.sign() * most_resting_tilt, 0.7)
  } else if not controls.spins {
    slope = mountain.slope_at(@position.x)
    @tilt = approach(@tilt, (@sag() - slope).clamp(-most_resting_tilt, most_resting_tilt), 1.2)
  } else if @kit.has(:stabilizer) {
    @tilt = approach(@tilt, 0.0, 0.5)
  }
}

fn Craft.sag(self) -> F64 {
  match (@kit.has(:rear_leg), @kit.has(:front_leg)) {
    (true, false) => 0.25
    (false, true) => -0.25
    else => 0.0
  }
}

fn Craft.fly(edit self, mountain: Mountain, controls: Controls, wind: F64) -> Event? {
  @drift(mountain, controls, wind)
  @meet_ground(mountain)
}

// Moves the craft through the air for one tick, as if there were no ground.
fn Craft.drift(edit self, mountain: Mountain, controls: Controls, wind: F64) {
  // The rotors push with the lift at the height where the craft is, against the mass that it has.
  claim identical(@velocity.y, pushed(old self, @tilt, @spin, wind).y)
  claim identical(@velocity.x, pushed(old self, @tilt, @spin, wind).x)
    or (@velocity.x == 0.0
      and (@position.x == mountain.bounds().0 or @position.x == mountain.bounds().1))
  claim identical(@position.y, old @position.y + @velocity.y * tick_seconds)

  // Where that lift is less than its mass, nothing makes a rising craft rise faster.
  claim if lift_at_feet(old self) < @kit.grams
      and 0.0 <= old @velocity.y <= 1000.0
      and is_angle(@tilt) {
    @velocity.y <= old @velocity.y
  }

  @turn_rotors(controls.spins or @is_braking(mountain))
  @steer(controls.steering, wind)
  drag = physics.drag(@kit.grams, @height(), @velocity - Vector { x: wind })
  @velocity += (@thrust() + drag) * tick_seconds
  @position += @velocity * tick_seconds
  @awaits_release = controls.spins

  (back, front) = mountain.bounds()
  if @position.x < back or @position.x > front {
    @position.x = @position.x.clamp(back, front)
    @velocity.x = 0.0
  }
}

// A claim can't edit a craft, so it calls this.
fn drifted(take craft: Craft, mountain: Mountain, controls: Controls, wind: F64) -> Craft {
  craft.drift(mountain, controls, wind)
  craft
}

spec fn lift_at_feet(craft: Craft) -> Int { lift_grams(feet_at(craft.position.y - radius)) }

// The craft's velocity after a tick of lift, gravity and drag.
spec fn pushed(craft: Craft, tilt: F64, spin: F64, wind: F64) -> Vector {
  lift = physics.gravity * (F64(lift_at_feet(craft)) * spin * spin / F64(craft.kit.grams))
  force = Vector { x: tilt.sin() * lift, y: tilt.cos() * lift } - Vector { y: physics.gravity }
  drag =
    physics.drag(craft.kit.grams, craft.position.y - radius, craft.velocity - Vector { x: wind })
  craft.velocity + (force + drag) * tick_seconds
}

fn Craft.thrust(self) -> Vector { physics.thrust(@kit.grams, @height(), @tilt, @spin) }

fn Craft.turn_rotors(edit self, is_wanted: Bool) {
  is_powered = is_wanted and @kit.spend(physics.spin_cost)
  @spin = approach(@spin, if is_powered { 1.0 } else { 0.0 }, 1.0 / spin_up_seconds)
}

// The height gauge sees the ground coming, and runs the rotors by itself if the craft is falling
// too fast to slow down later.
pub fn Craft.is_braking(self, mountain: Mountain) -> Bool {
  claim if result { @kit.has(:gauge) }

  if not @kit.has(:gauge) or @velocity.y >= 0.0 { return false }
  drop = @height() - mountain.ground_at(@position.x) + @velocity.y * spin_up_seconds
  braking = physics.thrust(@kit.grams, @height(), @tilt, 1.0).y
  gentle = 0.55 * @kit.safe_landing_speed()
  @velocity.y * @velocity.y > gentle * gentle + 2.0 * max(braking, 0.0) * max(drop, 0.0)
}

// Without its stabilizer, the craft stays at whatever tilt it was left at, and gusts rock it.
fn Craft.steer(edit self, steering: Steering, wind: F64) {
  claim identical(self, Craft { ..old self, tilt: @tilt })
  claim if steering == :straight { is_left_to_itself(@kit, old @tilt, @tilt, wind) }

  if steering != :straight {
    @tilt = approach(@tilt, steering.sign() * most_flying_tilt, 1.8)
  } else if @kit.has(:stabilizer) {
    @tilt = approach(@tilt, 0.0, 1.8)
  } else {
    @tilt = (@tilt + 0.03 * wind * tick_seconds).clamp(-most_flying_tilt, most_flying_tilt)
  }
}

// How the tilt may change in a tick when nobody is steering.
spec fn is_left_to_itself(kit: Kit, before: Tilt, after: Tilt, wind: F64) -> Bool {
  opaque

  if kit.has(:stabilizer) {
    after == 0.0 or 0.0 < after <= before - 0.004 or before + 0.004 <= after < 0.0
  } else {
    after == before or (after > before and wind > 0.0) or (after < before and wind < 0.0)
  }
}

// Where the craft is pressed into the ground, and which way the ground faces there.
data Touch { contact: Vector, normal: Vector }

fn Touch.is_cliff(self) -> Bool { @normal.y < cliff_normal }

fn Craft.touch(self, mountain: Mountain) -> Touch? {
  // The camera flies a whole hop for every frame, and most of that is well clear of the ground.
  if @height() > mountain.highest_near(@position.x) + radius { return none }

  contact = mountain.nearest_ground(@position)
  gap = (@position - contact).length()
  if gap >= radius { return none }
  Touch { contact, normal: (@position - contact) / gap }
}

fn Craft.meet_ground(edit self, mountain: Mountain) -> Event? {
  touch = try @touch(mountain)
  normal = touch.normal
  @position = touch.contact + normal * radius
  impact = -@velocity.dot(normal)
  if impact <= 0.0 { return none }

  is_cliff = touch.is_cliff()
  if impact > if is_cliff { @kit.safe_bump_speed() } else { @kit.safe_landing_speed() } {
    @stance = :wrecked(if is_cliff { :hit_cliff } else { :hard_landing })
    @halt()
    return :crashed
  }

  @velocity += normal * (impact * if is_cliff { 1.25 } else { 1.0 })
  if not is_cliff { @skid(impact) }
  if @stance == :resting { :landed } else if impact > 1.0 { :bumped(impact) } else { none }
}

// The two safe speeds, which go by how fast the craft is moving into the ground, and not along it.
spec fn crash_of(craft: Craft, mountain: Mountain) -> Crash? {
  touch = try craft.touch(mountain)
  impact = -(craft.velocity.x * touch.normal.x + craft.velocity.y * touch.normal.y)
  if touch.normal.y < 0.85 {
    return if impact > (if craft.kit.has(:cage) { 14.0 } else { 7.0 }) { :hit_cliff } else { none }
  }

  safe_speed = match (craft.kit.has(:rear_leg), craft.kit.has(:front_leg)) {
    (true, true) => 12.0
    (false, false) => 8.0
    else => 10.0
  }

  if impact > safe_speed { :hard_landing } else { none }
}

// The harder the craft is pressed to the ground, the sooner it stops sliding.
fn Craft.skid(edit self, impact: F64) {
  speed = @velocity.length()
  grip = 0.7 * impact + 14.0 * tick_seconds
  if speed > grip {
    @velocity *= (speed - grip) / speed
  } else {
    @stance = :resting
    @velocity = Vector {}
  }
}

fn Craft.halt(edit self) {
  @velocity = Vector {}
  @spin = 0.0
}

table Steering.sign(self) -> F64 {
  :left     => -1.0
  :straight => 0.0
  :right    => 1.0
}

// Moves a value toward its goal for one tick, at this rate a second.
fn approach(value: F64, goal: F64, rate: F64) -> F64 {
  goal.clamp(value - rate * tick_seconds, value + rate * tick_seconds)
}
