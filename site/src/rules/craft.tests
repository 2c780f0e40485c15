import random { Rng }
import ./camp { Camp }
import ./kit { without }
import ./mountain { Seed }
import ./part { Part, removable_parts }

const spinning = Controls { spins: true }

fn kit_without(parts: [Part]) -> Kit {
  var kit = Kit()
  for part in parts { kit = without(kit, part, 0.0) }
  kit
}

fn parked(camp: Camp, missing: [Part] = []) -> Craft {
  mountain = Mountain(1)
  Craft.parked(kit_without(missing), mountain, mountain.flag(camp).x)
}

// A craft that's in the air over a camp.
fn aloft(camp: Camp, height: F64, velocity: Vector, missing: [Part] = []) -> Craft {
  craft = parked(camp, missing)
  Craft { ..craft, position: craft.position + Vector { y: height }, velocity, stance: :flying }
}

fn run(edit craft: Craft, seconds: F64, controls: Controls = Controls {}) -> List<Event> {
  mountain = Mountain(1)
  var events = List<Event>()
  for _ in 0..(seconds * 120.0).round().to_int_clamped() {
    if craft.tick(mountain, controls, 0.0) is some(event) { events.push(event) }
  }

  events
}

// What the rotors hold up, in grams, as measured by how the craft speeds up in one tick.
fn measured_lift(take craft: Craft) -> F64 {
  craft.spin = 1.0
  _ = run(edit craft, tick_seconds, spinning)
  (craft.velocity.y / tick_seconds / 7.0 + 1.0) * F64(craft.kit.grams)
}

test "lift comes from the air where the craft is now, and not from the ground below it" {
  for miles in 1..=13 {
    craft = aloft(:base, 30.0 * F64(miles), Vector {})
    expect (measured_lift(craft) / (3600.0 * (-F64(miles) / 6.9).exp())).is_near(1.0, 0.01)
  }
}

fn between(edit rng: Rng, low: F64, high: F64) -> F64 { low + (high - low) * rng.float() }
fn any_parts(edit rng: Rng) -> List<Part> { removable_parts.filter(_ => rng.below(2) == 0) }

// These don't ask the kit for its mass, or the game for its air.
fn mass_without(missing: [Part]) -> F64 { F64(1800 - missing.sum(part => part.grams)) }
fn real_air(craft: Craft) -> F64 { (-(craft.position.y - 1.3) / 30.0 / 6.9).exp() }

test "over any slope and at any height, each tick of a flight gets the lift of the air there" (
  seed: Seed,
) {
  mountain = Mountain(seed)
  (back, front) = mountain.bounds()
  var rng = random.new(seed)
  for _ in 0..10 {
    missing = any_parts(edit rng)
    var craft =
      Craft.parked(kit_without(missing), mountain, between(edit rng, back + 20.0, front - 20.0))
    craft.stance = :flying
    craft.position.y = between(edit rng, mountain.ground_at(craft.position.x + 20.0) + 20.0, 450.0)
    craft.velocity = Vector { x: between(edit rng, -5.0, 5.0), y: between(edit rng, -5.0, 15.0) }
    controls = Controls { spins: true, steering: Steering.all[rng.below(3)] }
    wind = between(edit rng, -6.4, 6.4)
    for _ in 0..120 {
      before = copy craft
      _ = craft.tick(mountain, controls, wind)

      // This is all that the air does to the craft, so it's as near as the air is to Mars's.
      felt = (craft.velocity - before.velocity) * 120.0 + Vector { y: 7.0 }
      lift = Vector { x: craft.tilt.sin(), y: craft.tilt.cos() }
        * (7.0 * 3600.0 * craft.spin * craft.spin)
      drag = (Vector { x: wind } - before.velocity) * (0.34 * 1800.0)
      scale = real_air(before) / mass_without(missing)
      expect (felt - (lift + drag) * scale).length()
        <= 0.01 * (lift.length() + drag.length()) * scale
    }
  }
}

test "on any ledge, the craft flies if the air there lifts 115% of it, and otherwise hops" (
  seed: Seed,
) {
  mountain = Mountain(seed)
  var rng = random.new(seed)
  for _ in 0..20 {
    missing = any_parts(edit rng)
    var craft =
      Craft.parked(kit_without(missing), mountain, between(edit rng, 30.0, mountain.bounds().1))
    lift_per_weight = 3600.0 * real_air(craft) / mass_without(missing)
    var event: Event? = none
    for _ in 0..120 {
      if event is none { event = craft.tick(mountain, spinning, 0.0) }
    }

    if lift_per_weight > 1.16 { expect event == :took_off }
    if lift_per_weight < 1.14 { expect event == :hopped }
  }
}

test "in thick air the craft spins up before it lifts off" {
  var craft = parked(:base)
  expect run(edit craft, 0.25, spinning) == []
  expect run(edit craft, 1.0, spinning) == [:took_off]
  expect craft.position.y > 4.0 and craft.kit.charge == 100_000 - 150 * 56
}

test "in thin air it hops and comes down, and holding on doesn't make it hop again" {
  var craft = parked(:frost)
  expect run(edit craft, 8.0, spinning) == [:hopped, :landed]
  _ = run(edit craft, 0.1)
  expect run(edit craft, 1.0, spinning) == [:hopped]
}

test "letting go early makes a small hop, and a brush of the key makes none" {
  var craft = parked(:frost)
  expect run(edit craft, 0.05, spinning) + run(edit craft, 1.0) == []
  expect run(edit craft, 0.3, spinning) + run(edit craft, 0.01) == [:hopped]
  expect 4.0 < craft.velocity.y < 5.0
}

test "with no charge the rotors won't turn" {
  var craft = aloft(:base, 20.0, Vector {})
  while craft.kit.spend(1000) {}
  _ = run(edit craft, 1.0, spinning)
  expect craft.spin == 0.0 and craft.velocity.y < -5.0
}

test "the solar wing charges three times as fast, and nothing charges in the shade" {
  var winged = parked(:base), bare = parked(:base, [:solar_wing])
  mountain = Mountain(1)
  var x = mountain.flag(:brink).x
  while mountain.ground_at(x) - mountain.ground_at(x - 1.0) > 0.6
      or x > mountain.flag(:brink).x - 9.0 {
    x -= 1.0
  }

  var shaded = Craft.parked(Kit(), mountain, x - 3.0)
  expect winged.kit.spend(50_000) and bare.kit.spend(50_000) and shaded.kit.spend(50_000)
  _ = run(edit winged, 1.0) + run(edit bare, 1.0) + run(edit shaded, 1.0)
  expect [winged.kit.charge, bare.kit.charge, shaded.kit.charge] == [82_400, 60_800, 50_000]
}

fn stance_after_drop(speed: F64, missing: [Part]) -> Stance {
  var craft = aloft(:base, 0.01, Vector { y: -speed }, missing)
  _ = run(edit craft, 1.0)
  craft.stance
}

test "each leg lets the craft land harder" {
  expect stance_after_drop(11.5, []) == :resting
  expect stance_after_drop(12.5, []) == :wrecked(:hard_landing)
  expect stance_after_drop(9.5, [:rear_leg]) == :resting
  expect stance_after_drop(10.5, [:front_leg]) == :wrecked(:hard_landing)
  expect stance_after_drop(7.5, [:rear_leg, :front_leg]) == :resting
  expect stance_after_drop(8.5, [:rear_leg, :front_leg]) == :wrecked(:hard_landing)
}

test "the roll cage survives a cliff that wrecks a bare craft" {
  mountain = Mountain(1)
  var x = mountain.flag(:brink).x
  while mountain.ground_at(x) > mountain.flag(:brink).y - 15.0 { x -= 0.1 }
  for has_cage in [true, false] {
    var craft = aloft(:base, 0.0, Vector { x: 11.0 }, if has_cage { [] } else { [:cage] })
    craft.position = mountain.surface(x) - Vector { x: 2.5 }
    _ = run(edit craft, 0.4)
    expect craft.stance == if has_cage { :flying } else { :wrecked(:hit_cliff) }
  }
}

// The way that the ground faces where the craft is touching it, by a plain search. It's none in a
// corner, where that could be either of two ways.
fn facing(craft: Craft, mountain: Mountain) -> Vector? {
  spots = spots_around(mountain, craft.position.x, 0.01)
  rough = try spots.min_by(spot => (craft.position - spot).length())
  touched = spots.filter(spot => (craft.position - spot).length() < 1.302)
  if touched.any(spot => (spot - rough).length() > 0.15) { return none }
  nearest =
    try spots_around(mountain, rough.x, 0.0001).min_by(spot => (craft.position - spot).length())
  (craft.position - nearest) / (craft.position - nearest).length()
}

fn spots_around(mountain: Mountain, x: F64, spacing: F64) -> List<Vector> {
  List.filled_by(281, step => mountain.surface(x + F64(step - 140) * spacing))
}

test "thrown at any slope, the craft is wrecked just when it's too fast for its legs or its cage" (
  seed: Seed,
) {
  mountain = Mountain(seed)
  var rng = random.new(seed)
  for _ in 0..30 {
    missing = any_parts(edit rng)
    x = between(edit rng, 60.0, mountain.bounds().1 - 30.0)
    var craft = Craft.parked(kit_without(missing), mountain, x)
    craft.stance = :flying
    craft.position.y = mountain.ground_at(x + 2.0) + 2.5
    craft.velocity = Vector { x: between(edit rng, -4.0, 18.0), y: between(edit rng, -14.0, 0.0) }
    legs = 2 - missing.count(part => part is :rear_leg | :front_leg)
    while craft.stance == :flying {
      velocity = copy craft.velocity
      event = craft.tick(mountain, Controls {}, 0.0) else continue
      normal = facing(craft, mountain) else continue
      degrees = normal.y.acos().to_degrees()
      if 30.0 < degrees < 34.0 { continue }

      // The speed was read a tick early, so one that's close to the limit could go either way.
      is_cliff = degrees > 32.0
      limit = if not is_cliff {
        8.0 + 2.0 * F64(legs)
      } else if missing.has(:cage) {
        7.0
      } else {
        14.0
      }

      excess = -velocity.dot(normal) - limit
      if excess < -0.4 { expect event != :crashed }
      if excess > 0.4 {
        expect craft.stance == :wrecked(if is_cliff { :hit_cliff } else { :hard_landing })
      }

      if is_cliff { expect event != :landed }
    }
  }
}

test "the height gauge brakes a fall that wrecks a craft without one" {
  var gauged = aloft(:base, 40.0, Vector {}), blind = aloft(:base, 40.0, Vector {}, [:gauge])
  expect run(edit gauged, 10.0) == [:landed]
  expect run(edit blind, 10.0) == [:crashed]
}

test "the stabilizer levels the craft, which otherwise stays tilted" {
  var steady = aloft(:base, 50.0, Vector {}), loose = aloft(:base, 50.0, Vector {}, [:stabilizer])
  right = Controls { steering: :right }
  _ = run(edit steady, 0.5, right) + run(edit loose, 0.5, right)
  _ = run(edit steady, 0.5) + run(edit loose, 0.5)
  expect steady.tilt == 0.0 and loose.tilt == 0.55
}

test "a gust only rocks a craft that has no stabilizer" {
  mountain = Mountain(1)
  var steady = aloft(:base, 50.0, Vector {}), loose = aloft(:base, 50.0, Vector {}, [:stabilizer])
  for tick in 1..=120 {
    _ = steady.tick(mountain, Controls {}, 6.0)
    _ = loose.tick(mountain, Controls {}, 6.0)
    expect steady.tilt == 0.0 and loose.tilt.is_near(0.18 * F64(tick) / 120.0, 1e-9)
  }
}

test "only the stabilizer takes a lean out while the spring is wound" {
  var steady = parked(:frost), loose = parked(:frost, [:stabilizer])
  right = Controls { steering: :right }
  _ = run(edit steady, 0.5, right) + run(edit loose, 0.5, right)
  _ = run(edit steady, 0.65, spinning) + run(edit loose, 0.65, spinning)
  expect (steady.stance, steady.tilt) == (:resting, 0.0)
    and (loose.stance, loose.tilt) == (:resting, 0.32)
}
