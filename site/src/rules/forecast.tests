// Checks the camera's line against what the craft then does.
import random { Rng }
import ../helpers { checkpoint, logbook_at }
import ./camp { Camp }
import ./climb { Checkpoint, Climb, Logbook }
import ./craft { Controls, Craft, Stance, Steering }
import ./kit { Kit }
import ./mountain { Mountain, Seed, camp_reach }
import ./outlook { Forecast, forecast }
import ./part { Part, removable_parts }
import ./vector { Vector }

fn hold(edit climb: Climb, controls: Controls, ticks: Int) {
  for _ in 0..ticks { _ = climb.tick(controls) }
}

// A craft that has settled at a flag on mountain 1, and has just charged up to `percent`.
fn settled(camp: Camp, missing: [Part], percent: Int, ticks: Size = 0) -> Climb {
  kit = checkpoint(camp, missing).kit
  spent = u16(kit.charge - percent * 1000 + 60 * kit.solar_rate())
  var climb = Climb.resume(Logbook { ..logbook_at(checkpoint(camp, missing, spent: spent)), ticks })
  hold(edit climb, Controls {}, 60)
  climb
}

fn line_of(climb: Climb) -> Forecast { forecast(climb, Controls {}) else panic("there's no line") }

fn feet(craft: Craft) -> Vector { craft.position - Vector { y: 1.3 } }

fn top_of(line: Forecast) -> F64 {
  line.path.map(point => point.y).max() else panic("the line is empty")
}

fn end_of(line: Forecast) -> Vector { line.path.last() else panic("the line is empty") }

// How far the line rises and how far it ends from the craft, in miles, and how it ends.
fn summary(climb: Climb) -> (Text, Text, Stance) {
  line = line_of(climb)
  end = end_of(line)
  rise = top_of(line) - climb.craft.height()
  ((rise / 30.0).to_fixed(2), ((end - feet(climb.craft)).length() / 30.0).to_fixed(2), line.ending)
}

// A craft without these weighs 1,050 g.
const stripped = [Part.battery, :solar_wing, :cage, :stabilizer, :gauge, :radio]

test "the line allows for the charge that winding the spring takes" {
  expect summary(settled(:pangboche, stripped, 28)) == ("0.41", "0.00", :wrecked(:hard_landing))
  expect summary(settled(:pangboche, stripped, 60)) == ("0.41", "0.00", :resting)
}

test "the line is lower when the charge can't wind the spring and then run the rotors" {
  expect summary(settled(:pangboche, stripped, 8)) == ("0.23", "0.00", :resting)
}

test "a hop that barely clears the craft still shows how high it goes" {
  var climb = Climb.resume(logbook_at(checkpoint(:pangboche, stripped, spent: 57_000)))
  top = top_of(line_of(climb))
  var highest = 0.0
  for _ in 0..600 {
    _ = climb.tick(Controls { spins: true })
    highest = max(highest, climb.craft.height())
  }

  expect highest > 377.0 and top == highest
}

test "there's no line for a craft that's in the shade with no charge" {
  mountain = Mountain(1)
  flag = mountain.flag(:pangboche)
  var offset = 0.0
  while mountain.is_sunny(mountain.surface(flag.x + offset) + Vector { y: 1.3 }) { offset += 1.0 }
  var climb =
    Climb.resume(logbook_at(checkpoint(:pangboche, stripped, spent: 60_000, offset: offset)))
  hold(edit climb, Controls {}, 60)
  expect climb.craft.kit.charge == 0 and forecast(climb, Controls {}) is none
}

test "a craft that sits crooked on one leg straightens as it winds, and so does its line" {
  climb = settled(:pangboche, [:battery, :solar_wing, :cage, :rear_leg, :gauge, :radio], 60)
  expect climb.craft.kit.grams == 1080 and climb.craft.tilt == -0.25
  expect summary(climb) == ("0.39", "0.00", :resting)
}

test "there's no line while the key is still down from the last hop" {
  var climb = settled(:pangboche, stripped, 60)
  hold(edit climb, Controls { spins: true }, 1200)
  expect climb.is_at_stop() and forecast(climb, Controls { spins: true }) is none
  hold(edit climb, Controls {}, 1)
  expect forecast(climb, Controls {}) is not none
}

test "the line goes as soon as the camera is left" {
  var climb = settled(:pangboche, stripped, 60)
  expect forecast(climb, Controls {}) is not none
  expect climb.discard(:camera)
  expect forecast(climb, Controls {}) is none
}

test "in thick air, the line ends where the craft comes down, and needs the camera" {
  var climb = Climb(1)
  hold(edit climb, Controls { spins: true, steering: :left }, 200)
  expected = forecast(climb, Controls {}) else panic("the camera is on board")
  while climb.craft.stance == :flying { _ = climb.tick(Controls {}) }
  expect expected.path.last() == feet(climb.craft) and expected.ending == :resting

  expect climb.discard(:camera)
  hold(edit climb, Controls { spins: true }, 200)
  expect forecast(climb, Controls {}) is none
}

test "a long hop at Lava Falls is followed to its wreck on the ground" {
  for second in 0..60 {
    climb = settled(:lava, [:battery, :solar_wing], 60, ticks: second * 120)
    line = line_of(climb)
    end = end_of(line)
    expect climb.craft.kit.grams == 1440 and climb.craft.kit.charge == 60_000
    expect line.ending is :wrecked(_)
    expect promised_hop(climb, Controls {}) == real_hop(climb, :straight)
    expect (climb.mountain.nearest_ground(end) - end).length() < 1.3
  }
}

fn any_controls(edit rng: Rng) -> Controls {
  Controls { spins: rng.below(3) > 0, steering: Steering.all[rng.below(3)] }
}

// A craft with a camera, and any other parts and charge, that's at rest somewhere past a camp.
fn any_stop(mountain: Mountain, edit rng: Rng, past: Camp) -> Climb {
  var kit = Kit()
  for part in removable_parts {
    if part != :camera and rng.below(2) == 0 { _ = kit.discard(part, 0.0) }
  }

  // The charge often runs out in the winding, or early in the hop.
  charge = rng.below([1200, 12_000, 100_000, 200_000][rng.below(4)])
  while kit.charge > charge { _ = kit.spend(u16(min(kit.charge - charge, 50_000))) }

  (from, to) = (mountain.flag(past).x, mountain.flag(:summit).x - camp_reach)
  loop {
    x = from + (to - from) * rng.float()
    if mountain.slope_at(x).abs() > 0.3 { continue }
    logbook = logbook_at(Checkpoint { camp: past, kit, x, route_size: 0 })
    return Climb.resume(Logbook { ..logbook, seed: mountain.seed, ticks: rng.below(7200) })
  }
}

test "in the air, the line peaks and ends where and how the craft does, in any wind" (seed: Seed) {
  mountain = Mountain(seed)
  var rng = random.new(seed)
  for _ in 0..20 {
    var climb = any_stop(mountain, edit rng, :base)
    hold(edit climb, Controls { ..any_controls(edit rng), spins: true }, 90 + rng.below(200))
    if climb.craft.stance != :flying { continue }
    controls = any_controls(edit rng)
    line = forecast(climb, controls) else panic("there's no line")

    held = Controls { spins: controls.spins and not climb.craft.can_fly() }
    start = feet(climb.craft).y
    var top = start
    while climb.craft.stance == :flying {
      _ = climb.tick(held)
      top = max(top, feet(climb.craft).y)
    }

    expect line.ending == climb.craft.stance and end_of(line) == feet(climb.craft)

    // A craft that's on its way down has no top ahead of it.
    expect top_of(line) == top or top == start
  }
}

data Hop { top: F64, end: Vector, ending: Stance }

// Plays the keys as README.md gives them, through `tick`, which moves a craft on and returns it.
// Returns none if ten seconds of holding ↑ don't get the craft off the ground.
fn play_hop(take craft: Craft, steering: Steering, tick: fn(Controls) -> Craft) -> Hop? {
  for _ in 0..1200 {
    if craft.stance == :resting { craft = tick(Controls { spins: true, steering }) }
  }

  if craft.stance == :resting { return none }
  var top = feet(craft).y
  while craft.stance == :flying {
    craft = tick(Controls { spins: true })
    top = max(top, feet(craft).y)
  }

  Hop { top, end: feet(craft), ending: craft.stance }
}

fn real_hop(take climb: Climb, steering: Steering) -> Hop? {
  play_hop(climb.craft, steering, keys => {
    _ = climb.tick(keys)
    climb.craft
  })
}

fn promised_hop(climb: Climb, controls: Controls) -> Hop? {
  line = try forecast(climb, controls)
  Hop { top: top_of(line), end: end_of(line), ending: line.ending }
}

type Color = green | red

// The craft leans at a flag until the clock reaches `second`. Its line should then end `miles` to
// the right, and so should the hop.
fn expect_hop(
  camp: Camp,
  missing: [Part],
  steering: Steering,
  second: Int,
  color: Color,
  miles: F64,
) {
  var climb = Climb.resume(logbook_at(checkpoint(camp, missing)))
  hold(edit climb, Controls { steering }, second * 120)
  hop = promised_hop(climb, Controls { steering }) else panic("there's no line")
  expect (hop.ending == :resting) == (color == :green)
  expect ((hop.end.x - climb.craft.position.x) / 30.0).is_near(miles, 0.01)
  expect real_hop(climb, steering) == hop
}

test "at Cloud Deck the line moves with the gusts, so the player can pick a moment" {
  expect_hop(:clouds, [:battery, :solar_wing, :cage], :right, 6, :red, 0.07)
  expect_hop(:clouds, [:battery, :solar_wing, :cage], :right, 17, :green, 0.89)
}

test "at Lava Falls the line shows the wreck that the coming gusts will cause" {
  expect_hop(:lava, [:battery, :solar_wing], :right, 4, :red, 0.30)
}

test "from the still air at Karzok Crater, the line allows for the gusts below" {
  expect_hop(:karzok, stripped, :left, 8, :red, -2.04)
}

// Leaves the craft leaning, partway through winding, or just down from a hop with ↑ still held.
fn fidget(edit climb: Climb, edit rng: Rng) {
  hold(edit climb, Controls { ..any_controls(edit rng), spins: false }, rng.below(60))
  hold(edit climb, any_controls(edit rng), [0, rng.below(84), rng.below(84), 900][rng.below(4)])
}

test "in still air, the game plays the hop that the line showed, or none if there was no line" (
  seed: Seed,
) {
  mountain = Mountain(seed)
  var rng = random.new(seed)
  for _ in 0..20 {
    var climb = any_stop(mountain, edit rng, :pangboche)
    fidget(edit climb, edit rng)
    if not climb.is_at_stop() { continue }
    controls = any_controls(edit rng)
    expect promised_hop(climb, controls) == real_hop(climb, controls.steering)
  }
}

test "anywhere on the ground, the line is the hop that the game then plays, in any wind" (
  seed: Seed,
) {
  mountain = Mountain(seed)
  var rng = random.new(seed)
  for _ in 0..20 {
    var climb = any_stop(mountain, edit rng, :base)
    fidget(edit climb, edit rng)
    if not climb.is_at_stop() { continue }
    controls = any_controls(edit rng)
    hop = real_hop(climb, controls.steering)

    // A takeoff isn't a hop.
    expect promised_hop(climb, controls) == if climb.craft.can_fly() { none } else { hop }
  }
}

// The page wouldn't offer this save, which puts the craft past the summit. Its first move takes it
// back inside the mountain, where there's nothing to land on.
test "a flight that never comes down has no line, rather than being followed forever" {
  var climb = Climb.resume(logbook_at(checkpoint(:pangboche, stripped, offset: 5000.0)))
  expect forecast(climb, Controls {}) is none
  hold(edit climb, Controls { spins: true }, 30 * 120)
  expect climb.craft.stance == :flying and forecast(climb, Controls {}) is none
}

// These start higher and faster than a player could, so they're the longest flights that there are.
test "every flight ends in under a minute, which is half of what the camera will follow" (
  seed: Seed,
) {
  mountain = Mountain(seed)
  (back, front) = mountain.bounds()
  var rng = random.new(seed)
  for _ in 0..10 {
    kit = any_stop(mountain, edit rng, :base).craft.kit
    var craft = Craft.parked(kit, mountain, back + (front - back) * rng.float())
    craft.stance = :flying
    craft.position.y += max(330.0 - craft.position.y, 30.0) * rng.float().powi(3)
    craft.velocity = Vector { x: 50.0 * rng.float() - 25.0, y: 30.0 * rng.float() - 12.0 }
    craft.tilt = 1.1 * rng.float() - 0.55
    wind = 12.8 * rng.float() - 6.4
    keys = Controls { spins: rng.below(2) == 0 and not craft.can_fly() }
    for _ in 0..60 * 120 {
      if craft.stance == :flying { _ = craft.tick(mountain, keys, wind) }
    }

    expect craft.stance != :flying
  }
}
