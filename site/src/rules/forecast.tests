// Checks the camera's line against what the craft then does.
import random { Rng }
import ../helpers { checkpoint, logbook_at }
import ./camp { Camp }
import ./climb { Checkpoint, Climb, Logbook }
import ./craft { Controls, Craft, Stance, Steering }
import ./kit { Kit }
import ./mountain { Mountain, Seed, camp_reach }
import ./outlook { Forecast, forecast }
import ./part { Part, removable_parts }
import ./vector { Vector }

fn hold(edit climb: Climb, controls: Controls, ticks: Int) {
  for _ in 0..ticks { _ = climb.tick(controls) }
}

// A craft that has settled at a flag on mountain 1, and has just charged up to `percent`.
fn settled(camp: Camp, missing: [Part], percent: Int, ticks: Size = 0) -> Climb {
  kit = checkpoint(camp, missing).kit
  spent = u16(kit.charge - percent * 1000 + 60 * kit.solar_rate())
  var climb = Climb.resume(Logbook { ..logbook_at(checkpoint(camp, missing, spent: spent)), ticks })
  hold(edit climb, Controls {}, 60)
  climb
}

fn line_of(climb: Climb) -> Forecast { forecast(climb, Controls {}) else panic("there's no line") }

// Some of these winds, if they held, would glance the craft off the next cliff and slow it enough
// to land. README.md has the question that this raises.
fn may_glance_off(wind: F64) -> Bool { 4.4 < wind < 5.3 }

test "a long hop at Lava Falls is followed to its wreck on the ground" {
  for second in 0..60 {
    climb = settled(:lava, [:battery, :solar_wing], 60, ticks: second * 120)
    line = line_of(climb)
    end = line.path.last() else panic("the line is empty")
    expect climb.craft.kit.grams == 1440 and climb.craft.kit.charge == 60_000
    expect line.ending is :wrecked(_) or may_glance_off(climb.wind())
    expect (climb.mountain.nearest_ground(end) - end).length() < 1.3
  }
}

fn any_controls(edit rng: Rng) -> Controls {
  Controls { spins: rng.below(3) > 0, steering: Steering.all[rng.below(3)] }
}

// A craft with a camera, and any other parts and charge, that's at rest somewhere past a camp.
fn any_stop(mountain: Mountain, edit rng: Rng, past: Camp) -> Climb {
  var kit = Kit()
  for part in removable_parts {
    if part != :camera and rng.below(2) == 0 { _ = kit.discard(part, 0.0) }
  }

  // The charge often runs out in the winding, or early in the hop.
  charge = rng.below([1200, 12_000, 100_000, 200_000][rng.below(4)])
  while kit.charge > charge { _ = kit.spend(u16(min(kit.charge - charge, 50_000))) }

  (from, to) = (mountain.flag(past).x, mountain.flag(:summit).x - camp_reach)
  loop {
    x = from + (to - from) * rng.float()
    if mountain.slope_at(x).abs() > 0.3 { continue }
    logbook = logbook_at(Checkpoint { camp: past, kit, x, route_size: 0 })
    return Climb.resume(Logbook { ..logbook, seed: mountain.seed, ticks: rng.below(7200) })
  }
}

fn feet(craft: Craft) -> Vector { craft.position - Vector { y: 1.3 } }

test "in the air, the line ends where and how the craft does if the wind holds" (seed: Seed) {
  mountain = Mountain(seed)
  var rng = random.new(seed)
  for _ in 0..20 {
    var climb = any_stop(mountain, edit rng, :base)
    hold(edit climb, Controls { ..any_controls(edit rng), spins: true }, 90 + rng.below(200))
    if climb.craft.stance != :flying { continue }
    controls = any_controls(edit rng)
    line = forecast(climb, controls) else panic("there's no line")

    var craft = copy climb.craft
    held = Controls { spins: controls.spins and not craft.can_fly() }
    while craft.stance == :flying { _ = craft.tick(mountain, held, climb.wind()) }
    expect line.ending == craft.stance and line.path.last() == feet(craft)
  }
}
