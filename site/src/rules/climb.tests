import json

const spinning = Controls { spins: true }

fn run(edit climb: Climb, seconds: Int, controls: Controls = Controls {}) {
  for _ in 0..seconds * 120 { _ = climb.tick(controls) }
}

// Puts the craft in the air with its feet here, as if it had flown there.
pub fn fly_to(edit climb: Climb, feet: Vector) {
  climb.craft.position = feet + Vector { y: 1.3 }
  climb.craft.stance = :flying
}

// Sets the craft down gently, as if it had flown there.
pub fn land_at(edit climb: Climb, x: F64) {
  climb.craft.position = climb.mountain.surface(x) + Vector { y: 1.5 }
  climb.craft.stance = :flying
  while climb.craft.stance == :flying { _ = climb.tick(Controls {}) }
}

fn land_at_camp(edit climb: Climb, camp: Camp) { land_at(edit climb, climb.mountain.flag(camp).x) }

test "a part can be left at any stop, but not in the air" {
  var climb = Climb(1)
  run(edit climb, 1, spinning)
  expect not climb.discard(:radio)
  land_at(edit climb, 85.0)
  expect climb.mountain.camp_at(85.0) is none
  expect climb.discard(:radio)
}

test "a checkpoint gives back the parts and the charge that it saved" {
  var climb = Climb(1)
  expect climb.discard(:camera) and climb.craft.kit.spend(12_345)
  land_at_camp(edit climb, :foothills)
  land_at(edit climb, climb.latest.x + 12.0)
  expect climb.discard(:battery)
  run(edit climb, 1, spinning)
  climb.restore()
  expect climb.craft.kit.pieces.map(piece => piece.part) == [:camera]
  expect climb.craft.kit.charge == 87_655 and climb.craft.kit.grams == 1730
  expect climb.route.all(point => point.x < climb.latest.x + 1.0)
}

test "a part that's left at a camp comes back until takeoff, and then stays gone" {
  var climb = Climb(1)
  expect climb.discard(:cage)
  climb.restore()
  expect climb.discard(:cage)
  run(edit climb, 1, spinning)
  climb.restore()
  expect not climb.craft.kit.has(:cage)
}

test "going back to a lower camp forgets the higher ones, but landing at it doesn't" {
  var climb = Climb(1)
  for camp in [Camp.foothills, Camp.brink, Camp.foothills] { land_at_camp(edit climb, camp) }
  expect climb.checkpoints().map(saved => saved.camp) == [:base, :foothills, :brink]
  climb.go_back_to(1)
  expect climb.checkpoints().map(saved => saved.camp) == [:base, :foothills]
}

test "a camp keeps the clock of its first landing, until the climb goes back below it" {
  var climb = Climb(1)
  run(edit climb, 5)
  land_at_camp(edit climb, :foothills)
  first = climb.ticks
  run(edit climb, 1, spinning)
  land_at_camp(edit climb, :foothills)
  land_at_camp(edit climb, :scarp)
  expect climb.checkpoints().map(saved => saved.arrival_ticks) == [none, first, climb.ticks]
  climb.go_back_to(1)
  climb = Climb.resume(json.decode<Logbook>(json.encode(climb.logbook())))
  expect climb.latest.arrival_ticks == first
  climb.go_back_to(0)
  land_at_camp(edit climb, :foothills)
  expect climb.latest.arrival_ticks == climb.ticks and climb.ticks > first
}

test "a save from before camps had clocks opens, and landing there again doesn't make one up" {
  kit = `{"pieces":[],"grams":1800,"charge":100000}`
  latest = "\{\"camp\":\"scarp\",\"kit\":{kit},\"x\":{Mountain(1).flag(:scarp).x},\"route_size\":0}"
  text = `{"seed":1,"earlier":[],"route":[],"ticks":6000,"crashes":0,"latest":` + latest + "}"
  var climb = Climb.resume(json.decode<Logbook>(text))
  land_at_camp(edit climb, :scarp)
  land_at_camp(edit climb, :brink)
  expect climb.checkpoints().map(saved => saved.arrival_ticks) == [none, climb.ticks]
}

// Lets the craft fall from just above a camp's height. It may come to rest on the pad, on the slope
// beyond it, or at the foot of the cliff before it. Returns the ground that it then touches.
fn drop_near(edit climb: Climb, camp: Camp, offset: F64) -> Vector? {
  climb.craft.position = climb.mountain.flag(camp) + Vector { x: offset, y: 2.0 }
  climb.craft.stance = :flying
  while climb.craft.stance == :flying { _ = climb.tick(Controls {}) }
  if climb.craft.stance == :resting {
    climb.mountain.nearest_ground(climb.craft.position)
  } else {
    none
  }
}

test "a craft that stands on any of a pad is at that camp, and one that's well off it isn't" (
  seed: Seed,
  camp: Camp,
) {
  start = Climb(seed)
  flag = start.mountain.flag(camp)
  for step in -90..=90 {
    var climb = copy start
    touched = drop_near(edit climb, camp, F64(step) / 10.0) else continue
    if (touched.x - flag.x).abs() > 7.5 { expect climb.latest == start.latest }
    if (touched.x - flag.x).abs() > 7.0 { continue }
    expect climb.latest.camp == camp and climb.goal() == (camp.next() else Camp.summit)

    // A part that's left there lies on the pad, and the checkpoint gives the craft back on it.
    if climb.discard(:radio) {
      expect climb.mountain.ground_at(climb.craft.kit.pieces[0].x).is_near(flag.y, 1e-6)
    }

    climb.restore()
    expect climb.craft.height().is_near(flag.y, 1e-6)
  }
}

test "a craft on the far corner of a pad, where the ground dips away, is at that camp" {
  var climb = Climb(91)
  edge = climb.mountain.flag(:frost).x + 7.0
  expect drop_near(edit climb, :frost, 7.0)?.x == edge and climb.craft.position.x > edge
  expect climb.latest.camp == :frost
}

test "landing on the summit ends the climb" {
  var climb = Climb(1)
  land_at_camp(edit climb, :summit)
  finished = copy climb
  run(edit climb, 2, spinning)
  expect climb.is_finished() and not climb.discard(:radio) and climb == finished
}

test "there are gusts on the way to Karzok Crater, and none from there up" (
  seed: Seed,
  ticks: u16,
) {
  var climb = Climb(seed)
  climb.ticks = ticks
  karzok = climb.mountain.flag(:karzok).x
  for step in -7..300 {
    climb.craft.position.x = karzok + F64(step)
    expect climb.wind() == 0.0
  }

  climb.craft.position.x = karzok - 8.0
  expect climb.wind() != 0.0
}

test "the route tells a hop from a flight" {
  var climb = Climb(1)
  run(edit climb, 1, spinning)
  expect climb.route.size > 1 and climb.route.all(point => not point.is_hop)
  land_at_camp(edit climb, :frost)
  flown = climb.route.size
  run(edit climb, 2, spinning)
  expect climb.route.size > flown and climb.route[flown..].all(point => point.is_hop)
}

test "a crash is counted once, and the clock stops until the craft is restored" {
  var climb = Climb(1)
  expect climb.discard(:gauge)
  run(edit climb, 3, spinning)
  run(edit climb, 60)
  climb.restore()
  expect climb.crashes == 1 and 5 <= climb.seconds() <= 9
}

test "resting adds nothing to the route" {
  var climb = Climb(1)
  run(edit climb, 60)
  expect climb.route == [Waypoint { x: climb.latest.x, y: 1.3 }]
}

type Step = hold(Controls, tenths: u8) | next_camp | go_back(u8) | reload

fn is_beside(point: Waypoint, position: Vector, distance: F64) -> Bool {
  (Vector { x: point.x, y: point.y } - position).length() <= distance
}

// `saved` has a copy of the whole route for each checkpoint.
test "the route follows the craft, and going back to a camp gives the route that led there" (
  seed: Seed,
  steps: List<Step>,
) {
  var climb = Climb(seed), saved: List<List<Waypoint>> = [[]]
  for step in steps {
    match step {
      :hold(controls, tenths) => for _ in 0..Int(tenths) * 3 {
        if climb.is_finished() or climb.craft.stance is :wrecked(_) { break }
        (size, before) = (climb.route.size, copy climb.latest)
        _ = climb.tick(controls)

        // A point is rounded to a tenth each way.
        end = climb.route.last() else panic("there's no route")
        expect is_beside(
          end,
          climb.craft.position,
          if climb.route.size > size { 0.071 } else { 1.5 },
        )
        if climb.latest.camp != before.camp { saved.push([]) }
        if climb.latest != before { saved[saved.size - 1] = climb.route }
      }
      :next_camp => if climb.is_at_stop() and climb.latest.camp.next() is some(camp) {
        land_at_camp(edit climb, camp)
        saved.push(climb.route)
      }
      :go_back(choice) => {
        index = Int(choice) % saved.size
        climb.go_back_to(index)
        saved.truncate(index + 1)
        expect climb.route == saved[index]

        // A craft that was perched on a corner of the pad comes back with its middle over it.
        is_on_corner = (climb.latest.x - climb.mountain.flag(climb.latest.camp).x).abs() == 7.0
        if climb.route.last() is some(end) {
          expect is_beside(end, climb.craft.position, if is_on_corner { 0.8 } else { 0.1 })
        }
      }
      :reload => {
        climb = Climb.resume(json.decode<Logbook>(json.encode(climb.logbook())))
        expect climb.route == saved.last()
      }
    }
  }
}

type Move = hold(Controls, tenths: u8) | leave(Part) | drop_in(Camp) | restore | reload

test "whatever a player does, the craft stays above ground and a checkpoint keeps its kit" (
  seed: Seed,
  moves: List<Move>,
) {
  var climb = Climb(seed), saved = Kit()
  for move in moves {
    match move {
      :hold(controls, tenths) => for _ in 0..Int(tenths) * 12 {
        before = copy climb.latest
        _ = climb.tick(controls)
        if climb.latest != before { saved = climb.craft.kit }
        expect climb.craft.position.y > climb.mountain.ground_at(climb.craft.position.x) + 0.5
      }
      :leave(part) => _ = climb.discard(part)
      :drop_in(camp) => if Int(camp) > Int(climb.latest.camp) and climb.is_at_stop() {
        land_at_camp(edit climb, camp)
        saved = climb.craft.kit
      }
      :restore => {
        climb.restore()
        expect climb.craft.kit == saved
      }
      :reload => {
        climb = Climb.resume(json.decode<Logbook>(json.encode(climb.logbook())))
        expect climb.craft.kit == saved
      }
    }
  }

  // Left alone, the craft never gets stuck sliding or bouncing.
  run(edit climb, 40)
  expect climb.craft.stance != :flying
}

type Damage =
  | moved(earlier: Bool, x: F64)
  | nudged(earlier: Bool, by: i16)
  | clock(u8)
  | crashes(u8)

fn damage(edit logbook: Logbook, change: Damage) {
  match change {
    :moved(true, x) => logbook.earlier[0].x = x
    :moved(false, x) => logbook.latest.x = x
    :nudged(true, distance) => logbook.earlier[0].x += F64(distance) / 16.0
    :nudged(false, distance) => logbook.latest.x += F64(distance) / 16.0
    :clock(short) => logbook.ticks = (1 << 56) - Int(short)
    :crashes(short) => logbook.crashes = (1 << 56) - Int(short)
  }
}

test "however a save is damaged, it's either refused or can be flown from each of its camps" (
  seed: Seed,
  change: Damage,
) {
  var climb = Climb(seed)
  expect climb.discard(:gauge)
  land_at_camp(edit climb, :scarp)
  var logbook = climb.logbook()
  damage(edit logbook, change)
  if not logbook.is_sound() { return }
  climb = Climb.resume(logbook)
  for index in reverse 0..2 {
    climb.go_back_to(index)
    run(edit climb, 3, spinning)
    run(edit climb, 40)

    // A hop from the summit's pad ends the climb as it leaves the ground.
    expect climb.craft.stance != :flying or climb.is_finished()
  }
}

test "a save from anywhere on any pad is accepted" (seed: Seed, camp: Camp) {
  start = Climb(seed)
  for step in -16..=16 {
    var climb = copy start
    _ = drop_near(edit climb, camp, F64(step) / 2.0)
    expect json.decode<Logbook>(json.encode(climb.logbook())).is_sound()
  }
}
