import ./kit { without }
import ./mountain { Mountain, Seed }
import ./part { Part }
import ./pilot

const spinning = Controls { spins: true }

test "the reach is how high the craft really gets" {
  mountain = Mountain(1)
  for camp in [Camp.clouds, Camp.frost, Camp.pangboche] {
    flag = mountain.flag(camp)
    kit = without(without(Kit(), :cage, 0.0), :battery, 0.0)
    var craft = Craft.parked(kit, mountain, flag.x), highest = 0.0
    for _ in 0..1200 {
      _ = craft.tick(mountain, spinning, 0.0)
      highest = max(highest, craft.height() - flag.y)
    }

    expect reach(kit, flag.y).is_near(highest, 0.05)
  }
}

test "the first stages need no sacrifice, and each later one needs a lighter craft" {
  limits = Camp.all.map(camp => weight_limit(camp, 100_000))
  expect limits == [1800, 1800, 1800, 1800, 1730, 1470, 1330, 1250, 1160, 1100, 1060]
}

test "any craft that's lighter than a stage's limit clears its last cliff too" {
  for camp in Camp.all[1..] {
    for grams in 800..=weight_limit(camp, 100_000) by 10 {
      expect reach_of(grams, 100_000, camp.miles * 30.0 - camp.cliff) >= camp.cliff + 2.6
    }
  }
}

test "even a bare craft has to hop the last stages" {
  expect physics.can_fly(800, Mountain(1).flag(:pits).y)
  expect not physics.can_fly(800, Mountain(1).flag(:frost).y)
}

test "a craft that's within a stage's limit clears every cliff of that stage" (seed: Seed) {
  mountain = Mountain(seed)
  limits = Camp.all.map(camp => weight_limit(camp, 100_000))
  var foot = mountain.flag(:base)
  while foot.x < mountain.flag(:summit).x {
    var top = foot
    while mountain.ground_at(top.x + 1.0) - top.y > 0.62 { top = mountain.surface(top.x + 1.0) }
    limit = limits[Int(mountain.camp_ahead(foot.x))]
    expect top == foot or reach_of(limit, 100_000, foot.y) >= top.y - foot.y + 1.0
    foot = mountain.surface(top.x + 1.0)
  }
}

fn summit_grams(seed: Seed, spares: [Part]) -> Int? {
  var climb = Climb(seed)
  pilot.climb_mountain(edit climb, spares)
  if climb.is_finished() { climb.craft.kit.grams } else { none }
}

test "a pilot who keeps both legs gets to the top" {
  set_time_limit(120s)
  expect summit_grams(1, [:solar_wing, :cage, :battery, :radio, :camera, :gauge, :stabilizer])
    == 980
}

test "so does one who gives up the legs first" {
  set_time_limit(120s)
  spares = [Part.rear_leg, :front_leg, :radio, :camera, :gauge, :stabilizer, :cage, :solar_wing]
  expect summit_grams(2024, spares) == 1010
}

test "one who leaves nothing behind doesn't" {
  set_time_limit(120s)
  expect summit_grams(1, []) is none
}
