test "a seed always gives the same mountain, and the next seed gives another" {
  expect Mountain(7) == Mountain(7)
  expect Mountain(7).ground != Mountain(8).ground
}

test "every camp is level, sunny and at its own height" (seed: Seed) {
  mountain = Mountain(seed)
  for camp in Camp.all {
    for offset in [-camp_reach, 0.0, camp_reach] {
      spot = mountain.surface(mountain.flag(camp).x + offset)
      expect spot.y.is_near(camp.miles * 30.0, 1e-6)
      expect mountain.is_sunny(spot)
      expect mountain.camp_at(spot.x) == camp
    }

    expect mountain.camp_at(mountain.flag(camp).x + camp_reach + 0.1) is none
    expect mountain.camp_ahead(mountain.flag(camp).x) == (camp.next() else Camp.summit)
  }
}

test "no ground is close to the slope that tells a bench from a cliff" (seed: Seed) {
  ground = Mountain(seed).ground
  for x in 1..ground.size { expect not (0.55 < (ground[x] - ground[x - 1]).abs() < 0.7) }
}

test "a point is in shadow just when the mountain is between it and the sun" (seed: Seed, x: u8) {
  mountain = Mountain(seed)
  point = mountain.surface(F64(x) * 4.0) + Vector { y: 1.0 }
  var is_blocked = false
  for run in 1..100 {
    if mountain.ground_at(point.x + F64(run)) > point.y + 0.9 * F64(run) { is_blocked = true }
  }

  expect mountain.is_sunny(point) == not is_blocked
}

test "the nearest ground is as near as a fine search finds" (seed: Seed, x: u8, lift: u8) {
  mountain = Mountain(seed)
  point = mountain.surface(F64(x) * 3.7) + Vector { y: F64(lift) / 128.0 }
  var searched = 99.0
  for step in -2000..=2000 {
    searched = min(searched, (mountain.surface(point.x + F64(step) / 1000.0) - point).length())
  }

  expect (mountain.nearest_ground(point) - point).length().is_near(searched, 0.005)
}

test "the nearest ground is never above the highest that's near" (seed: Seed, lift: u8) {
  mountain = Mountain(seed)
  for step in 0..mountain.ground.size * 3 {
    point = mountain.surface(F64(step) / 3.0) + Vector { y: F64(lift) / 16.0 }
    expect mountain.nearest_ground(point).y <= mountain.highest_near(point.x) + 1e-9
  }
}

expect feet_at(408.0) == 71_808
expect feet_at(-3.0) == 0
