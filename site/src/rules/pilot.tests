// A stand-in for a player, who has only the same three keys. At each stop it tries some random
// maneuvers on copies of the climb, and then flies the one that got furthest.
import random { Rng }
import ./camp { Camp }
import ./climb { Climb }
import ./craft { Controls, Steering }
import ./outlook
import ./part { Part }

// Each of these is a count of ticks from the start of the maneuver.
data Maneuver { power_until: Int, right_from: Int, right_until: Int, left_until: Int }

fn random_maneuver(edit rng: Rng, longest: Int) -> Maneuver {
  power_until = rng.between(15, longest)
  right_from = max(rng.between(-60, power_until), 0)
  right_until = right_from + rng.below(longest / 2)
  Maneuver { power_until, right_from, right_until, left_until: right_until + rng.below(90) }
}

fn fly(edit climb: Climb, maneuver: Maneuver) {
  var has_left = false
  for tick in 0..2400 {
    steering: Steering = if tick < maneuver.right_from or tick >= maneuver.left_until {
      if climb.craft.tilt > 0.05 {
        :left
      } else if climb.craft.tilt < -0.05 {
        :right
      } else {
        :straight
      }
    } else if tick < maneuver.right_until {
      :right
    } else {
      :left
    }

    spins = tick < maneuver.power_until or climb.craft.velocity.y < -3.5
    _ = climb.tick(Controls { spins, steering })
    if climb.craft.stance == :flying { has_left = true } else if has_left or not spins { return }
  }
}

// Returns none if no maneuver ended safely in the sun.
fn best_move(climb: Climb, edit rng: Rng) -> Climb? {
  var best: Climb? = none
  for attempt in 0..400 {
    if attempt >= 30 and (best?.craft.position.y else 0.0) > climb.craft.position.y + 4.0 { break }
    var tried = copy climb
    fly(edit tried, random_maneuver(edit rng, if attempt % 3 == 0 { 1400 } else { 450 }))
    is_safe = tried.craft.stance == :resting and tried.craft.is_in_sun(tried.mountain)
    skips_camp = tried.craft.position.x > tried.mountain.flag(climb.goal()).x + 7.0
    is_further = tried.craft.position.x > (best?.craft.position.x else 0.0)
    if is_safe and is_further and not skips_camp { best = tried }
  }

  best
}

// Climbs until it reaches `goal` or gives up. It leaves the next of `spares` whenever the craft
// is over the limit that the game advises.
pub fn climb_mountain(edit climb: Climb, spares: [Part], goal: Camp = :summit) {
  var rng = random.new(1), moves_without_gain = 0
  while Int(climb.latest.camp) < Int(goal) and moves_without_gain < 8 {
    for part in spares {
      if climb.craft.kit.grams > outlook.weight_limit(climb.goal(), climb.craft.kit.capacity()) {
        _ = climb.discard(part)
      }
    }

    for _ in 0..1200 {
      _ = climb.tick(Controls {})
      if climb.craft.kit.charge == climb.craft.kit.capacity() { break }
    }

    before = climb.craft.position.y
    if best_move(climb, edit rng) is some(next) { climb = next }
    moves_without_gain = if climb.craft.position.y > before + 3.0 {
      0
    } else {
      moves_without_gain + 1
    }
  }
}
