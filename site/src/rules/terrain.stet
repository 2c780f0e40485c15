// Grows a mountain's outline from a seed, as a staircase of benches and cliffs.
import math { pi }
import random { Rng }
import ./camp { Camp }
import ./mountain { camp_reach, sun_slope, units_per_mile }

// Returns the ground's height at each whole x, and the x of each camp.
pub fn build(seed: Int) -> (List<F64>, List<F64>) {
  claim result.0.size > 60 and result.1.size == Camp.all.size

  var rng = random.new(seed), ground: List<F64> = [0.0], camps = List<F64>()
  add_level(edit ground, 60)
  for camp in Camp.all {
    if camp != :base { add_stage(edit ground, edit rng, camp) }
    add_level(edit ground, pad_width)
    camps.push(F64(ground.size - 1))
    add_level(edit ground, pad_width)
  }

  add_caldera(edit ground, edit rng)
  (ground, camps)
}

const pad_width = camp_reach.to_int_clamped()
const last_bench_rise = 2.0

fn top(ground: [F64]) -> F64 { ground[ground.size - 1] }
fn between(edit rng: Rng, low: F64, high: F64) -> F64 { low + (high - low) * rng.float() }

// The ledges share out, unevenly, the height that the last cliff leaves.
fn add_stage(edit ground: List<F64>, edit rng: Rng, camp: Camp) {
  cliff_foot = camp.miles * units_per_mile - camp.cliff
  shares = List.filled_by(camp.ledges, _ => between(edit rng, 0.88, 1.12))
  rise = (cliff_foot - last_bench_rise - top(ground)) / shares.sum()
  for share in shares {
    slope = between(edit rng, 0.16, 0.3) * min(rise * share, 11.0)
    ledge = rise * share - slope
    add_bench(edit ground, edit rng, slope, ledge)
    add_cliff(edit ground, edit rng, ledge)
  }

  add_bench(edit ground, edit rng, last_bench_rise, camp.cliff)
  add_cliff(edit ground, edit rng, camp.cliff)
}

fn add_level(edit ground: List<F64>, width: Int) { ground.grow_by(width, top(ground)) }

// A bench is gentle enough to land on anywhere, and long enough to reach out of the shadow of the
// cliff that follows it.
fn add_bench(edit ground: List<F64>, edit rng: Rng, rise: F64, next_cliff: F64) {
  width = (between(edit rng, 9.0, 15.0) + 0.7 * next_cliff / sun_slope).to_int_clamped(1, 99)
  swell = between(edit rng, -0.045, 0.035) * F64(width)
  foot = top(ground)
  for step in 1..=width {
    along = F64(step) / F64(width)
    roughness = if step < width { between(edit rng, -0.07, 0.07) } else { 0.0 }
    ground.push(foot + rise * along + swell * (pi * along).sin().powi(2) + roughness)
  }
}

// A cliff goes up in uneven blocks, and each of them is too steep to land on.
fn add_cliff(edit ground: List<F64>, edit rng: Rng, rise: F64) {
  width = (rise.abs() * between(edit rng, 0.3, 0.42)).round().to_int_clamped(2, 99)
  blocks = List.filled_by(width, _ => between(edit rng, 0.5, 1.6))
  foot = top(ground)
  for step in 1..=width {
    ground.push(foot + rise * (blocks[..step].sum() / blocks.sum()))
  }
}

// The caldera is only there to be looked at.
fn add_caldera(edit ground: List<F64>, edit rng: Rng) {
  add_level(edit ground, 2)
  for drop in [9.0, 14.0, 11.0] {
    add_cliff(edit ground, edit rng, -drop)
    add_bench(edit ground, edit rng, -2.0, 0.0)
  }

  add_level(edit ground, 40)
}
