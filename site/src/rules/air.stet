// The air on the mountain, and what the rotors can lift in it.

pub const feet_per_mile = 5280

// Heights are measured from base camp. Nothing can hop as high as the top of this range.
pub type Feet = Int where 0 <= it <= 16 * feet_per_mile

// How thick the air is at each whole mile, in thousandths of the air at base camp. Mars's air thins
// by a factor of e about every 6.9 miles.
const air_by_mile = [
  1000, 865, 748, 647, 560, 484, 419, 363, 314, 271, 235, 203, 176, 152, 131, 114, 98, 85,
]

// What `air_at` gives at base camp.
pub const thickest_air = 1000 * feet_per_mile

// The mass that the rotors can hold up at base camp, at full spin.
const base_lift_grams = 3600

pub fn air_at(height: Feet) -> Int {
  claim 0 < result <= thickest_air

  mile = height / feet_per_mile
  thinning = air_by_mile[mile] - air_by_mile[mile + 1]
  air_by_mile[mile] * feet_per_mile - thinning * (height % feet_per_mile)
}

// The mass that the rotors can hold up at this height, at full spin.
pub fn lift_grams(height: Feet) -> Int {
  claim 0 < result <= base_lift_grams

  base_lift_grams * air_at(height) / thickest_air
}

pub proof fn lift_falls_with_height(lower: Feet, higher: Feet) {
  require lower < higher

  claim air_at(higher) < air_at(lower)
  claim lift_grams(higher) <= lift_grams(lower)
  claim if higher - lower >= feet_per_mile { lift_grams(higher) < lift_grams(lower) }
}

// The greatest height at which the rotors can hold up this mass.
pub fn ceiling(grams: Int) -> Feet {
  var low: Feet = 0, high: Feet = 16 * feet_per_mile
  while low < high {
    middle = (low + high + 1) / 2
    if lift_grams(middle) >= grams { low = middle } else { high = middle - 1 }
  }

  low
}
