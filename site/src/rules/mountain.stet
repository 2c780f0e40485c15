// The shape of the volcano, and where the sun reaches it.
//
// Lengths are in world units. The craft is about four across, and is far larger than life.
import ./air { Feet, feet_per_mile }
import ./camp { Camp }
import ./terrain
import ./vector { Vector }

pub const units_per_mile = 30.0

// A landing counts as being at a camp within this distance of its flag.
pub const camp_reach = 7.0

// The sun is uphill, and its rays drop this far for each unit that they travel.
pub const sun_slope = 0.9

// Every bench is well under this slope, and every cliff is well over it.
const cliff_slope = 0.62

pub type Seed = Int where 1 <= it <= 99_999, "Choose a number from 1 to 99999."

// `ground` and `shade` have a height for each whole x. All that's below `shade` is in shadow.
pub type Mountain { pub readonly seed: Seed, ground: List<F64>, shade: List<F64>, camps: List<F64> }
  claim @ground.size > 60 and @shade.size == @ground.size and @camps.size == Camp.all.size

pub fn Mountain.new(seed: Seed) -> Mountain {
  (ground, camps) = terrain.build(seed)
  var shade = copy ground
  for x in reverse 0..shade.size - 1 { shade[x] = max(ground[x], shade[x + 1] - sun_slope) }
  Mountain { seed, ground, shade, camps }
}

// The height above base camp of a point whose y is this.
pub fn feet_at(y: F64) -> Feet {
  // It's the nearest foot, at 176 feet to a unit.
  claim if 0.0 <= y <= 480.0 { (F64(result) - 176.0 * y).abs() <= 0.5001 }

  (y / units_per_mile * F64(feet_per_mile)).round().to_int_clamped(0, 16 * feet_per_mile)
}

// Reads between a list's heights. Past either end, the land goes on level.
fn height_in(heights: [F64], x: F64) -> F64 {
  left = x.floor().to_int_clamped(0, heights.size - 2)
  heights[left] + (heights[left + 1] - heights[left]) * (x - F64(left)).clamp(0.0, 1.0)
}

pub fn Mountain.ground_at(self, x: F64) -> F64 { height_in(@ground, x) }
pub fn Mountain.shade_at(self, x: F64) -> F64 { height_in(@shade, x) }
pub fn Mountain.surface(self, x: F64) -> Vector { Vector { x, y: @ground_at(x) } }
pub fn Mountain.slope_at(self, x: F64) -> F64 { (@ground_at(x + 1.0) - @ground_at(x - 1.0)) / 2.0 }

// The ground runs straight from each whole x to the next. This is the slope of the run that x is
// in.
pub fn Mountain.run_slope(self, x: F64) -> F64 {
  @ground_at(x.floor() + 1.0) - @ground_at(x.floor())
}

fn Mountain.is_cliff_at(self, x: F64) -> Bool { @run_slope(x).abs() > cliff_slope }

// Where the level ground around x ends on each side, looking no further than `distance`.
pub fn Mountain.ledge_around(self, x: F64, distance: Size) -> (F64, F64) {
  var left = x.floor(), right = x.floor()
  for _ in 0..distance {
    if not @is_cliff_at(left - 1.0) { left -= 1.0 }
    if not @is_cliff_at(right) { right += 1.0 }
  }

  (left, right)
}

pub fn Mountain.is_sunny(self, point: Vector) -> Bool { point.y >= @shade_at(point.x) }

pub fn Mountain.flag(self, camp: Camp) -> Vector { @surface(@camps[Int(camp)]) }

pub fn Mountain.camp_at(self, x: F64) -> Camp? {
  claim if result is some(camp) { (@camps[Int(camp)] - x).abs() <= 7.0 }
  claim if result is none {
    every camp: Camp { not ((@camps[Int(camp)] - x).abs() <= 7.0) }
  }

  Camp.all.first_where(camp => (@flag(camp).x - x).abs() <= camp_reach)
}

// The camp that a climber at x is heading for.
pub fn Mountain.camp_ahead(self, x: F64) -> Camp {
  // It's the first whose pad begins to the right of x, or else the summit.
  claim result == :summit or @camps[Int(result)] - 7.0 > x
  claim every camp: Camp {
    Int(camp) >= Int(result) or not (@camps[Int(camp)] - 7.0 > x)
  }

  Camp.all.first_where(camp => @flag(camp).x - camp_reach > x) else Camp.summit
}

// The craft is kept between the plain behind base camp and the edge of the caldera.
pub fn Mountain.bounds(self) -> (F64, F64) {
  (@flag(:base).x - 30.0, @flag(:summit).x + camp_reach)
}

// The closest point of the ground, among those that are within two units to either side.
pub fn Mountain.nearest_ground(self, point: Vector) -> Vector {
  var nearest = @surface(point.x)
  for step in -2..=2 {
    x = point.x.floor() + F64(step)
    candidate = nearest_between(@surface(x), @surface(x + 1.0), point)
    if (candidate - point).length() < (nearest - point).length() { nearest = candidate }
  }

  nearest
}

// The highest that `nearest_ground` could be for a point at x, which is much quicker to find.
pub fn Mountain.highest_near(self, x: F64) -> F64 {
  column = x.floor().to_int_clamped(2, @ground.size - 4)
  var highest = @ground[column]
  for step in -2..=3 { highest = max(highest, @ground[column + step]) }
  highest
}

fn nearest_between(from: Vector, to: Vector, point: Vector) -> Vector {
  along = to - from
  from + along * ((point - from).dot(along) / along.dot(along)).clamp(0.0, 1.0)
}
