// A position or a velocity on the mountain, with x pointing uphill and y pointing up.
pub data Vector { x: F64 = 0.0, y: F64 = 0.0 }
pub Vector is vector

pub fn Vector.length(self) -> F64 { (@x * @x + @y * @y).sqrt() }
pub fn Vector.dot(self, other: Vector) -> F64 { @x * other.x + @y * other.y }

// A vector of length one, which leans this many radians to the right of straight up.
pub fn upward(tilt: F64) -> Vector { Vector { x: tilt.sin(), y: tilt.cos() } }

// This is true of any real angle, but the prover knows nothing about cosines.
pub spec fn is_angle(tilt: F64) -> Bool { -1.0 <= tilt.cos() <= 1.0 }
