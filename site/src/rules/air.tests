test "the air follows Mars's own, to within one part in a hundred" (height: Feet) {
  real = (-F64(height) / 5280.0 / 6.9).exp()
  expect (F64(air_at(height)) / F64(thickest_air) / real).is_near(1.0, 0.01)
}

expect lift_grams(0) == 3600
expect lift_grams(5 * 5280) == 1742

type Mass = Int where 800 <= it <= 1800

test "the ceiling is the last foot at which the rotors hold the craft up" (grams: Mass) {
  expect lift_grams(ceiling(grams)) >= grams
  expect lift_grams(ceiling(grams) + 1) < grams
}
