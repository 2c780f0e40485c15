import ../rules/mountain { Seed }
import ../rules/part { removable_parts }

// Whether the ground is gentle enough to land on, all the way from one x to the other.
fn is_one_ledge(mountain: Mountain, from: F64, to: F64) -> Bool {
  heights = List.filled_by(101, step => mountain.ground_at(paint.mix(from, to, F64(step) / 100.0)))
  run = (to - from).abs() / 100.0
  List
    .filled_by(100, step => heights[step + 1] - heights[step])
    .all(rise => rise.abs() <= 0.6 * run)
}

test "parts lie on the ledge where they were left, and the first few are apart and in sight" (
  seed: Seed,
  along: u16,
) {
  mountain = Mountain(seed)
  (back, front) = mountain.bounds()
  var x = paint.mix(back, front, F64(along) / 65_535.0)
  while not is_one_ledge(mountain, x, x + 0.01) { x = x.floor() + 1.0 }
  pieces = removable_parts.map(part => Piece { part, x })
  places = List.filled_by(9, index => lying_x(mountain, pieces[index], pieces[..index]))
  expect places.all(place => is_one_ledge(mountain, x, place) and (place - x).abs() < 13.0)
  for index, place in places[..6] {
    expect (place - x).abs() > 2.0 and places[..index].all(other => (other - place).abs() > 1.0)
  }
}
