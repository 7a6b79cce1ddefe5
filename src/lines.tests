import random

test "a point can be spared exactly if all the points between its neighbors are near" (seed: u64) {
  var rng = random.new(seed)
  (dx, dy) = (rng.below(5) - 2, rng.below(5) - 2)
  points = List.filled_by(4 * long_span, at => Point {
    x: at * dx / 4 + rng.below(3) + 9 * Int(rng.below(200) == 0),
    y: at * dy / 4 + rng.below(3) - 9 * Int(rng.below(200) == 0),
  })

  tolerance = Tolerance(F64(4 + rng.below(8)))
  var line = Line(points, tolerance), order = List.filled_by(points.size - 2, at => at + 1)
  rng.shuffle(edit order)
  for at in order + order {
    Neighbors { before, after } = line.neighbors(at) else continue
    expect line.can_spare(at) == tolerance.allows_shortcut(points[before..after + 1])
    if line.can_spare(at) { line.drop(at) }
  }
}
