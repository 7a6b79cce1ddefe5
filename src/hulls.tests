type Coordinate = Int where 0 <= it <= 6

test "a hull leaves out the points that are inside it or along its sides" {
  block = List.filled_by(20, at => Point { x: at * 7 % 5, y: at * 7 % 20 / 5 })
  expect Set.of(corners_of(block).map(point => (point.x, point.y)))
    == Set.of([(0, 0), (4, 0), (0, 3), (4, 3)])
}

test "the corners reach as far as the points, whichever way" (
  pairs: List<(Coordinate, Coordinate)>,
) {
  points = pairs.map(((x, y)) => Point { x, y })
  corners = corners_of(points)
  for dx in -6..=6 {
    for dy in -6..=6 {
      expect corners.map(point => dx * point.x + dy * point.y).max()
        == points.map(point => dx * point.x + dy * point.y).max()
    }
  }
}
