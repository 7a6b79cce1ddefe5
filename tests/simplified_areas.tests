// The areas of simplified polygons that were made by hand.

import outlines { SimplifiedPolygon }

import ./samples { path }

fn area(points: [(Int, Int)]) -> F64 { SimplifiedPolygon { label: 0, outer: path(points) }.area() }

test "a simplified polygon's area only has to fit in an Int once it's added up and halved" {
  n = 1 << 32
  expect area([(0, 0), (n, 0), (n, n), (n - 1, n), (n - 1, 1), (0, 1)]) == 8_589_934_591.0
  expect area([(0, 0), (n / 2, 0), (n / 2, n / 2), (0, n / 2)]) == F64(1 << 62)
  expect area([(0, 0), (n, n - 1), (n + 1, n)]) == 0.5
}
