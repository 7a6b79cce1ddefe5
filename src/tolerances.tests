fn allows(cells: F64, path: [(Int, Int)]) -> Bool {
  Tolerance(cells).allows_shortcut(path.map(((x, y)) => Point { x, y }))
}

test "a tolerance has to be finite, and can't be negative" {
  expect Tolerance(each(-1.0, -5e-324)) fails :negative
  expect Tolerance(each(F64.infinity(), -F64.infinity(), F64.nan())) fails :not_finite
}

test "a point may be exactly the tolerance away, and no farther" {
  bump = [(0, 2), (1, 2), (1, 1), (4, 1), (4, 2), (5, 2)]
  expect allows(1.0, bump) and not allows(F64(1).nextafter(0.0), bump)
}

test "distance is measured to the edge, and not to its line extended" {
  hook = each([(0, 0), (-3, 4), (9, 0)], [(0, 0), (12, 4), (9, 0)])
  expect allows(5.0, hook) and not allows(4.99, hook)
}

test "a tolerance is the float's exact value" {
  // The middle point is 3/5 from the edge, and the float 0.6 is a little less.
  slope = [(0, 0), (1, 0), (4, 3)]
  expect not allows(0.6, slope) and allows(F64(0.6).nextafter(1.0), slope)
}

test "the smallest tolerances only allow a straight path, and the largest allows any" {
  tiny = each(0.0, -0.0, 5e-324)
  expect allows(tiny, [(0, 0), (1, 1), (3, 3)])
  expect not allows(tiny, [(0, 0), (1, 0), (1 << 55, 1)])
  expect allows(F64.max_value(), [(0, 0), (1 << 55, 0), (0, 1)])
}

test "a whole tolerance of any size allows just that distance" {
  cells = each(1, 3, 1000, (1 << 52) + 1, 1 << 53, 3 << 53)
  expect allows(F64(cells), [(0, 0), (1, cells), (2, 0)])
  expect not allows(F64(cells), [(0, 0), (1, cells + 1), (2, 0)])
}

test "the smaller of two tolerances is that of the smaller float" {
  sizes = [0.0, 5e-324, 0.5, F64(1).nextafter(0.0), 1.0, 1.5, 2.0, 1e16, F64.max_value()]
  (a, b) = (each(sizes), each(sizes))
  expect Tolerance(a).min(Tolerance(b)) == Tolerance(min(a, b))
}
