test "a search stays in its row" {
  var set = PointSet(4)
  (west, east) = (Point { x: 1, y: 1 }, Point { x: 3, y: 1 })
  for point in [Point { x: 4, y: 0 }, west, east, Point { x: 0, y: 2 }] { set.add(point) }

  expect set.first_in_row(1, 0, 1) == west and set.first_in_row(1, 2, 2) is none
  expect set.first_from(3, 1) == east and set.first_from(4, 1) is none
  expect set.last_before(3, 1) == west and set.last_before(1, 1) is none
}

test "rows are blank once their points are removed" {
  var set = PointSet(4)
  set.add(Point { x: 4, y: 2 })
  expect set.is_blank(0, 2) and not set.is_blank(0, 3) and set.is_blank(3, 9)
  set.remove(Point { x: 4, y: 2 })
  expect set.is_blank(0, 9)
}
