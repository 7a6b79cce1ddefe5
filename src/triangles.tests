fn triangle(a: (Int, Int), b: (Int, Int), c: (Int, Int)) -> Triangle {
  Triangle {
    corners: [Point { x: a.0, y: a.1 }, Point { x: b.0, y: b.1 }, Point { x: c.0, y: c.1 }],
  }
}

test "a row's columns include the points on the triangle's sides" {
  wedge = triangle((6, 4), (2, 0), (0, 3))
  expect wedge.corner_rows() == CornerRows { top: 0, middle: 3, bottom: 4 }
  expect wedge.columns_in(0) == Columns { first: 2, last: 2 }
  expect wedge.columns_in(2) == Columns { first: 1, last: 4 }
}

test "a thin triangle may pass between two points of a row" {
  expect triangle((0, 0), (1, 3), (1, 4)).columns_in(1) == Columns { first: 1, last: 0 }
}
