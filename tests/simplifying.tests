// Small grids whose simplified outlines were worked out by hand.

import outlines { Grid, Outlines, Point, Simplified, trace, trace_connecting_corners }

import ./samples { path, picture }

// Returns the points of each chain that lost some.
fn changed(traced: Outlines<Char>, tolerance: F64) -> List<List<Point>> {
  var lists = List<List<Point>>()
  for id, chain in traced.simplify(tolerance).chains {
    if chain.points != traced.chains[id].points { lists.push(chain.points) }
  }

  lists
}

test "a staircase becomes one edge" {
  traced = trace(picture("0111 0011 0001 0000"))
  expect changed(traced, 1.0) == [path([(4, 3), (1, 0)])]
  expect changed(trace(picture("1110 1100 1000 0000")), 1.0) == [path([(0, 3), (3, 0)])]
}

test "a tolerance of 0 drops nothing" {
  traced = trace(picture("0111 0011 0001 0000"))
  expect changed(traced, each(0.0, -0.0)).is_empty()
}

test "a point may be exactly the tolerance away" {
  traced = trace(picture("00000 01110 11111"))
  expect changed(traced, 1.0) == [path([(0, 2), (5, 2)])]

  [peak] = changed(traced, 0.99) else panic("one chain changes")
  expect peak == path([(0, 2), (1, 1), (5, 2)]) or peak == path([(0, 2), (4, 1), (5, 2)])
  expect changed(traced, 0.5).is_empty()
}

test "a region of one cell keeps some area" {
  traced = trace(picture("000 010 222"))
  [peak] = changed(traced, 100.0) else panic("one chain changes")
  expect peak == path([(1, 2), (1, 1), (2, 2)]) or peak == path([(1, 2), (2, 1), (2, 2)])
}

test "a border doesn't jump over an island" {
  traced = trace(picture("111110 111110 111210 111110 000000"))
  [island] = changed(traced, 100.0) else panic("only the island changes")
  expect island.size == 4 and island[0] == Point { x: 3, y: 2 } and island[3] == island[0]

  simplified = traced.simplify(100.0)
  expect simplified.chains.any(chain => chain.points == path([(0, 4), (5, 4), (5, 0)]))
  expect simplified.regions[2].parent == 0 and simplified.children(0) == [2]
  expect simplified.roots() == [0, 1]
}

test "with no island, the same border is straightened" {
  traced = trace(picture("111110 111110 111110 111110 000000"))
  expect changed(traced, 100.0) == [path([(0, 4), (5, 0)])]
}

test "a tolerance that's negative, infinite or NaN is refused, even with no cells" {
  traced = trace(picture(each("01", "")))
  expect traced.simplify(-1.0) fails :negative
  expect traced.simplify(each(F64.infinity(), F64.nan())) fails :not_finite
}
