// Small grids whose simplified outlines were worked out by hand.

import outlines { Grid, Outlines, Point, trace, trace_connecting_corners }

import ../test/support/patterns { grid_of }
import ./samples { path, picture, traced_disc }
import ./summaries { areas, changed_in }

fn changed(traced: Outlines<Char>, tolerance: F64) -> List<List<Point>> {
  changed_in(traced, traced.simplify(tolerance))
}

test "a staircase becomes one edge" {
  traced = trace(picture("0111 0011 0001 0000"))
  simplified = traced.simplify(1.0)
  expect changed(traced, 1.0) == [path([(4, 3), (1, 0)])]
  expect simplified.polygon(1).outer == path([(1, 0), (4, 0), (4, 3)])
  expect areas(simplified) == [('0', 11.5), ('1', 4.5)]
  expect simplified.paint() == picture("0111 0011 0001 0000")
}

test "a center that's on an edge is painted with the side of greater x" {
  traced = trace(picture("1110 1100 1000 0000"))
  expect changed(traced, 1.0) == [path([(0, 3), (3, 0)])]
  expect areas(traced.simplify(1.0)) == [('1', 4.5), ('0', 11.5)]
  expect traced.simplify(1.0).paint() == picture("1100 1000 0000 0000")
}

test "a tolerance of 0 drops nothing" {
  traced = trace(picture("0111 0011 0001 0000"))
  tolerance = each(0.0, -0.0)
  simplified = traced.simplify(tolerance)
  expect changed(traced, tolerance).is_empty()
  expect areas(simplified) == [('0', 10.0), ('1', 6.0)]
  for id, polygon in traced.polygons() { expect simplified.polygon(id).outer == polygon.outer }
}

test "a point may be exactly the tolerance away" {
  traced = trace(picture("00000 01110 11111"))
  expect changed(traced, 1.0) == [path([(0, 2), (5, 2)])]
  expect areas(traced.simplify(1.0)) == [('0', 10.0), ('1', 5.0)]
  expect traced.simplify(1.0).paint() == picture("00000 00000 11111")

  [peak] = changed(traced, 0.99) else panic("one chain changes")
  expect peak == path([(0, 2), (1, 1), (5, 2)]) or peak == path([(0, 2), (4, 1), (5, 2)])
  expect areas(traced.simplify(0.99)) == [('0', 7.5), ('1', 7.5)]
  expect changed(traced, 0.5).is_empty()
}

test "a region of one cell keeps some area" {
  traced = trace(picture("000 010 222"))
  [peak] = changed(traced, 100.0) else panic("one chain changes")
  expect peak == path([(1, 2), (1, 1), (2, 2)]) or peak == path([(1, 2), (2, 1), (2, 2)])
  expect areas(traced.simplify(100.0)) == [('0', 5.5), ('1', 0.5), ('2', 3.0)]
}

test "a border doesn't jump over an island" {
  traced = trace(picture("111110 111110 111210 111110 000000"))
  [island] = changed(traced, 100.0) else panic("only the island changes")
  expect island.size == 4 and island[0] == Point { x: 3, y: 2 } and island[3] == island[0]

  simplified = traced.simplify(100.0)
  expect simplified.chains.any(chain => chain.points == path([(0, 4), (5, 4), (5, 0)]))
  expect simplified.regions[2].parent == 0 and simplified.children(0) == [2]
  expect simplified.roots() == [0, 1]
  expect areas(simplified) == [('1', 19.5), ('0', 10.0), ('2', 0.5)]
}

test "with no island, the same border is straightened" {
  traced = trace(picture("111110 111110 111110 111110 000000"))
  expect changed(traced, 100.0) == [path([(0, 4), (5, 0)])]
  expect areas(traced.simplify(100.0)) == [('1', 10.0), ('0', 20.0)]
}

test "cells that connect by a corner become two triangles that meet there" {
  traced = trace_connecting_corners(picture("0000 0100 0010 0000"), label => label)
  simplified = traced.simplify(100.0)
  expect areas(simplified) == [('0', 15.0), ('1', 1.0)]

  (around, pair) = (simplified.polygon(0), simplified.polygon(1))
  expect around.outer == path([(0, 0), (4, 0), (4, 4), (0, 4)]) and around.holes.size == 1
  expect pair.outer.size == 6 and pair.outer.count(point => point == Point { x: 2, y: 2 }) == 2
}

test "a large square only loses a corner once the tolerance reaches its diagonal" {
  traced = trace(grid_of(300, 300, (x, y) => if x < 299 and y < 299 { '1' } else { '0' }))
  expect traced.simplify(211.0).polygon(0).outer == path([(0, 0), (299, 0), (299, 299), (0, 299)])

  halved = traced.simplify(212.0).polygon(0)
  expect halved.outer == path([(0, 0), (299, 0), (0, 299)])
  expect halved.label == '1' and halved.area() == 44_700.5
}

test "a long staircase keeps every point at 0.7, and only its ends at 0.71" {
  grid = grid_of(300, 300, (x, y) => if x > y { '1' } else { '0' })
  (stairs, slope) = (trace(grid).simplify(0.7), trace(grid).simplify(0.71))
  expect stairs.polygon(1).label == '1' and stairs.polygon(1).outer.size == 600
  expect stairs.polygon(1).area() == 44_850.0
  expect slope.polygon(1).outer == path([(1, 0), (300, 0), (300, 299)])
  expect slope.polygon(1).area() == 44_700.5
  expect stairs.paint() == grid and slope.paint() == grid
}

test "a disc keeps its first point, and fills the grid with its background" {
  traced = traced_disc()
  expect traced.polygon(1).outer.size == 468

  [around, disc] = traced.simplify(1.0).polygons() else panic("there are two regions")
  expect disc.outer.has(Point { x: 100, y: 10 })
  expect around.area() + disc.area() == 48_400.0
}

test "a disc's chains keep fewer points at a larger tolerance" {
  traced = traced_disc()
  expect traced.chains.sum(chain => chain.points.size) == 474

  (tolerance, most) = each((1.0, 68), (3.0, 29))
  expect traced.simplify(tolerance).chains.sum(chain => chain.points.size) <= most
}

test "a tolerance that's negative, infinite or NaN is refused, even with no cells" {
  traced = trace(picture(each("01", "")))
  expect traced.simplify(-1.0) fails :negative
  expect traced.simplify(each(F64.infinity(), F64.nan())) fails :not_finite
}

test "each refusal says what's wrong with the tolerance" {
  traced = trace(picture("01"))
  expect traced.simplify(-1.0) fails below and "{below}" == "the tolerance is negative"
  expect traced.simplify(-F64.infinity()) fails infinite
    and "{infinite}" == "the tolerance isn't a finite number"
}

test "a grid with no cells has no regions, and is painted back as itself" {
  (width, height) = each((0, 0), (0, 3), (3, 0), (0, 1 << 56), (1 << 56, 0))
  grid = Grid<Char>.new(width, height, [])
  simplified = trace(grid).simplify(1.0)
  expect simplified.regions.is_empty() and simplified.chains.is_empty()
  expect simplified.polygons().is_empty() and simplified.paint() == grid
}

test "labels can be anything that a trace takes" {
  grid = Grid<Text>.from_rows([["lake", "wood"], ["wood", "wood"]])
  expect trace(grid).simplify(0.5).paint() == grid

  missing = trace(Grid.new(2, 1, [F64.nan(), F64.nan()])).simplify(9.0)
  expect missing.regions.size == 2 and missing.paint().cells.all(label => label.is_nan())
}
