// Small grids whose answers were worked out by hand.

import outlines {
  Border, Chain, Contour, Grid, Outlines, Point, Polygon, Side, trace, trace_connecting_corners,
}

import ./samples { path, picture }

fn areas(traced: Outlines<Char>) -> List<(Char, Int)> {
  traced.regions.map(region => (region.label, Int(region.area)))
}

test "regions are numbered in the reading order of their first cells" {
  traced = trace(picture("a.a.b aaa.b"))
  expect areas(traced) == [('a', 5), ('.', 1), ('.', 2), ('b', 2)]
  expect traced.regions[2].start == Point { x: 3, y: 0 }
  expect traced.region_at(2, 0) == 0 and traced.region_at(5, 0) is none
}

test "in a checkerboard, only the label that ranks higher connects" {
  board = picture("ab ba")
  expect areas(trace_connecting_corners(board, label => label == 'a'))
    == [('a', 2), ('b', 1), ('b', 1)]
  expect areas(trace_connecting_corners(board, label => label)) == [('a', 1), ('b', 2), ('a', 1)]
  expect trace_connecting_corners(board, _ => 0).regions.size == 4
  expect trace(board).regions.size == 4
}

test "a rank that's NaN ties with every other" {
  unranked = each('a', 'b')
  board = picture("ab ba")
  traced = trace_connecting_corners(board, label => if label == unranked { 0.0 / 0.0 } else { 1.0 })
  expect traced.regions.size == 4
}

data Parcel { owner: Text, is_wooded: Bool }

test "a label can be anything that == compares" {
  (wood, field) =
    (Parcel { owner: "Ann", is_wooded: true }, Parcel { owner: "Ann", is_wooded: false })
  traced = trace(Grid.new(3, 1, [wood, wood, field]))
  expect traced.regions.map(region => region.label) == [wood, field]
}

test "a NaN equals nothing, so each is a region of its own" {
  traced = trace(Grid.new(4, 1, [0.5, 0.5, 0.0 / 0.0, 0.0 / 0.0]))
  expect traced.regions.map(region => region.area) == [2, 1, 1]
}

test "missing data is one region if it's labeled none" {
  cells: List<F64?> = [0.5, none, none, none]
  grid = Grid.new(2, 2, cells)
  traced = trace(grid)
  expect traced.regions.map(region => region.area) == [1, 3]
  expect outlines.paint(traced.polygons(), 2, 2) == grid
}

test "a grid that has NaNs is painted back bit for bit" {
  nan = 0.0 / 0.0
  grid = Grid.new(3, 3, [0.5, 0.5, 0.5, 0.5, nan, 0.5, nan, 0.5, nan])
  traced = each(trace(grid), trace_connecting_corners(grid, label => label))
  expect traced.regions.count(region => region.label.is_nan()) == 3
  expect bits(outlines.paint(traced.polygons(), 3, 3).cells) == bits(grid.cells)
}

test "0.0 and -0.0 are one label, which is painted back as its region's first cell had it" {
  traced = trace(Grid.new(5, 1, [0.0, -0.0, 1.0, -0.0, 0.0]))
  expect traced.regions.size == 3
  expect bits(outlines.paint(traced.polygons(), 5, 1).cells) == bits([0.0, 0.0, 1.0, -0.0, -0.0])
}

fn bits(numbers: [F64]) -> List<u64> { numbers.map(number => number.bits()) }

test "an empty grid has no regions, however long it is" {
  (width, height) = each((0, 1 << 50), (1 << 50, 0))
  empty = Grid.new(width, height, List<Int>())
  expect trace(empty).regions.is_empty()
  expect trace_connecting_corners(empty, label => label).regions.is_empty()
}

test "two halves share one chain, and each has one along the edge" {
  expect trace(picture("ab ab")).chains == [
    Chain { points: path([(1, 0), (2, 0), (2, 2), (1, 2)]), length: 4, left: none, right: 1 },
    Chain { points: path([(1, 2), (1, 0)]), length: 2, left: 0, right: 1 },
    Chain { points: path([(1, 2), (0, 2), (0, 0), (1, 0)]), length: 4, left: none, right: 0 },
  ]
}

test "an island's border is one loop" {
  chains = trace(picture("... .a. ...")).chains
  shore = path([(1, 1), (2, 1), (2, 2), (1, 2), (1, 1)])
  expect chains.size == 2 and chains[1] == Chain { points: shore, length: 4, left: 0, right: 1 }
}

test "an island and the hole that it's in use the two sides of one chain" {
  [sea, island] = trace(picture("... .a. ...")).regions else panic("there are two regions")
  expect island.outer == [Side { chain: 1, is_reversed: false }] and island.holes.is_empty()
  expect sea.holes.map(hole => hole.ring) == [[Side { chain: 1, is_reversed: true }]]
}

test "a touch at a corner closes a hole, unless another region connects through it" {
  hook = picture(each("aaa a.a aa.", "aaa a.a .aa", "aa. a.a aaa", ".aa a.a aaa"))
  expect hole_count(trace(hook)) == 1
  expect hole_count(trace_connecting_corners(hook, label => label == 'a')) == 1
  expect hole_count(trace_connecting_corners(hook, _ => 0)) == 1
  expect hole_count(trace_connecting_corners(hook, label => label == '.')) == 0
}

fn hole_count(traced: Outlines<Char>) -> Int { traced.regions.sum(region => region.holes.size) }

test "a polygon runs clockwise, and its hole counterclockwise" {
  polygon = trace(picture("aaa a.a aaa")).polygon(0)
  expect polygon.outer == path([(0, 0), (3, 0), (3, 3), (0, 3)])
  expect polygon.holes == [path([(1, 1), (1, 2), (2, 2), (2, 1)])]
  expect polygon.label == 'a' and polygon.area() == 8
}

test "a polygon keeps a junction on a straight edge" {
  expect trace(picture("aa bc")).polygon(0).outer == path([(0, 0), (2, 0), (2, 1), (1, 1), (0, 1)])
}

test "cells that connect by a corner have one contour, which passes that corner twice" {
  polygon = trace_connecting_corners(picture("a. .a"), label => label == 'a').polygon(0)
  expect polygon.outer == path([(0, 0), (1, 0), (1, 1), (2, 1), (2, 2), (1, 2), (1, 1), (0, 1)])
}

test "a contour can't have a slanted edge, even the one that closes it" {
  expect Contour.of(path([(0, 0), (1, 1), (0, 1)])) is none
  expect Contour.of(path([(0, 0), (1, 0), (1, 1)])) is none
}

test "an area doesn't depend on the way round, or on how far off the polygon is" {
  far = 1 << 62
  square = path([(far, far), (far + 3, far), (far + 3, far + 3), (far, far + 3)])
  expect Polygon { label: 0, outer: each(square, square.reversed()) }.area() == 9
}

test "an area only has to fit in an Int once it's added up" {
  long = 1 << 40
  elbow = path([(0, 0), (long, 0), (long, long), (long - 1, long), (long - 1, 1), (0, 1)])
  expect Polygon { label: 0, outer: elbow }.area() == 2 * long - 1

  outer = path([(0, 0), (long, 0), (long, long), (0, long)])
  hole = path([(1, 1), (1, long - 1), (long - 1, long - 1), (long - 1, 1)])
  expect Polygon { label: 0, outer, holes: [hole] }.area() == 4 * long - 4
}

test "a pond on an island in a lake is three levels down" {
  traced = trace(picture("....... .~~~~~. .~aaa~. .~a~a~. .~aaa~. .~~~~~. ......."))
  expect traced.regions.map(region => region.parent) == [none, 0, 1, 2]
  expect traced.roots() == [0] and traced.children(1) == [2] and traced.children(3).is_empty()
}

test "regions that share a hole have one parent, even one that doesn't touch it" {
  traced = trace(picture("....... .aaa.d. .acb... .bbb... ......."))
  expect traced.regions.map(region => region.label) == ['.', 'a', 'd', 'c', 'b']
  expect traced.regions[0].holes.map(hole => hole.regions) == [[1, 3, 4], [2]]
  expect traced.children(0) == [1, 2, 3, 4]
}

test "a diamond surrounds its middle only if its corners connect" {
  diamond = picture(".a. a.a .a.")
  expect trace(diamond).roots().size == 9
  connected = trace_connecting_corners(diamond, label => label == 'a')
  expect connected.regions[3].start == Point { x: 1, y: 1 } and connected.regions[3].parent == 1
}

test "the edge of the grid doesn't close a hole" {
  expect trace(picture("a.a aaa")).roots() == [0, 1]
}

test "a border that's in several chains is added up" {
  expect trace(picture("aaaa abca abba")).borders == [
    Border { first: 0, second: 1, length: 4 },
    Border { first: 0, second: 2, length: 2 },
    Border { first: 1, second: 2, length: 2 },
  ]

  traced = trace(picture("aaa bcb bbb"))
  expect traced.shared_length(0, 1) == 2 and traced.shared_length(1, 0) == 2
}

test "regions that only touch at a corner share no border" {
  expect trace(picture("ab cd")).shared_length(0, 3) == 0
}

test "labels may borrow from the text that they were read from" {
  words = "road river river road".words().list()
  grid = Grid<Str>.new(2, 2, words)
  traced = trace_connecting_corners(grid, word => word)
  expect traced.regions.map(region => region.label) == ["road", "river", "river"]
  expect outlines.paint(traced.polygons(), 2, 2) == grid
}
