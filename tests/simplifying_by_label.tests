// Small grids with a tolerance for each label, whose answers were worked out by hand.

import outlines { Grid, Outlines, Point, Simplified, trace, trace_connecting_corners }

import ../test/support/patterns { grid_of }
import ./samples { path, picture, traced_disc }
import ./summaries { areas, changed_in }

// The labels are digits, and each is a position in the list of tolerances.
fn simplify(traced: Outlines<Char>, tolerances: [F64]) -> Simplified<Char> {
  traced.simplify_by_label(label => tolerances[label.to_digit(10) else panic("it's a digit")])
}

test "each staircase is simplified by its own labels' tolerance" {
  grid = picture("01112333 00112233 00012223 00002222")
  traced = trace(grid)

  first = simplify(traced, [1.0, 1.0, 0.0, 0.0])
  expect changed_in(traced, first) == [path([(4, 3), (1, 0)])]
  expect areas(first) == [('0', 11.5), ('1', 4.5), ('2', 10.0), ('3', 6.0)]
  expect first.paint() == grid

  second = simplify(traced, [0.0, 0.0, 1.0, 1.0])
  expect changed_in(traced, second) == [path([(8, 3), (5, 0)])]
  expect areas(second) == [('0', 10.0), ('1', 6.0), ('2', 11.5), ('3', 4.5)]
}

test "two bumps of one shape lose different points" {
  traced = trace(picture("00000 01110 11111 22222 23332 33333"))

  fine = simplify(traced, [1.0, 1.0, 0.5, 0.5])
  expect changed_in(traced, fine) == [path([(0, 2), (5, 2)])]
  expect areas(fine) == [('0', 10.0), ('1', 5.0), ('2', 7.0), ('3', 8.0)]
  expect fine.paint() == picture("00000 00000 11111 22222 23332 33333")

  coarser = simplify(traced, [1.0, 1.0, 0.99, 0.99])
  [flat, peak] = changed_in(traced, coarser) else panic("two chains change")
  expect flat == path([(0, 2), (5, 2)])
  expect peak == path([(0, 5), (1, 4), (5, 5)]) or peak == path([(0, 5), (4, 4), (5, 5)])
  expect areas(coarser) == [('0', 10.0), ('1', 5.0), ('2', 7.5), ('3', 7.5)]
}

test "a shared border takes the smaller tolerance, whichever side has it" {
  traced = trace(picture("00000 01110 11111"))
  smaller = each(0.0, 0.5, 0.99, 1.0)
  tolerances = each([smaller, 100.0], [100.0, smaller])
  expect simplify(traced, tolerances).chains == traced.simplify(smaller).chains
}

test "a label whose tolerance is 0 keeps its holes, and its outline in another's hole" {
  traced = trace(picture("00000 01110 01100 01000 00000"))
  zero = each(0.0, -0.0)
  expect changed_in(traced, simplify(traced, each([zero, 100.0], [100.0, zero]))).is_empty()
}

test "a coarse border doesn't jump over an island that's kept exactly" {
  traced = trace(picture("111110 111110 111210 111110 000000"))
  expect changed_in(traced, simplify(traced, [100.0, 100.0, 0.0])).is_empty()
}

test "a large square keeps the corner that it can't lose without jumping over an island" {
  grid = grid_of(300, 300, (x, y) => {
    if (x, y) == (200, 200) { '2' } else if x < 299 and y < 299 { '1' } else { '0' }
  })

  simplified = simplify(trace(grid), [212.0, 212.0, 0.0])
  expect simplified.polygon(0).outer == path([(0, 0), (299, 0), (299, 299), (0, 299)])
  expect areas(simplified) == [('1', 89_400.0), ('0', 599.0), ('2', 1.0)]
}

test "cells that connect by a corner become triangles or stay squares, by their label" {
  traced = trace_connecting_corners(picture("00002222 01002322 00102232 00002222"), label => label)
  simplified = simplify(traced, [100.0, 100.0, 0.0, 0.0])
  expect areas(simplified) == [('0', 15.0), ('2', 14.0), ('1', 1.0), ('3', 2.0)]

  (triangles, squares) = (simplified.polygon(2), simplified.polygon(3))
  expect triangles.label == '1' and triangles.outer.size == 6
  expect triangles.outer.count(point => point == Point { x: 2, y: 2 }) == 2
  expect squares.label == '3' and squares.outer == traced.polygon(3).outer
  expect squares.outer.count(point => point == Point { x: 6, y: 2 }) == 2
}

test "the same tolerance for every label gives what that one tolerance does" {
  traced = traced_disc()
  tolerance = each(0.0, 1.0, 2.5, 100.0)
  expect traced.simplify_by_label(_ => tolerance).chains == traced.simplify(tolerance).chains
}

test "a bad tolerance is refused, even if its region has no point to lose" {
  traced = trace(picture("10"))
  expect simplify(traced, [-1.0, 1.0]) fails :negative
  expect simplify(traced, [each(F64.infinity(), -F64.infinity(), F64.nan()), 1.0]) fails :not_finite
}

test "of several bad tolerances, the error is for the first region's" {
  traced = trace(picture("10"))
  expect simplify(traced, [-1.0, F64.nan()]) fails :not_finite
  expect simplify(traced, [F64.nan(), -1.0]) fails :negative
}

test "labels that aren't in the grid don't matter" {
  one_region =
    trace(picture("00")).simplify_by_label(label => if label == '0' { 1.0 } else { -1.0 })
  expect areas(one_region) == [('0', 2.0)]
  expect trace(picture("")).simplify_by_label(_ => -1.0).regions.is_empty()
}

test "any label can be given a tolerance" {
  names = trace(Grid<Str>.from_rows([["lake", "wood"], ["wood", "wood"]]))
  lake = names.simplify_by_label(name => if name == "lake" { 1.0 } else { 9.0 }).polygon(0)
  expect lake.label == "lake" and lake.area() == 0.5

  depths = trace(Grid.new(2, 2, [F64.nan(), 3.0, 3.0, 3.0]))
  missing = depths.simplify_by_label(depth => if depth.is_nan() { 0.0 } else { depth }).polygon(0)
  expect missing.label.is_nan() and missing.area() == 1.0
}
