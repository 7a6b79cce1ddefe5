// Painting polygons that didn't come straight from a trace.

import outlines { Contour, Grid, PaintError, Point, Polygon, SimplifiedPolygon, paint, trace }

import ./samples { box, path, picture }

test "the order of the polygons doesn't matter" {
  grid = picture("aaab a.ab aaa.")
  expect paint(trace(grid).polygons().reversed(), 4, 3) == grid
}

test "a cell that nothing covers is an error, unless there's a background" {
  donut = [Polygon { label: 'a', outer: box(0, 0, 3, 3), holes: [box(1, 1, 2, 2)] }]
  expect paint(donut, 3, 3) fails :gap(Point { x: 1, y: 1 })
  expect paint(donut, 3, 4, background: '.') == picture("aaa a.a aaa ...")
  expect paint([Polygon { label: 'a', outer: box(0, 0, 2, 1) }], 2, 2) fails :gap(Point {
    x: 0,
    y: 1,
  })
}

test "the missing label can be the background, though a bare none means that there isn't one" {
  grid = Grid<Int?>.new(2, 2, [1, none, none, 2])
  known = trace(grid).polygons().filter(polygon => polygon.label is not none)
  missing: Int? = none
  expect paint(known, 2, 2, background: some(missing)) == grid
  expect paint(known, 2, 2) fails :gap(Point { x: 1, y: 0 })
  expect paint(known, 2, 2, background: none) fails :gap(Point { x: 1, y: 0 })
}

test "two polygons can't cover one cell, even with one label" {
  both = [box(0, 0, 2, 2), box(1, 1, 3, 3)].map(outer => Polygon { label: 'a', outer })
  expect paint(both, 3, 3, background: '.') fails :overlap(Point { x: 1, y: 1 })
}

test "a polygon has to be inside the grid" {
  (inside, far) = (box(0, 0, 1, 1), Int.max_value())
  stray = each(box(-1, 0, 1, 1), box(0, -1, 1, 1), box(1, 1, 3, 2), box(0, 0, 1, far))
  bad = each(
    Polygon { label: 'b', outer: stray },
    Polygon { label: 'b', outer: inside, holes: [stray] },
  )
  expect paint([Polygon { label: 'a', outer: inside }, bad], 2, 2) fails :outside(1)
}

test "a polygon that's outside the grid is reported before an earlier overlap" {
  boxes = [box(0, 0, 1, 1), box(0, 0, 1, 1), box(1, 1, 3, 2)]
  polygons = boxes.map(outer => Polygon { label: 1, outer })
  expect paint(polygons, 2, 2) fails :outside(2)
  expect paint(polygons[..2], 2, 2) fails :overlap(Point { x: 0, y: 0 })
}

test "a polygon that crosses itself paints both its loops, though their areas cancel" {
  outer = path([(0, 0), (1, 0), (1, 2), (2, 2), (2, 1), (0, 1)])
  crossed = Polygon { label: 1, outer }
  expect crossed.area() == 0 and SimplifiedPolygon { label: 1, outer }.area() == 0.0
  expect paint([crossed], 2, 2, background: 0).cells == [1, 0, 0, 1]
}

test "a hole that's outside its polygon is painted, though its area is taken away" {
  stray = Polygon { label: 1, outer: box(0, 0, 1, 1), holes: [box(2, 0, 4, 1)] }
  expect stray.area() == -1
  expect paint([stray], 4, 1, background: 0).cells == [1, 0, 1, 1]
}

test "a size that can't be counted is refused" {
  side = each(1 << 30, 1 << 32)
  expect paint(List<Polygon<Int>>(), side, side, background: 0) fails :too_large
}

type Coordinate = Int where 0 <= it <= 4

// Makes a contour by going across and then up or down to each stop. It may cross or retrace itself.
fn staircase(stops: [(Coordinate, Coordinate)]) -> Contour {
  var points = List<Point>()
  for at, (x, y) in stops {
    points.extend([Point { x, y }, Point { x: stops[(at + 1) % stops.size].0, y }])
  }

  points
}

// Counts the horizontal edges above the cell, where the package counts vertical ones to its left.
fn covers(polygon: Polygon<Int>, cell: Point) -> Bool {
  var edges = 0
  for contour in polygon.holes + [polygon.outer] {
    for at, from in contour {
      to = contour[(at + 1) % contour.size]
      if from.y <= cell.y and (from.x <= cell.x) != (to.x <= cell.x) { edges += 1 }
    }
  }

  edges % 2 == 1
}

type Stops = List<(Coordinate, Coordinate)>

test "any polygons are painted as a cell-by-cell test says" (shapes: List<(Stops, Stops)>) {
  var polygons = List<Polygon<Int>>()
  for label, (outer, hole) in shapes.first_items(each(1, 2, shapes.size)) {
    polygons.push(Polygon { label, outer: staircase(outer), holes: [staircase(hole)] })
  }

  background = each(some(-1), none)
  var expected = List<Int>()
  for at in 0..16 {
    cell = Point { x: at % 4, y: at / 4 }
    labels = polygons.filter(polygon => covers(polygon, cell)).map(polygon => polygon.label)
    if labels.size > 1 {
      expect paint(polygons, 4, 4, background) fails :overlap(found) and found == cell
      return
    }

    expected.push(labels.first() else background else {
      expect paint(polygons, 4, 4, background) fails :gap(found) and found == cell
      return
    })
  }

  expect paint(polygons, 4, 4, background).cells == expected
}

test "each failure says what's wrong and where" {
  cell = Point { x: 1, y: 2 }
  expect "{PaintError.gap(cell)}" == "no polygon covers the cell at 1, 2"
  expect "{PaintError.overlap(cell)}" == "more than one polygon covers the cell at 1, 2"
  expect "{PaintError.outside(3)}" == "polygon 3 goes outside the grid"
  expect paint(List<Polygon<Int>>(), 1 << 30, 1 << 30, background: 0) fails error
    and "{error}" == "the grid has too many cells to count"
}
