// Finds a point that's in a triangle, and so in the way of the shortcut that would cut it off.
//
// An edge that grows a point at a time has much the same triangle searched at every step. So this
// remembers the gaps that tall triangles passed through, and doesn't go down their rows again.

import ./bands { Band, Gap, least_band_rows }
import ./geometry { Point }
import ./point_sets { PointSet }
import ./triangles { Columns, CornerRows, Triangle }

// A triangle with no more rows than this is just searched a row at a time.
const short_rows = 4 * least_band_rows

// Points can be removed but not added, so a gap stays empty, though it may end up narrower than it
// could be.
pub type Obstacles { points: PointSet, searched: Map<Band, Memory> = Map() }

// What's known of a band that was searched before.
type Memory = unmeasured | measured(Gap)

// What a triangle meets in a band: the first point that's in it, or else a gap that holds it.
type Passage = blocked(Point) | clear(Gap)

// The points on each side of a gap that's being measured, in reading order.
type Sides { west: List<Point> = [], east: List<Point> = [] }

pub fn Obstacles.new(take points: PointSet) -> Obstacles { Obstacles { points } }

pub fn Obstacles.remove(edit self, point: Point) { @points.remove(point) }

// Returns the first point that's inside a triangle or on its sides, other than its three corners.
pub fn Obstacles.find_in(edit self, triangle: Triangle) -> Point? {
  CornerRows { top, middle, bottom } = triangle.corner_rows()
  if bottom - top < short_rows { return @find_in_rows(triangle, top, bottom + 1) }

  var y = top
  for band in bands.between(triangle, top, middle) + bands.between(triangle, middle, bottom) {
    if @find_in_rows(triangle, y, band.top) is some(point) { return point }
    if @find_in_band(triangle, band) is some(point) { return point }
    y = band.end()
  }

  @find_in_rows(triangle, y, bottom + 1)
}

fn Obstacles.find_in_rows(self, triangle: Triangle, top: Int, end: Int) -> Point? {
  for y in top..end {
    var columns = triangle.columns_in(y)
    while @points.first_in_row(y, columns.first, columns.last) is some(point) {
      if not triangle.corners.has(point) { return point }
      columns.first = point.x + 1
    }
  }

  none
}

fn Obstacles.find_in_band(edit self, triangle: Triangle, band: Band) -> Point? {
  if @points.is_blank(band.top, band.end()) { return none }

  match @searched.get(band) {
    // Most bands are only searched once, and then their gaps aren't worth measuring.
    none => {
      @searched[band] = :unmeasured
      @find_in_rows(triangle, band.top, band.end())
    }
    some(:measured(gap)) if gap.holds(triangle) => none
    else => match @measure(triangle, band) {
      :blocked(point) => point
      :clear(gap) => {
        @searched[band] = :measured(gap)
        none
      }
    }
  }
}

// Looks for a new gap that holds the triangle all the way down a band.
fn Obstacles.measure(edit self, triangle: Triangle, band: Band) -> Passage {
  decreases (band.rows, 1)

  if band.rows <= least_band_rows { return @measure_rows(triangle, band) }

  // allow(deep-input): each level halves the band's rows, so there are fewer than 64.
  @join_halves(triangle, band)
}

fn Obstacles.measure_rows(self, triangle: Triangle, band: Band) -> Passage {
  var sides = Sides {}
  for y in band.top..band.end() {
    Columns { first, last } = triangle.columns_in(y)
    if @points.last_before(first, y) is some(point) { sides.west.push(point) }
    if @points.first_from(first, y) is some(point) {
      if point.x <= last { return :blocked(point) }
      sides.east.push(point)
    }
  }

  :clear(Gap(sides.west, sides.east))
}

// A half is only measured again if the triangle no longer fits the gap that it had.
fn Obstacles.join_halves(edit self, triangle: Triangle, band: Band) -> Passage {
  require band.rows > least_band_rows
  decreases (band.rows, 0)

  var sides = Sides {}
  for half in band.halves(triangle) {
    if @points.is_blank(half.top, half.end()) { continue }
    if @searched.get(half) is some(:measured(gap)) and gap.holds(triangle) {
      sides.add(gap)
      continue
    }

    match @measure(triangle, half) {
      :blocked(point) => return :blocked(point)
      :clear(gap) => {
        sides.add(gap)
        @searched[half] = :measured(gap)
      }
    }
  }

  :clear(Gap(sides.west, sides.east))
}

fn Sides.add(edit self, gap: Gap) {
  @west.extend(gap.west)
  @east.extend(gap.east)
}
