// Finds a point that's in a triangle, and so in the way of the shortcut that would cut it off.
//
// An edge that grows a point at a time has much the same triangle searched at every step. So this
// remembers the gaps that tall triangles passed through, and doesn't go down their rows again.

import ./bands { Band, Gap, least_band_rows }
import ./geometry { Point }
import ./point_sets { PointSet }
import ./triangles { Columns, CornerRows, Triangle }

// A triangle with no more rows than this is just searched a row at a time.
const short_rows = 4 * least_band_rows

// Points can be removed but not added, so a gap stays empty, though it may end up narrower than it
// could be.
pub type Obstacles { points: PointSet, searched: Map<Band, Memory> = Map() }

// What's known of a band that was searched before.
type Memory = unmeasured | measured(Frozen<Gap>)

// What a triangle meets in a band: the first point that's in it, or else a gap that holds it.
type Passage = blocked(Point) | clear(Frozen<Gap>)

pub fn Obstacles.new(take points: PointSet) -> Obstacles { Obstacles { points } }

pub fn Obstacles.remove(edit self, point: Point) { @points.remove(point) }

// Returns the first point that's inside a triangle or on its sides, other than its three corners.
pub fn Obstacles.find_in(edit self, triangle: Triangle) -> Point? {
  CornerRows { top, middle, bottom } = triangle.corner_rows()
  if bottom - top < short_rows { return @find_in_rows(triangle, top, bottom + 1) }

  var y = top
  for band in bands.between(triangle, top, middle) + bands.between(triangle, middle, bottom) {
    if @find_in_rows(triangle, y, band.top) is some(point) { return point }
    if @find_in_band(triangle, band) is some(point) { return point }
    y = band.end()
  }

  @find_in_rows(triangle, y, bottom + 1)
}

fn Obstacles.find_in_rows(self, triangle: Triangle, top: Int, end: Int) -> Point? {
  for y in top..end {
    var columns = triangle.columns_in(y)
    while @points.first_in_row(y, columns.first, columns.last) is some(point) {
      if not triangle.corners.has(point) { return point }
      columns.first = point.x + 1
    }
  }

  none
}

fn Obstacles.find_in_band(edit self, triangle: Triangle, band: Band) -> Point? {
  if @points.is_blank(band.top, band.end()) { return none }

  // Most bands are only searched once, and then their gaps aren't worth measuring.
  if not @searched.has(band) {
    @searched[band] = :unmeasured
    return @find_in_rows(triangle, band.top, band.end())
  }

  match @pass_through(triangle, band) {
    :blocked(point) => point
    :clear(_) => none
  }
}

// Uses the band's last gap if the triangle still fits it, or else looks for a new one to keep.
fn Obstacles.pass_through(edit self, triangle: Triangle, band: Band) -> Passage {
  decreases (band.rows, 1)

  if @searched.get(band) is some(:measured(gap)) and gap.holds(triangle) { return :clear(gap) }

  passage = if band.rows <= least_band_rows {
    @measure_rows(triangle, band)
  } else {
    // allow(deep-input): each level halves the band's rows, so there are fewer than 64.
    @join_halves(triangle, band)
  }

  if passage is :clear(gap) { @searched[band] = :measured(gap) }
  passage
}

fn Obstacles.measure_rows(self, triangle: Triangle, band: Band) -> Passage {
  var west = List<Point>(), east = List<Point>()
  for y in band.top..band.end() {
    Columns { first, last } = triangle.columns_in(y)
    if @points.last_before(first, y) is some(point) { west.push(point) }
    if @points.first_from(first, y) is some(point) {
      if point.x <= last { return :blocked(point) }
      east.push(point)
    }
  }

  :clear(Frozen.of(Gap(west, east)))
}

fn Obstacles.join_halves(edit self, triangle: Triangle, band: Band) -> Passage {
  require band.rows > least_band_rows
  decreases (band.rows, 0)

  var west = List<Point>(), east = List<Point>()
  for half in band.halves(triangle) {
    if @points.is_blank(half.top, half.end()) { continue }
    match @pass_through(triangle, half) {
      :blocked(point) => return :blocked(point)
      :clear(gap) => {
        west.extend(gap.west)
        east.extend(gap.east)
      }
    }
  }

  :clear(Frozen.of(Gap(west, east)))
}
