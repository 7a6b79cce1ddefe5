// A set of a grid's points, which can be searched for one that's in a triangle.
//
// An edge that grows a point at a time has much the same triangle searched at every step. So the
// set remembers the gaps that tall triangles passed through, and doesn't go down their rows again.

import ./bit_trees { BitTree }
import ./geometry { Point }
import ./hulls
import ./triangles { Columns, CornerRows, Triangle }

const least_band_rows = 32

// A triangle with no more rows than this is just searched a row at a time.
const short_rows = 4 * least_band_rows

// Some rows that a triangle passes through with no corner in them, and its first column in the top
// one. Their number is a power of two that divides `top`, so similar triangles have the same bands.
type Band { top: Int, rows: Int, column: Int }

// The space down a band between the nearest points on each side of a triangle. It only lists those
// that stick out, since a straight edge that clears them clears the rest.
type Gap { west: List<Point>, east: List<Point> }

pub type PointSet {
  columns: Int,
  bits: BitTree,  // Each point's position in reading order.
  // Each band that was searched, and its gap if that was measured. Removing a point may leave a gap
  // narrower than it could be, but it's still empty.
  gaps: Map<Band, Gap?> = Map(),
}

// Makes an empty set, for a grid that's this many cells wide.
pub fn PointSet.new(width: Size) -> PointSet {
  PointSet { columns: width + 1, bits: BitTree.new() }
}

pub fn PointSet.add(edit self, point: Point) {
  require @gaps.is_empty()  // Otherwise the point might be in one.

  @bits.add(point.y * @columns + point.x)
}

pub fn PointSet.remove(edit self, point: Point) { @bits.remove(point.y * @columns + point.x) }

// Returns the first point that's inside a triangle or on its sides, other than its three corners.
pub fn PointSet.find_in(edit self, triangle: Triangle) -> Point? {
  CornerRows { top, middle, bottom } = triangle.corner_rows()
  if bottom - top < short_rows { return @find_in_rows(triangle, top, bottom + 1) }

  var y = top
  for band in bands_between(triangle, top, middle) + bands_between(triangle, middle, bottom) {
    if @find_in_rows(triangle, y, band.top) is some(point) { return point }
    if @find_in_band(triangle, band) is some(point) { return point }
    y = band.top + band.rows
  }

  @find_in_rows(triangle, y, bottom + 1)
}

// Returns the fewest bands that fill the rows between two corners, but for a few at each end.
fn bands_between(triangle: Triangle, upper: Int, lower: Int) -> List<Band> {
  var bands = List<Band>(), top = (upper + 1).round_up(least_band_rows)
  while lower - top >= least_band_rows {
    rows = 1 << min(top.trailing_zeros(), (lower - top).bit_width() - 1)
    bands.push(Band(triangle, top, rows))
    top += rows
  }

  bands
}

fn Band.new(triangle: Triangle, top: Int, rows: Int) -> Band {
  Band { top, rows, column: triangle.columns_in(top).first }
}

fn PointSet.find_in_rows(self, triangle: Triangle, top: Int, end: Int) -> Point? {
  for y in top..end {
    var columns = triangle.columns_in(y)
    while @first_in_row(y, columns.first, columns.last) is some(point) {
      if not triangle.corners.has(point) { return point }
      columns.first = point.x + 1
    }
  }

  none
}

fn PointSet.find_in_band(edit self, triangle: Triangle, band: Band) -> Point? {
  if @is_blank(band) { return none }

  // Most bands are only searched once, and then their gaps aren't worth measuring.
  if not @gaps.has(band) {
    @gaps[band] = none
    return @find_in_rows(triangle, band.top, band.top + band.rows)
  }

  @find_or_save_gap(triangle, band)
}

// If the triangle has no point in this band, the band is left with a gap that holds the triangle.
fn PointSet.find_or_save_gap(edit self, triangle: Triangle, band: Band) -> Point? {
  decreases band.rows

  if @gaps.get(band) is some(some(gap)) and gap.holds(triangle) { return none }

  var west = List<Point>(), east = List<Point>()
  if band.rows <= least_band_rows {
    for y in band.top..band.top + band.rows {
      Columns { first, last } = triangle.columns_in(y)
      if @last_in_row(y, 0, first - 1) is some(point) { west.push(point) }
      if @first_in_row(y, first, @columns - 1) is some(point) {
        if point.x <= last { return point }
        east.push(point)
      }
    }
  } else {
    for top in [band.top, band.top + band.rows / 2] {
      half = Band(triangle, top, band.rows / 2)
      if @is_blank(half) { continue }
      if @find_or_save_gap(triangle, half) is some(point) { return point }
      some(some(gap)) = @gaps.get(half) else panic("it was just saved")
      west.extend(gap.west)
      east.extend(gap.east)
    }
  }

  @gaps[band] = Gap { west: hulls.flank_of(west, :east), east: hulls.flank_of(east, :west) }
  none
}

fn Gap.holds(self, triangle: Triangle) -> Bool {
  @west.all(point => point.x < triangle.columns_in(point.y).first)
    and @east.all(point => point.x > triangle.columns_in(point.y).last)
}

// Returns true if there's no point anywhere in a band's rows.
fn PointSet.is_blank(self, band: Band) -> Bool {
  @bits.first_in(band.top * @columns, (band.top + band.rows) * @columns) is none
}

fn PointSet.first_in_row(self, y: Int, first: Int, last: Int) -> Point? {
  start = y * @columns
  found = try @bits.first_in(start + first, start + last + 1)
  Point { x: found - start, y }
}

fn PointSet.last_in_row(self, y: Int, first: Int, last: Int) -> Point? {
  start = y * @columns
  found = try @bits.last_in(start + first, start + last + 1)
  Point { x: found - start, y }
}
