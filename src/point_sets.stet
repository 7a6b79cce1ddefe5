// A set of a grid's points, which can be searched for one that's in a triangle.
//
// An edge that grows a point at a time has much the same triangle searched at every step. So the
// set remembers the gaps that tall triangles passed through, and doesn't go down their rows again.

import ./bit_trees { BitTree }
import ./geometry { Point }
import ./hulls

const least_band_rows = 32

// A triangle with no more rows than this is just searched a row at a time.
const short_rows = 4 * least_band_rows

// Some rows that a triangle passes through with no corner in them, and its first column in the top
// one. Their number is a power of two that divides `top`, so similar triangles have the same bands.
type Band { top: Int, rows: Int, column: Int }

// The space down a band between the nearest points on each side of a triangle. It only lists those
// that stick out, since a straight edge that clears them clears the rest.
type Gap { west: List<Point>, east: List<Point> }

pub type PointSet {
  columns: Int,
  bits: BitTree,  // Each point's position in reading order.
  // Each band that was searched, and its gap if that was measured. Removing a point may leave a gap
  // narrower than it could be, but it's still empty.
  gaps: Map<Band, Gap?> = Map(),
}

// Makes an empty set, for a grid that's this many cells wide.
pub fn PointSet.new(width: Size) -> PointSet {
  PointSet { columns: width + 1, bits: BitTree.new() }
}

pub fn PointSet.add(edit self, point: Point) {
  require @gaps.is_empty()  // Otherwise the point might be in one.

  @bits.add(point.y * @columns + point.x)
}

pub fn PointSet.remove(edit self, point: Point) { @bits.remove(point.y * @columns + point.x) }

// Returns the first point that's inside a triangle or on its sides, other than its three corners.
pub fn PointSet.find_in(edit self, corners: [Point; 3]) -> Point? {
  [a, b, c] = corners
  (top, bottom) = (min(a.y, min(b.y, c.y)), max(a.y, max(b.y, c.y)))
  if bottom - top < short_rows { return @find_in_rows(corners, top, bottom + 1) }

  middle = a.y + b.y + c.y - top - bottom
  var y = top
  for band in bands_between(corners, top, middle) + bands_between(corners, middle, bottom) {
    if @find_in_rows(corners, y, band.top) is some(point) { return point }
    if @find_in_band(corners, band) is some(point) { return point }
    y = band.top + band.rows
  }

  @find_in_rows(corners, y, bottom + 1)
}

// Returns the fewest bands that fill the rows between two corners, but for a few at each end.
fn bands_between(corners: [Point; 3], upper: Int, lower: Int) -> List<Band> {
  var bands = List<Band>(), top = (upper + 1).round_up(least_band_rows)
  while lower - top >= least_band_rows {
    rows = 1 << min(top.trailing_zeros(), (lower - top).bit_width() - 1)
    bands.push(Band(corners, top, rows))
    top += rows
  }

  bands
}

fn Band.new(corners: [Point; 3], top: Int, rows: Int) -> Band {
  Band { top, rows, column: columns_in(corners, top).0 }
}

fn PointSet.find_in_rows(self, corners: [Point; 3], top: Int, end: Int) -> Point? {
  for y in top..end {
    var (first, last) = columns_in(corners, y)
    while @first_in_row(y, first, last) is some(point) {
      if not corners.has(point) { return point }
      first = point.x + 1
    }
  }

  none
}

fn PointSet.find_in_band(edit self, corners: [Point; 3], band: Band) -> Point? {
  if @is_blank(band) { return none }

  // Most bands are only searched once, and then their gaps aren't worth measuring.
  if not @gaps.has(band) {
    @gaps[band] = none
    return @find_in_rows(corners, band.top, band.top + band.rows)
  }

  @find_or_save_gap(corners, band)
}

// If the triangle has no point in this band, the band is left with a gap that holds the triangle.
fn PointSet.find_or_save_gap(edit self, corners: [Point; 3], band: Band) -> Point? {
  decreases band.rows

  if @gaps.get(band) is some(some(gap)) and gap.holds(corners) { return none }

  var west = List<Point>(), east = List<Point>()
  if band.rows <= least_band_rows {
    for y in band.top..band.top + band.rows {
      (first, last) = columns_in(corners, y)
      if @last_in_row(y, 0, first - 1) is some(point) { west.push(point) }
      if @first_in_row(y, first, @columns - 1) is some(point) {
        if point.x <= last { return point }
        east.push(point)
      }
    }
  } else {
    for top in [band.top, band.top + band.rows / 2] {
      half = Band(corners, top, band.rows / 2)
      if @is_blank(half) { continue }
      if @find_or_save_gap(corners, half) is some(point) { return point }
      some(some(gap)) = @gaps.get(half) else panic("it was just saved")
      west.extend(gap.west)
      east.extend(gap.east)
    }
  }

  @gaps[band] = Gap { west: hulls.flank_of(west, :east), east: hulls.flank_of(east, :west) }
  none
}

fn Gap.holds(self, corners: [Point; 3]) -> Bool {
  @west.all(point => point.x < columns_in(corners, point.y).0)
    and @east.all(point => point.x > columns_in(corners, point.y).1)
}

// Returns true if there's no point anywhere in a band's rows.
fn PointSet.is_blank(self, band: Band) -> Bool {
  @bits.first_in(band.top * @columns, (band.top + band.rows) * @columns) is none
}

fn PointSet.first_in_row(self, y: Int, first: Int, last: Int) -> Point? {
  start = y * @columns
  found = try @bits.first_in(start + first, start + last + 1)
  Point { x: found - start, y }
}

fn PointSet.last_in_row(self, y: Int, first: Int, last: Int) -> Point? {
  start = y * @columns
  found = try @bits.last_in(start + first, start + last + 1)
  Point { x: found - start, y }
}

// Returns the first and last x of a triangle's points in one of its rows. If it passes between two
// points, the first is one more than the last.
fn columns_in(corners: [Point; 3], y: Int) -> (Int, Int) {
  var first = Int.max_value(), last = 0
  for at, from in corners {
    to = corners[(at + 1) % 3]
    if from.y == y {
      first = min(first, from.x)
      last = max(last, from.x)
    } else if min(from.y, to.y) < y < max(from.y, to.y) {
      (run, rise) = ((to.x - from.x) * (y - from.y).abs(), (to.y - from.y).abs())
      whole = run.floor_div(rise)
      first = min(first, from.x + whole + Int(whole * rise < run))
      last = max(last, from.x + whole)
    }
  }

  (first, last)
}
