// A set of a grid's points, which can be searched along a row.

import ./bit_trees { BitTree }
import ./geometry { Point }

pub type PointSet {
  columns: Int,
  bits: BitTree,  // Each point's position in reading order.
}

// Makes an empty set, for a grid that's this many cells wide.
pub fn PointSet.new(width: Size) -> PointSet {
  PointSet { columns: width + 1, bits: BitTree.new() }
}

pub fn PointSet.add(edit self, point: Point) { @bits.add(point.y * @columns + point.x) }

pub fn PointSet.remove(edit self, point: Point) { @bits.remove(point.y * @columns + point.x) }

// Returns true if there's no point anywhere in the rows top..end.
pub fn PointSet.is_blank(self, top: Int, end: Int) -> Bool {
  @bits.first_in(top * @columns, end * @columns) is none
}

// Returns the first point of row y whose x is in first..=last.
pub fn PointSet.first_in_row(self, y: Int, first: Int, last: Int) -> Point? {
  start = y * @columns
  found = try @bits.first_in(start + first, start + last + 1)
  Point { x: found - start, y }
}

// Returns the first point of row y that's at x or east of it.
pub fn PointSet.first_from(self, x: Int, y: Int) -> Point? { @first_in_row(y, x, @columns - 1) }

// Returns the last point of row y that's west of x.
pub fn PointSet.last_before(self, x: Int, y: Int) -> Point? {
  start = y * @columns
  found = try @bits.last_in(start, start + x)
  Point { x: found - start, y }
}
