// A set of a grid's points, which can be searched for one that's in a triangle.

import ./bit_trees { BitTree }
import ./geometry { Point }

// It has a bit for each point, in reading order.
pub type PointSet { columns: Int, bits: BitTree }

// Makes an empty set, for a grid that's this many cells wide.
pub fn PointSet.new(width: Size) -> PointSet {
  PointSet { columns: width + 1, bits: BitTree.new() }
}

pub fn PointSet.add(edit self, point: Point) { @bits.add(point.y * @columns + point.x) }

pub fn PointSet.remove(edit self, point: Point) { @bits.remove(point.y * @columns + point.x) }

// Returns a point that's inside a triangle or on its sides, other than its three corners.
pub fn PointSet.find_in(self, corners: [Point; 3]) -> Point? {
  [a, b, c] = corners
  for y in min(a.y, min(b.y, c.y))..=max(a.y, max(b.y, c.y)) {
    var (first, last) = columns_in(corners, y)
    while @first_in_row(y, first, last) is some(point) {
      if not corners.has(point) { return point }
      first = point.x + 1
    }
  }

  none
}

fn PointSet.first_in_row(self, y: Int, first: Int, last: Int) -> Point? {
  start = y * @columns
  found = try @bits.first_in(start + first, start + last + 1)
  Point { x: found - start, y }
}

// Returns the first and last x of a triangle's points in one of its rows. If it passes between two
// points, the first is one more than the last.
fn columns_in(corners: [Point; 3], y: Int) -> (Int, Int) {
  var first = Int.max_value(), last = 0
  for at, from in corners {
    to = corners[(at + 1) % 3]
    if from.y == y {
      first = min(first, from.x)
      last = max(last, from.x)
    } else if min(from.y, to.y) < y < max(from.y, to.y) {
      (run, rise) = ((to.x - from.x) * (y - from.y).abs(), (to.y - from.y).abs())
      first = min(first, from.x + run.ceil_div(rise))
      last = max(last, from.x + run.floor_div(rise))
    }
  }

  (first, last)
}
