// A chain's points while some of them are being dropped.

import ./geometry { Point }
import ./tolerances { Tolerance }

// The positions of the nearest points that are kept on each side of one.
pub data Neighbors { before: Int, after: Int }

// A point is always named by its position in the traced chain.
pub type Line {
  pub readonly points: [Point],
  pub readonly kept_count: Int,
  links: List<Neighbors?>,  // It's none for a point that was dropped.
}

pub fn Line.new(points: [Point]) -> Line {
  links = List<Neighbors?>.filled_by(points.size, at => Neighbors { before: at - 1, after: at + 1 })
  Line { points, kept_count: points.size, links }
}

// Returns none for an end, or a point that was dropped.
pub fn Line.neighbors(self, at: Int) -> Neighbors? {
  if 0 < at < @points.size - 1 { @links[at] } else { none }
}

// Returns a point that's kept, between its two neighbors.
pub fn Line.corner(self, at: Int) -> [Point; 3] {
  Neighbors { before, after } = @links[at] else panic("the point is kept")
  [@points[before], @points[at], @points[after]]
}

// Returns true if the edge that would replace a point is close enough to it, and to those that were
// dropped on each side of it.
pub fn Line.can_spare(self, at: Int, tolerance: Tolerance) -> Bool {
  Neighbors { before, after } = @neighbors(at) else return false
  tolerance.allows_shortcut(@points[before..after + 1])
}

pub fn Line.drop(edit self, at: Int) {
  Neighbors { before, after } = @links[at].take() else panic("the point is kept")
  edit earlier = @links[before] else panic("a neighbor is kept")
  earlier.after = after
  edit later = @links[after] else panic("a neighbor is kept")
  later.before = before
  @kept_count -= 1
}

pub fn Line.kept(self) -> List<Point> {
  var kept = List<Point>()
  for at, point in @points {
    if @links[at] is not none { kept.push(point) }
  }

  kept
}
