// A chain's points while some of them are being dropped.

part proofs/lines

import ./geometry { Point }
import ./hulls { is_hull_of }
import ./tolerances { Tolerance }
import ./triangles { Triangle }

// An edge that replaces at least this many traced ones is measured by the hull of their points.
// Measuring them all would take quadratic time whenever an edge grows a point at a time.
const long_span = 128

// The positions of the nearest points that are kept on each side of one.
pub data Neighbors { before: Int, after: Int }

// The convex hull of the points at first..=last.
type Hull { first: Int, last: Int, corners: List<Point> }

// A point is always named by its position in the traced chain.
pub type Line {
  pub readonly points: [Point],
  pub readonly tolerance: read Tolerance,
  pub readonly kept_count: Int,
  links: List<Neighbors?>,  // It's none for a point that was dropped.
  // A long edge's is at first / long_span, where no other long edge can begin.
  hulls: List<Hull?>,
}
  claim @points.size >= 2 and @links.size == @points.size
  claim every at in 0..@points.size - 1 {
    if @links[at] is some(link) {
      link.before < at and @tolerance.spans(@points, at, link.after)
    }
  }
  claim every saved in @hulls {
    if saved is some(Hull { first, last, corners }) {
      0 <= first <= last < @points.size and is_hull_of(corners, @points[first..last + 1])
    }
  }

pub fn Line.new(points: [Point], tolerance: Tolerance) -> Line {
  require points.size >= 2

  links = List<Neighbors?>.filled_by(points.size, at => Neighbors { before: at - 1, after: at + 1 })
  no_hulls = List<Hull?>.filled(points.size / long_span, none)
  Line { points, tolerance, kept_count: points.size, links, hulls: no_hulls }
}

// Returns none for an end, or a point that was dropped.
pub fn Line.neighbors(self, at: Int) -> Neighbors? {
  if 0 < at < @points.size - 1 { @links[at] } else { none }
}

// Returns the triangle that a kept point makes with its two neighbors.
pub fn Line.triangle_at(self, at: Int) -> Triangle {
  Neighbors { before, after } = @links[at] else panic("the point is kept")
  Triangle { corners: [@points[before], @points[at], @points[after]] }
}

// Returns true if the edge that would replace a point is close enough to it, and to those that were
// dropped on each side of it.
pub fn Line.can_spare(self, at: Int) -> Bool {
  claim result == @is_spare(at)

  Neighbors { before, after } = @neighbors(at) else return false
  if after - before < long_span {
    return @tolerance.allows_shortcut(@points[before..after + 1])
  }

  outermost = @outermost_of_both(before, at, after)
  proof tolerances.hull_decides(@tolerance, @points, before, after, outermost)
  @tolerance.allows_shortcut([@points[before]] + outermost + [@points[after]])
}

pub fn Line.drop(edit self, at: Int) {
  proved require @is_spare(at)
  claim @points == old @points and identical(@tolerance, old @tolerance)

  Neighbors { before, after } = @links[at] else panic("the point is kept")
  if after - before >= long_span {
    corners = hulls.corners_of(@outermost_of_both(before, at, after))
    @hulls[before / long_span] = Hull { first: before, last: after, corners }
  }

  @links[at] = none
  edit earlier = @links[before] else panic("a neighbor is kept")
  earlier.after = after
  edit later = @links[after] else panic("a neighbor is kept")
  later.before = before
  @kept_count -= 1
}

// Returns enough of the traced points of two adjoining edges to have the same hull as all of them.
fn Line.outermost_of_both(self, first: Int, middle: Int, last: Int) -> List<Point> {
  require 0 <= first < middle < last < @points.size
  claim is_hull_of(result, @points[first..last + 1])

  @outermost(first, middle) + @outermost(middle, last)
}

fn Line.outermost(self, first: Int, last: Int) -> [Point] {
  require 0 <= first < last < @points.size
  claim is_hull_of(result, @points[first..last + 1])

  if @hulls.get(first / long_span) is some(some(hull))
      and hull.first == first
      and hull.last == last {
    hull.corners
  } else {
    @points[first..last + 1]
  }
}

pub fn Line.kept(self) -> List<Point> {
  claim is_thinned(@points, result, @tolerance)

  var kept: List<Point> = [@points[0]], at = 0
  spec var positions: [Int] = [0]
  while at < @points.size - 1 {
    invariant are_kept_at(positions, @points, kept, @tolerance) and positions[kept.size - 1] == at

    at = @links[at]?.after else panic("a neighbor is kept")
    kept.push(@points[at])
    spec positions = positions + [at]
  }

  kept
}

pub spec fn Line.is_spare(self, at: Int) -> Bool {
  0 < at < @points.size - 1
    and @links[at] is some(link)
    and @tolerance.spans(@points, link.before, link.after)
}

spec data Positions { list: List<Int> }

// The kept points are some of the traced ones, in order, from the first to the last. Each of the
// others is within the tolerance of the edge that replaces it.
pub spec fn is_thinned(traced: [Point], kept: [Point], tolerance: Tolerance) -> Bool {
  any positions: Positions {
    are_kept_at(positions.list, traced, kept, tolerance)
      and positions.list[kept.size - 1] == traced.size - 1
  }
}

spec fn are_kept_at(
  positions: [Int],
  traced: [Point],
  kept: [Point],
  tolerance: Tolerance,
) -> Bool {
  positions.size == kept.size
    and kept.size > 0
    and positions[0] == 0
    and (every n, at in positions { 0 <= at < traced.size and kept[n] == traced[at] })
    and every n in 1..positions.size { tolerance.spans(traced, positions[n - 1], positions[n]) }
}
