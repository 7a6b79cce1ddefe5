// Convex hulls, whose few corners can be measured in place of all the points that they surround.

part proofs/hulls

import ./geometry { Point, twice_area }

pub table Flank | sign: Int {
  west          | -1
  east          | 1
}

// Returns the corners of the points' convex hull. The top one and the bottom one are there twice.
pub fn corners_of(points: [Point]) -> List<Point> {
  claim is_hull_of(result, points)

  sorted = points.sorted_by(point => (point.y, point.x))
  flank_of(sorted, :west) + flank_of(sorted, :east)
}

// Returns the corners down one flank of the hull of some points, which are in reading order.
pub fn flank_of(points: [Point], flank: Flank) -> List<Point> {
  claim result.all(corner => points.has(corner))
  claim if is_in_reading_order(points) { shields(result, points, flank) }

  var corners = List<Point>()
  for done, point in points {
    invariant corners.all(corner => points[..done].has(corner))

    while corners.last_items(2) is [a, b] and flank.sign * twice_area(a, b, point) <= 0 {
      invariant if is_in_reading_order(points) {
        is_in_reading_order(corners + [point]) and shields(corners + [point], points[..done], flank)
      }

      prove if is_in_reading_order(points) { shields([a, point], [b], flank) } by {
        dent_is_shielded(a, b, point, flank)
      }

      _ = corners.pop()
    }

    corners.push(point)
  }

  corners
}

// The points on one side of a straight line, and those on it.
pub spec data HalfPlane { dx: Int, dy: Int, limit: Int }

pub spec fn HalfPlane.holds(self, point: Point) -> Bool { @dx * point.x + @dy * point.y <= @limit }

pub spec fn HalfPlane.holds_all(self, points: [Point]) -> Bool {
  every point in points { @holds(point) }
}

// The corners are some of the points, and no straight line parts them from any of the others.
pub spec fn is_hull_of(corners: [Point], points: [Point]) -> Bool {
  corners.all(corner => points.has(corner)) and every half: HalfPlane {
    if half.holds_all(corners) { half.holds_all(points) }
  }
}

// A straight line that comes in from this flank reaches no point before it reaches a corner.
spec fn shields(corners: [Point], points: [Point], flank: Flank) -> Bool {
  every half: HalfPlane {
    if flank.sign * half.dx >= 0 and half.holds_all(corners) { half.holds_all(points) }
  }
}

spec fn is_in_reading_order(points: [Point]) -> Bool {
  every later in 0..points.size {
    every earlier in 0..later { is_no_later(points[earlier], points[later]) }
  }
}

spec fn is_no_later(a: Point, b: Point) -> Bool { a.y < b.y or a.y == b.y and a.x <= b.x }
