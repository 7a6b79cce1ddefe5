// Why it's enough to measure the farthest point or the corners of a hull, and why a larger
// tolerance allows whatever a smaller one does.

part of tolerances

proof fn greater_decides(tolerance: Tolerance, a: Int, b: Int, denominator: Int) {
  claim tolerance.square_is_at_least(max(a, b), denominator)
    == (tolerance.square_is_at_least(a, denominator)
      and tolerance.square_is_at_least(b, denominator))
}

pub proof fn larger_spans(
  smaller: Tolerance,
  larger: Tolerance,
  path: [Point],
  first: Int,
  last: Int,
) {
  require smaller.is_at_most(larger), smaller.spans(path, first, last)
  claim larger.spans(path, first, last)

  (from, to) = (path[first], path[last])
  prove every at in first + 1..last { larger.is_near(path[at], from, to) } by {
    area = exact_cross(from, to, path[at])
    larger_allows(smaller, larger, exact_dot(from, path[at], path[at]), 1)  // Before the edge.
    larger_allows(smaller, larger, exact_dot(to, path[at], path[at]), 1)    // Past it.
    larger_allows(smaller, larger, area * area, exact_dot(from, to, to))    // Beside it.
  }
}

proof fn larger_allows(smaller: Tolerance, larger: Tolerance, numerator: Int, denominator: Int) {
  require smaller.is_at_most(larger), denominator >= 0
  claim if smaller.square_is_at_least(numerator, denominator) {
    larger.square_is_at_least(numerator, denominator)
  }
}

// If a point is too far from an edge, a straight line parts it from all the points that are near.
pub proof fn hull_decides(
  tolerance: Tolerance,
  path: [Point],
  first: Int,
  last: Int,
  corners: [Point],
) {
  require 0 <= first < last < path.size, is_hull_of(corners, path[first..last + 1])
  claim tolerance.spans(path, first, last)
    == tolerance.spans([path[first]] + corners + [path[last]], 0, corners.size + 1)

  (from, to) = (path[first], path[last])
  short = [from] + corners + [to]

  if tolerance.spans(short, 0, corners.size + 1) {
    prove every at in first + 1..last { tolerance.is_near(path[at], from, to) } by {
      inside_is_near(tolerance, corners, path[first..last + 1], at - first, from, to)
    }
  }
}

proof fn inside_is_near(
  tolerance: Tolerance,
  corners: [Point],
  points: [Point],
  at: Int,
  from: Point,
  to: Point,
) {
  require 0 <= at < points.size, is_hull_of(corners, points)
  require every corner in corners { tolerance.is_near(corner, from, to) }
  claim tolerance.is_near(points[at], from, to)

  if not tolerance.is_near(points[at], from, to) {
    half = short_of(points[at], from, to)
    prove every corner in corners { half.holds(corner) } by {
      near_is_short_of_far(tolerance, corner, points[at], from, to)
    }
  }
}

// Whatever falls short of a point, going the way that leads to it from the nearest point of an
// edge.
spec fn short_of(point: Point, from: Point, to: Point) -> HalfPlane {
  area = exact_cross(from, to, point)
  (dx, dy) = if exact_dot(from, to, point) <= 0 {
    (point.x - from.x, point.y - from.y)
  } else if exact_dot(to, from, point) <= 0 {
    (point.x - to.x, point.y - to.y)
  } else {
    (area * (from.y - to.y), area * (to.x - from.x))
  }

  HalfPlane { dx, dy, limit: dx * point.x + dy * point.y - 1 }
}

proof fn near_is_short_of_far(
  tolerance: Tolerance,
  near: Point,
  far: Point,
  from: Point,
  to: Point,
) {
  require tolerance.is_near(near, from, to), not tolerance.is_near(far, from, to)
  claim short_of(far, from, to).holds(near)

  if exact_dot(from, to, far) <= 0 {
    short_before(tolerance, near, far, from, to)
  } else if exact_dot(to, from, far) <= 0 {
    short_before(tolerance, near, far, to, from)
  } else {
    short_beside(tolerance, near, far, from, to)
  }
}

proof fn short_before(tolerance: Tolerance, near: Point, far: Point, from: Point, to: Point) {
  require tolerance.is_near(near, from, to), exact_dot(from, to, far) <= 0
  require not tolerance.square_is_at_least(exact_dot(from, far, far), 1)
  claim exact_dot(from, far, near) < exact_dot(from, far, far)

  (x, y) = (far.x - from.x, far.y - from.y)
  if exact_dot(from, to, near) <= 0 {
    // The near point is closer to its end of the edge than the far one is to `from`.
    shorter_falls_short(near.x - from.x, near.y - from.y, x, y)
  } else if exact_dot(to, from, near) <= 0 {
    shorter_falls_short(near.x - to.x, near.y - to.y, x, y)
  } else {
    // Measure along the edge and across it, which multiplies each distance by its length.
    scale = exact_dot(from, to, to)
    dot_along_edge(from, to, far, far)
    dot_along_edge(from, to, far, near)
    prove scale == exact_dot(from, to, near) + exact_dot(to, from, near)
    scaling_changes_nothing(tolerance, exact_dot(from, far, far), scale)
  }
}

proof fn short_beside(tolerance: Tolerance, near: Point, far: Point, from: Point, to: Point) {
  require tolerance.is_near(near, from, to), not tolerance.is_near(far, from, to)
  require exact_dot(from, to, far) > 0, exact_dot(to, from, far) > 0
  claim exact_cross(from, to, near) * exact_cross(from, to, far)
    < exact_cross(from, to, far) * exact_cross(from, to, far)

  if exact_dot(from, to, near) <= 0 {
    // A point that's near either end is near the edge's line, which the far one isn't.
    near_end_is_near_line(tolerance, near, from, to)
  } else if exact_dot(to, from, near) <= 0 {
    near_end_is_near_line(tolerance, near, to, from)
  }
}

proof fn near_end_is_near_line(tolerance: Tolerance, point: Point, from: Point, to: Point) {
  require exact_dot(from, to, to) > 0,
    tolerance.square_is_at_least(exact_dot(from, point, point), 1)
  claim tolerance.square_is_at_least(
    exact_cross(from, to, point) * exact_cross(from, to, point),
    exact_dot(from, to, to),
  )

  dot_along_edge(from, to, point, point)
  scaling_changes_nothing(tolerance, exact_dot(from, point, point), exact_dot(from, to, to))
}

proof fn dot_along_edge(from: Point, to: Point, a: Point, b: Point) {
  claim exact_dot(from, to, to) * exact_dot(from, a, b)
    == exact_dot(from, to, a) * exact_dot(from, to, b)
      + exact_cross(from, to, a) * exact_cross(from, to, b)
}

proof fn shorter_falls_short(x: Int, y: Int, far_x: Int, far_y: Int) {
  require x * x + y * y < far_x * far_x + far_y * far_y
  claim x * far_x + y * far_y < far_x * far_x + far_y * far_y
}

proof fn scaling_changes_nothing(tolerance: Tolerance, square: Int, scale: Int) {
  require scale > 0
  claim tolerance.square_is_at_least(scale * square, scale)
    == tolerance.square_is_at_least(square, 1)
}
