// Why it's enough to measure the corners of a hull. If a point is too far from an edge, a straight
// line parts it from all the points that are near.

part of tolerances

pub proof fn hull_decides(
  tolerance: Tolerance,
  path: [Point],
  first: Int,
  last: Int,
  corners: [Point],
) {
  require 0 <= first < last < path.size, is_hull_of(corners, path[first..last + 1])
  claim tolerance.spans(path, first, last)
    == tolerance.spans([path[first]] + corners + [path[last]], 0, corners.size + 1)

  (from, to) = (path[first], path[last])
  short = [from] + corners + [to]
  ends_are_near(tolerance, from, to)
  prove every at, corner in corners { short[at + 1] == corner }
  if tolerance.spans(path, first, last) {
    prove every point in path[first..last + 1] { tolerance.is_near(point, from, to) }
    prove every corner in corners { tolerance.is_near(corner, from, to) }
  }

  if tolerance.spans(short, 0, corners.size + 1) {
    prove every corner in corners { tolerance.is_near(corner, from, to) }
    prove every at in first + 1..last { tolerance.is_near(path[at], from, to) } by {
      inside_is_near(tolerance, corners, path[first..last + 1], at - first, from, to)
    }
  }
}

proof fn ends_are_near(tolerance: Tolerance, from: Point, to: Point) {
  claim tolerance.is_near(from, from, to) and tolerance.is_near(to, from, to)
}

proof fn inside_is_near(
  tolerance: Tolerance,
  corners: [Point],
  points: [Point],
  at: Int,
  from: Point,
  to: Point,
) {
  require 0 <= at < points.size, is_hull_of(corners, points)
  require every corner in corners { tolerance.is_near(corner, from, to) }
  claim tolerance.is_near(points[at], from, to)

  if not tolerance.is_near(points[at], from, to) {
    half = short_of(points[at], from, to)
    prove every corner in corners { half.holds(corner) } by {
      near_is_short_of_far(tolerance, corner, points[at], from, to)
    }

    prove half.holds_all(corners) and not half.holds(points[at])
  }
}

// Whatever falls short of a point, going the way that leads to it from the nearest point of an
// edge.
spec fn short_of(point: Point, from: Point, to: Point) -> HalfPlane {
  area = exact_cross(from, to, point)
  (dx, dy) = if exact_dot(from, to, point) <= 0 {
    (point.x - from.x, point.y - from.y)
  } else if exact_dot(to, from, point) <= 0 {
    (point.x - to.x, point.y - to.y)
  } else {
    (area * (from.y - to.y), area * (to.x - from.x))
  }

  HalfPlane { dx, dy, limit: dx * point.x + dy * point.y - 1 }
}

proof fn near_is_short_of_far(
  tolerance: Tolerance,
  near: Point,
  far: Point,
  from: Point,
  to: Point,
) {
  require tolerance.is_near(near, from, to), not tolerance.is_near(far, from, to)
  claim short_of(far, from, to).holds(near)

  if exact_dot(from, to, far) <= 0 {
    short_before(tolerance, near, far, from, to)
  } else if exact_dot(to, from, far) <= 0 {
    near_either_way(tolerance, near, from, to)
    short_before(tolerance, near, far, to, from)
  } else {
    short_beside(tolerance, near, far, from, to)
  }
}

proof fn near_either_way(tolerance: Tolerance, point: Point, from: Point, to: Point) {
  require tolerance.is_near(point, from, to)
  claim tolerance.is_near(point, to, from)

  prove exact_dot(from, to, point) + exact_dot(to, from, point) == exact_dot(from, to, to)
  prove exact_dot(from, to, to) == exact_dot(to, from, from)
  prove from == to or exact_dot(from, to, to) > 0
  prove exact_cross(to, from, point) == -exact_cross(from, to, point)
}

proof fn short_before(tolerance: Tolerance, near: Point, far: Point, from: Point, to: Point) {
  require tolerance.is_near(near, from, to), exact_dot(from, to, far) <= 0
  require not tolerance.covers(exact_dot(from, far, far), 1)
  claim exact_dot(from, far, near) < exact_dot(from, far, far)

  (x, y) = (far.x - from.x, far.y - from.y)
  if exact_dot(from, to, near) <= 0 {
    covered_is_less(tolerance, exact_dot(from, near, near), exact_dot(from, far, far), 1)
    shorter_falls_short(near.x - from.x, near.y - from.y, x, y)
  } else if exact_dot(to, from, near) <= 0 {
    covered_is_less(tolerance, exact_dot(to, near, near), exact_dot(from, far, far), 1)
    shorter_falls_short(near.x - to.x, near.y - to.y, x, y)
  } else {
    // Measure along the edge and across it, which multiplies each distance by its length.
    (along, across) = (exact_dot(from, to, far), exact_cross(from, to, far))
    (area, scale) = (exact_cross(from, to, near), exact_dot(from, to, to))
    dot_along_edge(from, to, far, far)
    dot_along_edge(from, to, far, near)
    prove scale == exact_dot(from, to, near) + exact_dot(to, from, near)
    covers_scaled(tolerance, exact_dot(from, far, far), scale)
    covered_is_less(tolerance, area * area, along * along + across * across, scale)
    shorter_falls_short(0, area, along, across)
    prove along * exact_dot(from, to, near) <= 0
    prove scale * exact_dot(from, far, near) < scale * exact_dot(from, far, far)
  }
}

proof fn short_beside(tolerance: Tolerance, near: Point, far: Point, from: Point, to: Point) {
  require tolerance.is_near(near, from, to), not tolerance.is_near(far, from, to)
  require exact_dot(from, to, far) > 0, exact_dot(to, from, far) > 0
  claim exact_cross(from, to, near) * exact_cross(from, to, far)
    < exact_cross(from, to, far) * exact_cross(from, to, far)

  (area, across) = (exact_cross(from, to, near), exact_cross(from, to, far))
  scale = exact_dot(from, to, to)
  prove scale == exact_dot(from, to, far) + exact_dot(to, from, far)
  if exact_dot(from, to, near) <= 0 {
    near_end_is_near_line(tolerance, near, from, to)
  } else if exact_dot(to, from, near) <= 0 {
    prove scale == exact_dot(to, from, from) and exact_cross(to, from, near) == -area
    near_end_is_near_line(tolerance, near, to, from)
  }

  covered_is_less(tolerance, area * area, across * across, scale)
  shorter_falls_short(0, area, 0, across)
}

proof fn near_end_is_near_line(tolerance: Tolerance, point: Point, from: Point, to: Point) {
  require exact_dot(from, to, to) > 0, tolerance.covers(exact_dot(from, point, point), 1)
  claim tolerance.covers(
    exact_cross(from, to, point) * exact_cross(from, to, point),
    exact_dot(from, to, to),
  )

  (area, scale) = (exact_cross(from, to, point), exact_dot(from, to, to))
  dot_along_edge(from, to, point, point)
  covers_scaled(tolerance, exact_dot(from, point, point), scale)
  prove area * area <= scale * exact_dot(from, point, point)
  covers_greater(tolerance, area * area, scale * exact_dot(from, point, point), scale)
}

proof fn dot_along_edge(from: Point, to: Point, a: Point, b: Point) {
  claim exact_dot(from, to, to) * exact_dot(from, a, b)
    == exact_dot(from, to, a) * exact_dot(from, to, b)
      + exact_cross(from, to, a) * exact_cross(from, to, b)
}

proof fn shorter_falls_short(x: Int, y: Int, far_x: Int, far_y: Int) {
  require x * x + y * y < far_x * far_x + far_y * far_y
  claim x * far_x + y * far_y < far_x * far_x + far_y * far_y

  prove (x - far_x) * (x - far_x) + (y - far_y) * (y - far_y) >= 0
}

proof fn covered_is_less(tolerance: Tolerance, a: Int, b: Int, denominator: Int) {
  require tolerance.covers(a, denominator), not tolerance.covers(b, denominator)
  claim a < b
}

proof fn covers_scaled(tolerance: Tolerance, square: Int, scale: Int) {
  require scale > 0
  claim tolerance.covers(scale * square, scale) == tolerance.covers(square, 1)
}
