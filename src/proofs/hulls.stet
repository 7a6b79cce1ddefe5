// Why a hull loses nothing by leaving out a point that doesn't stick out past its neighbors.

part of hulls

proof fn dent_is_shielded(a: Point, b: Point, c: Point, flank: Flank) {
  require is_no_later(a, b), is_no_later(b, c)
  require flank.sign * ((b.x - a.x) * (c.y - a.y) - (b.y - a.y) * (c.x - a.x)) <= 0
  claim shields([a, c], [b], flank)

  prove every half: HalfPlane {
    if flank.sign * half.dx >= 0 and half.holds(a) and half.holds(c) { half.holds(b) }
  } by {
    holds_between(half, a, b, c)
  }
}

proof fn holds_between(half: HalfPlane, a: Point, b: Point, c: Point) {
  require is_no_later(a, b), is_no_later(b, c), half.holds(a), half.holds(c)
  require half.dx * ((b.x - a.x) * (c.y - a.y) - (b.y - a.y) * (c.x - a.x)) <= 0
  claim half.holds(b)

  past_a = half.dx * (b.x - a.x) + half.dy * (b.y - a.y)
  past_c = half.dx * (b.x - c.x) + half.dy * (b.y - c.y)

  // A weighted sum of the two isn't positive, so b is no farther out than one of its neighbors.
  prove (c.y - b.y) * past_a + (b.y - a.y) * past_c <= 0
  prove past_a <= 0 or past_c <= 0
}
