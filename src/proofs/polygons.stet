// Why a polygon that's drawn from a region's rings covers just that region's cells.

part of polygons

pub spec fn is_drawn_from<L>(polygon: Polygon<L>, region: Region<L>, chains: [Chain]) -> Bool {
  identical(polygon.label, region.label)
    and follows(polygon.outer, region.outer, chains)
    and polygon.holes.size == region.holes.size
    and every at, hole in polygon.holes { follows(hole, region.holes[at].ring, chains) }
}

// The contour takes the same steps as the ring.
spec fn follows(points: [Point], ring: [Side], chains: [Chain]) -> Bool {
  paths.is_unslanted_path(closed(points))
    and points.all(point => is_on_a_chain(point, chains))
    and every step: Step {
      passes(closed(points), step) == ring_passes(ring, chains, step)
    }
}

spec fn is_on_a_chain(point: Point, chains: [Chain]) -> Bool {
  chains.any(chain => chain.points.has(point))
}

proof fn passes_rotated(points: [Point], first: Int, step: Step) {
  require 0 <= first < points.size
  claim passes(closed(points[first..] + points[..first]), step) == passes(closed(points), step)

  (a, b) = (points[..first], points[first..])
  if first == 0 { return }
  paths.passes_extended(a, b + [a[0]], step)
  paths.passes_extended(b, a + [b[0]], step)
}

proof fn stays_within(points: [Point], ring: [Side], chains: [Chain], ids: Grid<RegionId>) {
  require follows(points, ring, chains), are_borders_of(chains, ids)
  claim is_within(points, ids.width, ids.height)
    and is_within(closed(points), ids.width, ids.height)
}

proof fn winds_as_its_ring(
  points: [Point],
  ring: [Side],
  chains: [Chain],
  ids: Grid<RegionId>,
  x: Int,
  y: Int,
) {
  require follows(points, ring, chains), are_borders_of(chains, ids)
  decreases max(x + 1, 0)
  claim winding.winding(closed(points), x, y) == ring_winding(ring, chains, x, y)

  if x < 0 {
    winding.starts_at_zero(closed(points), ids.width, ids.height, x, y)
  } else {
    winds_as_its_ring(points, ring, chains, ids, x - 1, y)
    winding.changes_at_left(closed(points), x, y)
    winding.ring_changes_at_left(ring, chains, ids, x, y)
  }
}

// Each edge that painting counts adds one to the winding number, or takes one from it.
proof fn edges_match_winding(points: [Point], edges: Int, x: Int, y: Int) {
  require 0 <= edges <= points.size, points.size > 0
  claim (
    range_list(0, edges).count(edge => is_left_of(points, edge, x, y))
      + winding.winding(closed(points)[..edges + 1], x, y)
  ) % 2 == 0

  if edges > 0 { edges_match_winding(points, edges - 1, x, y) }
}

proof fn edges_match_ring(
  points: [Point],
  ring: [Side],
  chains: [Chain],
  ids: Grid<RegionId>,
  x: Int,
  y: Int,
) {
  require follows(points, ring, chains), are_borders_of(chains, ids)
  claim (edges_left_of(points, x, y) + ring_winding(ring, chains, x, y)) % 2 == 0

  winds_as_its_ring(points, ring, chains, ids, x, y)
  if points.size > 0 { edges_match_winding(points, points.size, x, y) }
}

proof fn holes_match_rings(
  contours: [Contour],
  holes: [rings.Hole],
  chains: [Chain],
  ids: Grid<RegionId>,
  x: Int,
  y: Int,
) {
  require are_borders_of(chains, ids), contours.size == holes.size
  require every at, each in contours { follows(each, holes[at].ring, chains) }
  claim (contours.sum(each => edges_left_of(each, x, y)) + holes_winding(holes, chains, x, y)) % 2
    == 0

  if holes.size > 0 {
    last = holes.size - 1
    holes_match_rings(contours[..last], holes[..last], chains, ids, x, y)
    edges_match_ring(contours[last], holes[last].ring, chains, ids, x, y)
  }
}

proof fn holes_pass_as_rings(
  contours: [Contour],
  holes: [rings.Hole],
  chains: [Chain],
  step: Step,
) {
  require contours.size == holes.size,
    every at, each in contours { follows(each, holes[at].ring, chains) }
  claim contours.sum(each => passes(closed(each), step)) == holes_passes(holes, chains, step)

  if holes.size > 0 {
    holes_pass_as_rings(contours[..holes.size - 1], holes[..holes.size - 1], chains, step)
  }
}

pub proof fn drawn_is_outline<L>(
  polygon: Polygon<L>,
  regions: [Region<L>],
  id: Int,
  chains: [Chain],
  ids: Grid<RegionId>,
) {
  require are_borders_of(chains, ids), use_each_side_once(regions, chains)
  require 0 <= id < regions.size, is_drawn_from(polygon, regions[id], chains)
  claim is_outline_of(polygon, ids, id)

  region = regions[id]

  prove every x in 0..ids.width {
    every y in 0..ids.height { covers(polygon, x, y) == (id_at(ids, x, y) == id) }
  } by {
    edges_match_ring(polygon.outer, region.outer, chains, ids, x, y)
    holes_match_rings(polygon.holes, region.holes, chains, ids, x, y)
    winding.rings_enclose_region(regions, id, chains, ids, x, y)
  }

  prove every step: Step {
    passes(closed(polygon.outer), step) + polygon.holes.sum(hole => passes(closed(hole), step))
      == Int(step.right(ids) == id and step.left(ids) != id)
  } by {
    holes_pass_as_rings(polygon.holes, region.holes, chains, step)
    winding.rings_take_each_crack(regions, id, chains, ids, step)
  }
}
