// A region's outline as plain points, which no longer needs the chains.

part proofs/areas, proofs/polygons

import ./chains { Chain, are_borders_of }
import ./crossings { covers, edges_left_of, is_inside, is_left_of }
import ./geometry { Point }
import ./grid { Grid }
import ./regions { Region, RegionId }
import ./rings { Ring, Side, has_closed_rings, is_closed, next_in, use_each_side_once }
import ./proofs/enclosing { encloses_regions, has_rings_the_right_way }
import ./proofs/paths { Step, id_at, is_within, passes }
import ./proofs/tallies { tally, tally_adds, tally_of_box, tally_same }
import ./proofs/winding { holes_passes, holes_winding, ring_passes, ring_winding }

// A closed path along the lines between cells. Its last point joins its first.
pub type Contour = List<Point> where is_unslanted_contour(it), "has a slanted edge"

pub data Polygon<L> { label: L, outer: Contour, holes: List<Contour> = [] }

// No edge slants, including the one from the last point back to the first.
fn is_unslanted_contour(points: [Point]) -> Bool {
  every at, from in points { is_in_line(from, after(points, at)) }
}

fn is_in_line(a: Point, b: Point) -> Bool { a.x == b.x or a.y == b.y }

// Returns the point that comes after the one at this position, going round.
pub fn after(points: [Point], at: Size) -> Point {
  points[if at + 1 == points.size { 0 } else { at + 1 }]
}

pub fn of_region<L: Copy>(region: Region<L>, chains: [Chain]) -> Polygon<L> {
  proved require has_closed_rings(region, chains) and chains.all(chain => chain.points.size >= 2)
  claim is_drawn_from(result, region, chains)

  Polygon {
    label: region.label,
    outer: contour(region.outer, chains),
    holes: region.holes.map(hole => contour(hole.ring, chains)),
  }
}

// Junctions are kept even where the ring goes straight on. Neighbors then have the same points
// along their border, so no sliver opens between them when a map is projected.
fn contour(ring: Ring, chains: [Chain]) -> Contour {
  proved require is_closed(ring, chains) and chains.all(chain => chain.points.size >= 2)
  claim follows(result, ring, chains)

  var points = List<Point>()
  for done, side in ring {
    spec reached = ring[if done == ring.size { 0 } else { done }].path(chains)[0]

    invariant (points + [reached])[0] == ring[0].path(chains)[0] and points.size >= done
    invariant points.all(point => is_on_a_chain(point, chains))
    invariant every step: Step {
      passes(points + [reached], step) == ring_passes(ring[..done], chains, step)
    }

    spec before = points
    spec path = side.path(chains)
    add_side(edit points, side, chains[side.chain].points)

    prove side.joins(next_in(ring, done), chains)
    prove points + [next_in(ring, done).path(chains)[0]] == before + path
    prove path.all(point => is_on_a_chain(point, chains))
    prove every step: Step {
      passes(before + path, step) == passes(before + [path[0]], step) + side.passes(chains, step)
    } by {
      paths.passes_extended(before, path, step)
      rings.passes_its_path(side, chains, step)
    }
  }

  from_top_left(points)
}

// Adds a chain's points in one side's order. It leaves out the last, where the next side begins.
pub fn add_side(edit points: List<Point>, side: Side, chain_points: [Point]) {
  spec path = if side.is_reversed { chain_points.reversed() } else { chain_points }
  claim if path.size > 0 { points == old points + path[..path.size - 1] }

  last = chain_points.size - 1
  for n in 0..last {
    points.push(chain_points[if side.is_reversed { last - n } else { n }])
  }
}

// Returns a contour's points in the same order, beginning at the leftmost point of its top row.
pub fn from_top_left(points: [Point]) -> List<Point> {
  claim every step: Step { passes(closed(result), step) == passes(closed(points), step) }

  first = points.find_min_by(point => (point.y, point.x)) else panic("a ring isn't empty")
  prove every step: Step {
    passes(closed(points[first..] + points[..first]), step) == passes(closed(points), step)
  } by {
    passes_rotated(points, first, step)
  }

  points[first..] + points[..first]
}

// Returns the area inside the outer contour, less that of the holes, from the points alone.
pub fn Polygon.area(self) -> Int {
  claim result == exact_area(self)

  Int(enclosed_area(@outer) - @holes.sum(hole => enclosed_area(hole)))
}

// A long, thin shape has a small area, which is the difference of terms that an Int can't hold.
fn enclosed_area(points: Contour) -> i128 {
  claim result == signed_area(closed(points)).abs()

  var signed: i128 = 0
  for at, from in points {
    invariant points.is_empty() and signed == 0
      or points.size > 0 and signed == signed_area(closed(points)[..at + 1])

    signed += i128(from.x) * (i128(after(points, at).y) - from.y)
  }

  signed.abs()
}

// The polygon covers this region's cells and no others. Its contours take each of the region's
// cracks once, with the region on their right, and take no other step.
pub spec fn is_outline_of<L>(polygon: Polygon<L>, ids: Grid<RegionId>, id: Int) -> Bool {
  is_inside(polygon, ids.width, ids.height)
    and (every x in 0..ids.width {
      every y in 0..ids.height { covers(polygon, x, y) == (id_at(ids, x, y) == id) }
    })
    and every step: Step {
      passes(closed(polygon.outer), step) + polygon.holes.sum(hole => passes(closed(hole), step))
        == Int(step.right(ids) == id and step.left(ids) != id)
    }
}

pub spec fn exact_area<L>(polygon: Polygon<L>) -> Int {
  signed_area(closed(polygon.outer)).abs()
    - polygon.holes.sum(hole => signed_area(closed(hole)).abs())
}

// The shoelace formula, for a path with no slanted line. It's positive if the path runs clockwise.
spec fn signed_area(path: [Point]) -> Int {
  if path.size < 2 { return 0 }
  last = path.size - 1
  signed_area(path[..last]) + path[last - 1].x * (path[last].y - path[last - 1].y)
}

// A contour as a path that ends where it began.
pub spec fn closed(points: [Point]) -> [Point] {
  if points.is_empty() { [] } else { points + [points[0]] }
}
