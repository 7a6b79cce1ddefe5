// A region's outline as plain points, which no longer needs the chains.

import ./chains { Chain }
import ./geometry { Point }
import ./regions { Region }
import ./rings { Ring }

// A closed path along the lines between cells. Its last point joins its first.
pub type Contour = List<Point> where is_rectilinear(it), "has a slanted edge"

pub data Polygon<L> { label: L, outer: Contour, holes: List<Contour> = [] }

fn is_rectilinear(points: [Point]) -> Bool {
  every at, from in points { is_in_line(from, after(points, at)) }
}

fn is_in_line(a: Point, b: Point) -> Bool { a.x == b.x or a.y == b.y }

// Returns the point that comes after the one at this position, going round.
pub fn after(points: [Point], at: Size) -> Point {
  points[if at + 1 == points.size { 0 } else { at + 1 }]
}

pub fn of_region<L: Copy>(region: Region<L>, chains: [Chain]) -> Polygon<L> {
  Polygon {
    label: region.label,
    outer: contour(region.outer, chains),
    holes: region.holes.map(hole => contour(hole.ring, chains)),
  }
}

// Junctions are kept even where the ring goes straight on. Neighbors then have the same points
// along their border, so no sliver opens between them when a map is projected.
fn contour(ring: Ring, chains: [Chain]) -> Contour {
  var points = List<Point>()
  for side in ring {
    for n in 0..chains[side.chain].points.size - 1 { points.push(side.point(chains, n)) }
  }

  first = points.find_min_by(point => (point.y, point.x)) else panic("a ring isn't empty")
  points[first..] + points[..first]
}

// Returns the area inside the outer contour, less that of the holes, from the points alone.
pub fn Polygon.area(self) -> Int {
  Int(enclosed_area(@outer) - @holes.sum(hole => enclosed_area(hole)))
}

// A long, thin shape has a small area, which is the difference of terms that an Int can't hold.
fn enclosed_area(points: Contour) -> i128 {
  var signed: i128 = 0
  for at, from in points {
    signed += i128(from.x) * (i128(after(points, at).y) - from.y)
  }

  signed.abs()
}
