// A slow model of what makes simplified chains the same map. It follows the rules in NOTES.md,
// tries every pair of edges, and shares no code with the package.

import outlines { Outlines, Point, Ring }

// Each chain's points, by the chain's id.
pub type Paths = List<List<Point>>

type Edge { from: Point, to: Point }

fn edges_of(path: [Point]) -> List<Edge> {
  List.filled_by(path.size - 1, at => Edge { from: path[at], to: path[at + 1] })
}

// It's positive if the point is on the edge's right hand, and 0 if it's on its line.
fn Edge.side_of(self, point: Point) -> Int {
  ((@to.x - @from.x) * (point.y - @from.y) - (@to.y - @from.y) * (point.x - @from.x)).sign()
}

fn Edge.has_between_ends(self, point: Point) -> Bool {
  @side_of(point) == 0
    and (point.x - @from.x) * (point.x - @to.x) + (point.y - @from.y) * (point.y - @to.y) < 0
}

// Returns true if two edges meet anywhere but at an end of both.
fn clash(a: Edge, b: Edge) -> Bool {
  a.side_of(b.from) * a.side_of(b.to) < 0 and b.side_of(a.from) * b.side_of(a.to) < 0
    or a.has_between_ends(b.from)
    or a.has_between_ends(b.to)
    or b.has_between_ends(a.from)
    or b.has_between_ends(a.to)
    or a == b
    or a == Edge { from: b.to, to: b.from }
}

// Returns true if a point is at most this many quarters of a cell from the nearest point of an
// edge.
pub fn is_near(point: Point, from: Point, to: Point, quarters: Int) -> Bool {
  (dx, dy) = (to.x - from.x, to.y - from.y)
  whole = max(dx * dx + dy * dy, 1)

  // The nearest point is along / whole of the way, so the way to it is multiplied by whole.
  along = ((point.x - from.x) * dx + (point.y - from.y) * dy).clamp(0, whole)
  (x, y) = ((point.x - from.x) * whole - along * dx, (point.y - from.y) * whole - along * dy)
  16 * (x * x + y * y) <= (quarters * whole).pow(2)
}

// Returns a ring's points, with its first again at the end.
pub fn joined(ring: Ring, paths: Paths) -> List<Point> {
  var points = List<Point>()
  for side in ring {
    _ = points.pop()
    points += if side.is_reversed { paths[side.chain].reversed() } else { paths[side.chain] }
  }

  points
}

// The edges of a region's rings, with the region on their right.
pub type Shape { edges: List<Edge> }

pub fn shapes(traced: Outlines<Int>, paths: Paths) -> List<Shape> {
  traced.regions.map(region => {
    rings = [region.outer] + region.holes.map(hole => hole.ring)
    Shape { edges: rings.flat_map(ring => edges_of(joined(ring, paths))) }
  })
}

pub fn Shape.twice_area(self) -> Int {
  @edges.sum(edge => edge.from.x * edge.to.y - edge.to.x * edge.from.y)
}

// Points that are tested against a shape are in units of 1 / scale. That's fine enough that a step
// of an edge's own length in them, away from its middle, passes no other edge.
const scale = 1 << 20

fn scaled(point: Point) -> Point { Point { x: point.x * scale, y: point.y * scale } }

// Returns true if the way left from a point crosses an odd number of edges.
fn Shape.holds(self, point: Point) -> Bool {
  crossed = @edges.count(edge => {
    (top, bottom) = if edge.from.y < edge.to.y {
      (edge.from, edge.to)
    } else {
      (edge.to, edge.from)
    }

    down = Edge { from: scaled(top), to: scaled(bottom) }
    down.from.y <= point.y < down.to.y and down.side_of(point) < 0
  })

  crossed % 2 == 1
}

// The center is moved a hair toward greater x, which takes it off any edge.
pub fn Shape.holds_center(self, x: Int, y: Int) -> Bool {
  @holds(Point { x: x * scale + scale / 2 + 1, y: y * scale + scale / 2 })
}

// Returns a point that's just beside an edge's middle, on its right if hand is 1, or left if -1.
fn Edge.beside(self, hand: Int) -> Point {
  Point {
    x: (@from.x + @to.x) * scale / 2 - hand * (@to.y - @from.y),
    y: (@from.y + @to.y) * scale / 2 + hand * (@to.x - @from.x),
  }
}

// Returns true if no edge of one chain meets another edge, except at an end of both.
pub fn is_clear(paths: Paths, chain: Size) -> Bool {
  own = edges_of(paths[chain])
  every id, path in paths {
    every at in 0..path.size - 1 {
      other = Edge { from: path[at], to: path[at + 1] }
      every own_at, edge in own { (id == chain and at == own_at) or not clash(edge, other) }
    }
  }
}

// Returns true if every region has some area, and each edge has its chain's regions beside it, and
// no others. Where no edges cross, what's beside an edge's middle is beside all of it.
pub fn has_its_regions(traced: Outlines<Int>, paths: Paths) -> Bool {
  all = shapes(traced, paths)
  all.all(shape => shape.twice_area() > 0) and every id, chain in traced.chains {
    edges_of(paths[id]).all(edge => every region, shape in all {
      shape.holds(edge.beside(1)) == (chain.right == region)
        and shape.holds(edge.beside(-1)) == (chain.left == region)
    })
  }
}
