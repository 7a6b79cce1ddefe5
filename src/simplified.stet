// A trace whose chains have been thinned, and the polygons that they make.

import ./geometry { Point }
import ./grid { Grid }
import ./nesting
import ./polygons { after }
import ./regions { Region, RegionId }
import ./rings { Ring }
import ./thinning { SimplifiedChain }

// The same map as a trace, with fewer points.
pub type Simplified<L> {
  // These are the trace's, so a region's area and start are those of its traced cells.
  pub readonly regions: List<Region<L>>,
  pub readonly chains: List<SimplifiedChain>,
  width: Size,
  height: Size,
}
  claim nesting.lists_children(@regions)

// Its edges may slant. A contour's last point joins its first.
pub data SimplifiedPolygon<L> { label: L, outer: List<Point>, holes: List<List<Point>> = [] }

pub fn of<L: Copy>(
  regions: [Region<L>],
  take thinned: List<SimplifiedChain>,
  width: Size,
  height: Size,
) -> Simplified<L> {
  from regions
  proved require nesting.lists_children(regions)
  claim identical(result.regions, regions) and identical(result.chains, old thinned)

  Simplified { regions: copy regions, chains: thinned, width, height }
}

// Returns the regions that nothing surrounds, in order of id.
pub fn Simplified.roots(self) -> List<RegionId> {
  claim result.is_sorted() and every id: RegionId {
    result.count_of(id) == Int(id < @regions.size and @regions[id].parent is none)
  }

  nesting.roots(@regions)
}

// Returns the regions whose parent this one is, in order of id.
pub fn Simplified.children(self, region: RegionId) -> List<RegionId> {
  require region < @regions.size
  claim result.is_sorted() and every id: RegionId {
    result.count_of(id) == Int(id < @regions.size and @regions[id].parent == region)
  }

  nesting.children(@regions, region)
}

// Returns a region's polygon. Each contour has the points that its chains kept, and begins at the
// leftmost point of its top row. The outer one runs clockwise, and holes counterclockwise.
pub fn Simplified.polygon<L: Copy>(self, region: RegionId) -> SimplifiedPolygon<L> {
  require region < @regions.size

  SimplifiedPolygon {
    label: @regions[region].label,
    outer: contour(@regions[region].outer, @chains),
    holes: @regions[region].holes.map(hole => contour(hole.ring, @chains)),
  }
}

// Returns every region's polygon, in the order of the regions.
pub fn Simplified.polygons<L: Copy>(self) -> List<SimplifiedPolygon<L>> {
  List.filled_by(@regions.size, id => @polygon(id))
}

fn contour(ring: Ring, chains: [SimplifiedChain]) -> List<Point> {
  var points = List<Point>()
  for side in ring {
    path = chains[side.chain].points
    last = path.size - 1
    for n in 0..last {
      points.push(path[if side.is_reversed { last - n } else { n }])
    }
  }

  first = points.find_min_by(point => (point.y, point.x)) else panic("a ring isn't empty")
  points[first..] + points[..first]
}

// Returns the area inside the outer contour, less that of the holes, as the nearest float. It's a
// whole number or ends in a half, so that's exact for any grid that fits in memory.
pub fn SimplifiedPolygon.area(self) -> F64 {
  var area = enclosed_area(@outer)
  for hole in @holes { area = area.minus(enclosed_area(hole)) }

  // Like a Polygon's area, it has to fit in an Int.
  F64(2 * i128(Int(area.wholes)) + Int(area.has_half)) / 2.0
}

// The half is kept apart, since twice a hand-made contour's area may not fit in 128 bits.
type Area { wholes: i128 = 0, has_half: Bool = false }

fn Area.minus(self, other: Area) -> Area {
  Area {
    wholes: @wholes - other.wholes - Int(other.has_half and not @has_half),
    has_half: @has_half != other.has_half,
  }
}

// Each edge adds its height times the x of its middle. With no slanted edge, the running total is
// the same as a Polygon's, so it has the same limits.
fn enclosed_area(points: [Point]) -> Area {
  var wholes: i128 = 0, halves: i128 = 0
  for at, from in points {
    to = after(points, at)
    (twice_middle, height) = (i128(from.x) + to.x, i128(to.y) - from.y)
    wholes += (twice_middle >> 1) * height
    halves += (twice_middle & 1) * height
  }

  signed = Area { wholes: wholes + (halves >> 1), has_half: (halves & 1) == 1 }
  if signed.wholes < 0 { Area {}.minus(signed) } else { signed }
}

// Paints a grid of the traced size. Each cell takes the label of the polygon that holds its center,
// and a center that's on an edge goes to the side of greater x.
pub fn Simplified.paint<L: Copy>(self) -> Grid<L> {
  // In reading order, the region's id changes by this much before each cell. The outside counts as
  // 0, and the end of one row is the start of the next. Edges that cross a row between the same two
  // centers add up, so they don't have to be put in order.
  var changes = List.filled(@width * @height + 1, 0)
  for chain in @chains {
    right_less_left = chain.right - (chain.left else 0)
    for at in 1..chain.points.size {
      (from, to) = (chain.points[at - 1], chain.points[at])

      // Going up, the right region is on the side of greater x.
      (top, bottom, change) = if to.y < from.y {
        (to, from, right_less_left)
      } else {
        (from, to, -right_less_left)
      }

      for y in top.y..bottom.y {
        changes[y * @width + first_column_past(top, bottom, y)] += change
      }
    }
  }

  var cells = List<L>(), id = 0
  for change in changes[..@width * @height] {
    id += change
    cells.push(@regions[id].label)
  }

  Grid.new(@width, @height, cells) catch _ { panic("every cell has a label") }
}

// Returns the first cell of row y whose center is on an edge, or on its side of greater x.
fn first_column_past(top: Point, bottom: Point, y: Int) -> Int {
  (run, rise) = (bottom.x - top.x, bottom.y - top.y)

  // The centers are at y + 1/2 and x + 1/2, so everything is doubled.
  top.x + (run * (2 * (y - top.y) + 1) - rise).ceil_div(2 * rise)
}
