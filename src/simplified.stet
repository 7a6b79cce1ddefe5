// A trace whose chains have been thinned, and the polygons that they make.

import ./geometry { Point }
import ./grid { Grid }
import ./nesting
import ./polygons
import ./regions { Region, RegionId }
import ./rings { Ring }
import ./slanted_areas
import ./slanted_painting
import ./thinning { SimplifiedChain }

// The same map as a trace, with fewer points.
pub type Simplified<L> {
  // These are the trace's, so a region's area and start are those of its traced cells.
  pub readonly regions: List<Region<L>>,
  pub readonly chains: List<SimplifiedChain>,
  width: Size,
  height: Size,
}
  claim nesting.lists_children(@regions)

// Its edges may slant. A contour's last point joins its first.
pub data SimplifiedPolygon<L> { label: L, outer: List<Point>, holes: List<List<Point>> = [] }

pub fn of<L: Copy>(
  regions: [Region<L>],
  take thinned: List<SimplifiedChain>,
  width: Size,
  height: Size,
) -> Simplified<L> {
  from regions
  proved require nesting.lists_children(regions)
  claim identical(result.regions, regions) and identical(result.chains, old thinned)

  Simplified { regions: copy regions, chains: thinned, width, height }
}

// Returns the regions that nothing surrounds, in order of id.
pub fn Simplified.roots(self) -> List<RegionId> {
  claim result.is_sorted() and every id: RegionId {
    result.count_of(id) == Int(id < @regions.size and @regions[id].parent is none)
  }

  nesting.roots(@regions)
}

// Returns the regions whose parent this one is, in order of id.
pub fn Simplified.children(self, region: RegionId) -> List<RegionId> {
  require region < @regions.size
  claim result.is_sorted() and every id: RegionId {
    result.count_of(id) == Int(id < @regions.size and @regions[id].parent == region)
  }

  nesting.children(@regions, region)
}

// Returns a region's polygon. Each contour has the points that its chains kept, and begins at the
// leftmost point of its top row. The outer one runs clockwise, and holes counterclockwise.
pub fn Simplified.polygon<L: Copy>(self, region: RegionId) -> SimplifiedPolygon<L> {
  require region < @regions.size

  SimplifiedPolygon {
    label: @regions[region].label,
    outer: contour(@regions[region].outer, @chains),
    holes: @regions[region].holes.map(hole => contour(hole.ring, @chains)),
  }
}

// Returns every region's polygon, in the order of the regions.
pub fn Simplified.polygons<L: Copy>(self) -> List<SimplifiedPolygon<L>> {
  List.filled_by(@regions.size, id => @polygon(id))
}

fn contour(ring: Ring, chains: [SimplifiedChain]) -> List<Point> {
  var points = List<Point>()
  for side in ring {
    polygons.add_side(edit points, side, chains[side.chain].points)
  }

  polygons.from_top_left(points)
}

// Returns the area inside the outer contour, less that of the holes, as the nearest float. It's a
// whole number or ends in a half, so that's exact for any grid that fits in memory.
pub fn SimplifiedPolygon.area(self) -> F64 { slanted_areas.of_polygon(@outer, @holes) }

// Paints a grid of the traced size. Each cell takes the label of the polygon that holds its center,
// and a center that's on an edge goes to the side of greater x.
pub fn Simplified.paint<L: Copy>(self) -> Grid<L> {
  slanted_painting.paint(@regions, @chains, @width, @height)
}
