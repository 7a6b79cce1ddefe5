// Traces the exact borders of every region in a grid of labels, and paints them back without loss.

pub module

import ./src/borders
import ./src/chains
import ./src/corners { Link }
import ./src/crossings
import ./src/geometry
import ./src/grid
import ./src/nesting
import ./src/painting
import ./src/polygons
import ./src/regions
import ./src/rings
import ./src/simplified
import ./src/thinning
import ./src/tolerances { Tolerance }
import ./src/proofs/enclosing
import ./src/proofs/walls

pub type Border = borders.Border
pub type Chain = chains.Chain
pub type ChainId = chains.ChainId
pub type Contour = polygons.Contour
pub type Grid<L> = grid.Grid<L>
pub type GridError = grid.GridError
pub type Hole = rings.Hole
pub type PaintError = painting.PaintError
pub type Point = geometry.Point
pub type Polygon<L> = polygons.Polygon<L>
pub type Region<L> = regions.Region<L>
pub type RegionId = regions.RegionId
pub type Ring = rings.Ring
pub type Side = rings.Side
pub type Simplified<L> = simplified.Simplified<L>
pub type SimplifiedChain = thinning.SimplifiedChain
pub type SimplifiedPolygon<L> = simplified.SimplifiedPolygon<L>
pub type ToleranceError = tolerances.ToleranceError

// The regions of a grid, and the borders between them.
pub type Outlines<L> {
  pub readonly regions: List<Region<L>>,
  pub readonly chains: List<Chain>,
  pub readonly borders: List<Border>,  // One for each pair of neighbors, in order of their ids.
  region_ids: Grid<RegionId>,
}
  claim regions.are_in_reading_order(@regions, @region_ids)
  claim every id, region in @regions { region.area == @region_ids.cells.count_of(id) }
  claim chains.are_borders_of(@chains, @region_ids)
  claim rings.use_each_side_once(@regions, @chains)
  claim @regions.all(region => rings.has_closed_rings(region, @chains))
  claim @regions.all(region => enclosing.has_rings_the_right_way(region, @chains, @region_ids))
  claim walls.are_nearest_walls(@regions, @region_ids)
  claim nesting.lists_children(@regions)
  claim borders.adds_up(@borders, @chains)

// Traces a grid in which cells only connect by their sides.
pub fn trace<L: Equal + Copy>(labels: Grid<L>) -> Outlines<L> {
  claim result.has_regions_of(labels, corners.apart(labels))

  trace_with_links(labels, corners.apart(labels))
}

// Traces a grid in which cells also connect by their corners. Where two labels meet in a
// checkerboard, the one with the higher rank connects, and in a tie neither does.
pub fn trace_connecting_corners<L: Equal + Copy, Rank: Ordered>(
  labels: Grid<L>,
  rank: pure fn(L) -> Rank,
) -> Outlines<L> {
  claim result.has_regions_of(labels, corners.ranked(labels, rank))

  trace_with_links(labels, corners.ranked(labels, rank))
}

fn trace_with_links<L: Equal + Copy>(labels: Grid<L>, links: [Link]) -> Outlines<L> {
  proved require corners.links_only_equals(labels, links)
  claim result.has_regions_of(labels, links)

  var (found, region_ids) = regions.find(labels, links)
  followed = chains.follow_cracks(region_ids)
  rings.assemble(edit found, followed, region_ids, links)
  prove every id, region in found {
    enclosing.has_rings_the_right_way(region, followed, region_ids)
  } by {
    enclosing.rings_run_the_right_way(found, id, followed, region_ids, labels, links)
  }

  spec assembled = found
  nesting.nest(edit found, followed)
  proof regions.linked_cells_share_region(region_ids, labels, links)
  proof walls.parents_are_nearest_walls(found, assembled, followed, region_ids, links)
  Outlines { regions: found, borders: borders.measure(followed), chains: followed, region_ids }
}

// Returns the region of the cell in column x of row y, or none if that's outside the grid.
pub fn Outlines.region_at(self, x: Int, y: Int) -> RegionId? {
  spec ids = @region_ids
  claim if 0 <= x < ids.width and 0 <= y < ids.height {
    result == ids.cells[y * ids.width + x]
  } else {
    result is none
  }

  try @region_ids.get(x, y)
}

// Returns the regions that nothing surrounds, in order of id.
pub fn Outlines.roots(self) -> List<RegionId> {
  claim result.is_sorted() and every id: RegionId {
    result.count_of(id) == Int(id < @regions.size and @regions[id].parent is none)
  }

  nesting.roots(@regions)
}

// Returns the regions whose parent this one is, in order of id.
pub fn Outlines.children(self, region: RegionId) -> List<RegionId> {
  require region < @regions.size
  claim result.is_sorted() and every id: RegionId {
    result.count_of(id) == Int(id < @regions.size and @regions[id].parent == region)
  }

  nesting.children(@regions, region)
}

// Returns the number of cell sides between two regions. It's 0 if they only touch at a corner.
pub fn Outlines.shared_length(self, a: RegionId, b: RegionId) -> Size {
  require a < @regions.size, b < @regions.size
  claim result == borders.chained_length(@chains, min(a, b), max(a, b))
  claim result == borders.sides_between(@region_ids, a, b)

  proof borders.chains_count_sides(@chains, @region_ids, a, b)
  borders.length_between(@borders, a, b)
}

// Returns a region's polygon. Each contour begins at the leftmost point of its top row, and has a
// point at each turn and each junction. The outer one runs clockwise, and holes counterclockwise.
pub fn Outlines.polygon<L: Copy>(self, region: RegionId) -> Polygon<L> {
  require region < @regions.size
  claim @is_polygon_of(result, region)

  drawn = polygons.of_region(@regions[region], @chains)
  proof polygons.drawn_is_outline(drawn, @regions, region, @chains, @region_ids)
  proof polygons.area_is_cell_count(drawn, @regions, region, @chains, @region_ids)
  drawn
}

// Returns every region's polygon, in the order of the regions.
pub fn Outlines.polygons<L: Copy>(self) -> List<Polygon<L>> {
  claim result.size == @regions.size and every id, polygon in result { @is_polygon_of(polygon, id) }

  List.filled_by(@regions.size, id => @polygon(id))
}

// Returns the same map with fewer points, and no traced border farther from it than the tolerance,
// which is in cells. Points stay wherever a region would vanish or a border would cross or jump
// over another. It only fails if the tolerance is negative, infinite or NaN.
pub fn Outlines.simplify<L: Copy>(self, tolerance: F64) -> Simplified<L> fails ToleranceError {
  claim fails == (tolerance < 0.0 or tolerance == F64.infinity() or tolerance.is_nan())
  claim if succeeds {
    identical(result.regions, @regions)
      and result.chains.size == @chains.size
      and every id, chain in @chains {
        thinning.is_thinned_chain(chain, result.chains[id], Tolerance(tolerance))
      }
  }

  exact = Tolerance(tolerance)
  of_chains = List<read Tolerance>.filled(@chains.size, exact)
  thinned = thinning.thin(@chains, @region_ids.width, of_chains)
  simplified.of(@regions, thinned, @region_ids.width, @region_ids.height)
}

// The same, with a tolerance for each label. A border between two regions takes the smaller of
// theirs, so no outline moves farther than its label allows. It only fails if a region's tolerance
// is negative, infinite or NaN, and the error is for the first such region.
pub fn Outlines.simplify_by_label<L: Copy>(self, tolerance: pure fn(L) -> F64) -> Simplified<L>
    fails ToleranceError {
  claim succeeds == every region in @regions { tolerances.is_valid(tolerance(region.label)) }
  claim if fails error {
    any id, region in @regions {
      tolerances.is_error_for(error, tolerance(region.label))
        and every earlier in 0..id { tolerances.is_valid(tolerance(@regions[earlier].label)) }
    }
  }

  claim if succeeds {
    identical(result.regions, @regions) and result.chains.size == @chains.size
  }

  // Every chain of a region's outline stays within that region's tolerance.
  claim if succeeds {
    every id, chain in @chains {
      every owner, region in @regions {
        if chain.left == owner or chain.right == owner {
          thinning.is_thinned_chain(chain, result.chains[id], Tolerance(tolerance(region.label)))
        }
      }
    }
  }

  of_regions = @regions.map(region => Tolerance(tolerance(region.label)))
  thinned = thinning.thin_by_region(@chains, @region_ids.width, of_regions)
  simplified.of(@regions, thinned, @region_ids.width, @region_ids.height)
}

// Paints polygons into a new grid. A polygon covers the cells that are inside an odd number of its
// contours, whichever way round they run. The order of the polygons doesn't matter, since it fails
// if two cover one cell. It also fails if none covers a cell, unless you give a background. With
// optional labels, none gives no background, and `some(missing)` gives the missing label.
pub fn paint<L: Copy>(
  shapes: [Polygon<L>],
  width: Size,
  height: Size,
  background: L? = none,
) -> Grid<L> fails PaintError {
  claim if succeeds {
    result.width == width and result.height == height and painting.shows(result, shapes, background)
  }

  claim if succeeds {
    shapes.all(shape => crossings.is_inside(shape, width, height))
  }

  claim if fails error {
    painting.is_first_fault(error, shapes, width, height, background)
  }

  painting.paint(shapes, width, height, background)
}

spec fn Outlines.has_regions_of<L: Equal>(self, labels: Grid<L>, links: [Link]) -> Bool {
  @describes(labels) and regions.is_finest_grouping(@region_ids.cells, labels, links)
}

internal spec fn Outlines.describes<L: Equal>(self, labels: Grid<L>) -> Bool {
  regions.describes(@regions, @region_ids, labels)
}

internal spec fn Outlines.ids(self) -> Grid<RegionId> { @region_ids }

spec fn Outlines.is_polygon_of(self, polygon: Polygon<L>, id: Int) -> Bool {
  0 <= id < @regions.size
    and identical(polygon.label, @regions[id].label)
    and polygons.is_outline_of(polygon, @region_ids, id)
    and polygons.exact_area(polygon) == @regions[id].area
}
