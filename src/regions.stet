// Groups a grid's cells into regions.

import graph { UnionFind }

import ./corners { Link }
import ./geometry { Point }
import ./grid { Grid }
import ./rings { Hole, Ring }

// A position in the list of regions, which are in the reading order of their first cells.
pub type RegionId = Size

// As many cells of one label as are connected to each other.
pub data Region<L: Owned> {
  label: L,
  area: Size,    // The number of cells.
  start: Point,  // The first cell in reading order.
  outer: Ring = [],
  holes: List<Hole> = [],    // In the reading order of their first cells.
  parent: RegionId? = none,  // The innermost region that has this one in a hole.
}

// Returns the regions, and a grid that says which region each cell is in.
pub fn find<L: Owned + Equal + Copy>(
  grid: Grid<L>,
  links: [Link],
) -> (List<Region<L>>, Grid<RegionId>) {
  var ids = region_ids(grid, links)
  var regions = List<Region<L>>()
  for at, id in ids {
    if id == regions.size {
      start = Point { x: at % grid.width, y: at / grid.width }
      regions.push(Region { label: grid.cells[at], area: 0, start })
    }

    regions[id].area += 1
  }

  (regions, grid.with_cells(ids))
}

// Returns the region that a cell is in, or none if it's outside the grid.
pub fn region_at(ids: Grid<RegionId>, cell: Point) -> RegionId? { try ids.get(cell.x, cell.y) }

// Returns the id of each cell's region.
fn region_ids<L: Owned + Equal>(grid: Grid<L>, links: [Link]) -> List<RegionId> {
  // A run is a stretch of one label within a row. Each cell first gets the number of its run.
  var ids = List<Size>(), runs = UnionFind.new(), run_count: Size = 0, x: Size = 0
  cells = grid.cells
  for at, label in cells {
    starts_run = x == 0 or cells[at - 1] != label
    if starts_run { run_count += 1 }
    ids.push(run_count - 1)

    if at >= grid.width {
      above = at - grid.width

      // Two runs only need joining in the first column that they share.
      if cells[above] == label and (starts_run or ids[above - 1] != ids[above]) {
        _ = runs.union(ids[above], ids[at])
      }

      match links[at] {
        :unlinked => {}
        :falling => _ = runs.union(ids[above - 1], ids[at])
        :rising => _ = runs.union(ids[above], ids[at - 1])
      }
    }

    x = if x + 1 == grid.width { 0 } else { x + 1 }
  }

  id_of_run = number_sets(runs.labels(run_count))
  for edit id in ids { id = id_of_run[id] }
  ids
}

// Given the smallest member of each number's set, numbers the sets from 0 in order of appearance.
fn number_sets(smallest: [Size]) -> List<Size> {
  var numbers = List<Size>(), count: Size = 0
  for member, root in smallest {
    if root == member {
      numbers.push(count)
      count += 1
    } else {
      numbers.push(numbers[root])
    }
  }

  numbers
}
