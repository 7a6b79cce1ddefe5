// Groups a grid's cells into regions.

part proofs/regions

import graph { UnionFind }

import ./corners { Link }
import ./geometry { Point }
import ./grid { Grid }
import ./rings { Hole, Ring, link_between_equals }
import ./proofs/paths { id_at }

// A position in the list of regions, which are in the reading order of their first cells.
pub type RegionId = Size

// As many cells of one label as are connected to each other.
pub data Region<L> {
  label: L,
  area: Size,    // The number of cells.
  start: Point,  // The first cell in reading order.
  outer: Ring = [],
  holes: List<Hole> = [],    // In the reading order of their first cells.
  parent: RegionId? = none,  // The innermost region that has this one in a hole.
}

// Returns the regions, and a grid that says which region each cell is in.
pub fn find<L: Equal + Copy>(grid: Grid<L>, links: [Link]) -> (List<Region<L>>, Grid<RegionId>) {
  proved require corners.links_only_equals(grid, links)
  claim describes(result.0, result.1, grid)
  claim is_finest_grouping(result.1.cells, grid, links)
  claim are_in_reading_order(result.0, result.1)
  claim every region in result.0 {
    region.outer.is_empty() and region.holes.is_empty() and region.parent is none
  }

  var ids = region_ids(grid, links)
  var regions = List<Region<L>>()
  for at, id in ids {
    invariant every cell in 0..at {
      ids[cell] < regions.size and is_same_label(regions[ids[cell]].label, grid.cells[cell])
    }

    invariant every other, region in regions {
      region.area == ids[..at].count_of(other) and region.area > 0
    }

    invariant every other, region in regions {
      first = region.start.y * grid.width + region.start.x
      0 <= region.start.x < grid.width
        and 0 <= region.start.y < grid.height
        and first < at
        and ids[first] == other
        and identical(region.label, grid.cells[first])
        and every cell in 0..first { ids[cell] < other }
    }

    invariant every region in regions {
      region.outer.is_empty() and region.holes.is_empty() and region.parent is none
    }

    if id == regions.size {
      start = Point { x: at % grid.width, y: at / grid.width }
      regions.push(Region { label: grid.cells[at], area: 0, start })
    } else if regions[id].label != grid.cells[at] {
      spec first = regions[id].start.y * grid.width + regions[id].start.x

      // Only a label with an `==` of its own, such as one that has a tolerance, can get here. No
      // claim needs this step, but README.md's word on that rests on it, so don't prune it.
      prove not is_consistent(grid.cells) by {
        connected_cells_are_equal(ids, grid, links, first, at)
      }

      panic("connected cells have different labels, so their `==` isn't symmetric and transitive")
    }

    regions[id].area += 1
  }

  (regions, grid.with_cells(ids))
}

// Returns the region that a cell is in, or none if it's outside the grid.
pub fn region_at(ids: Grid<RegionId>, cell: Point) -> RegionId? {
  claim (result else -1) == id_at(ids, cell.x, cell.y)

  try ids.get(cell.x, cell.y)
}

// Returns the id of each cell's region. Ids first appear in the order 0, 1, 2 and so on.
fn region_ids<L: Equal>(grid: Grid<L>, links: [Link]) -> List<RegionId> {
  proved require corners.links_only_equals(grid, links)
  claim result.size == grid.cells.size
  claim is_finest_grouping(result, grid, links)

  var ids = number_runs(grid)
  last_run = ids.last() else return ids
  id_of_run = number_sets(join_runs(grid, links, ids).labels(last_run + 1))
  spec runs = ids
  for at in 0..ids.size {
    invariant ids.size == runs.size
    invariant every cell in 0..ids.size {
      ids[cell] == if cell < at { id_of_run[runs[cell]] } else { runs[cell] }
    }

    ids[at] = id_of_run[ids[at]]
  }

  ids
}

// Returns the number of each cell's run, which is a stretch of one label within a row.
fn number_runs<L: Equal>(grid: Grid<L>) -> List<Size> {
  claim result.size == grid.cells.size
  claim every run in result { run <= result[result.size - 1] }
  claim every other: List<Size> {
    if keeps_rows_together(other, grid) { never_mixes(result, other) }
  }

  claim keeps_rows_together(result, grid)

  var runs = List<Size>(), count: Size = 0, x: Size = 0
  for at, label in grid.cells {
    invariant grid.width > 0 and x == at % grid.width or grid.cells.size == 0
    invariant at == 0 or runs[at - 1] == count - 1

    if x == 0 or grid.cells[at - 1] != label { count += 1 }
    runs.push(count - 1)
    x = if x + 1 == grid.width { 0 } else { x + 1 }
  }

  runs
}

// Puts each run in one set with those that it connects to in the row above.
fn join_runs<L: Equal>(grid: Grid<L>, links: [Link], runs: [Size]) -> UnionFind {
  proved require corners.links_only_equals(grid, links)
  proved require runs.size == grid.cells.size
  claim every other: List<Size> {
    if keeps_together(other, grid, links) and never_mixes(runs, other) {
      sets_never_mix(result, runs, other)
    }
  }

  claim every at in grid.width..runs.size { is_joined_upward(result, runs, grid, links, at) }

  var sets = UnionFind.new(), last_joined: (Size, Size)? = none
  for at in grid.width..runs.size {
    invariant if last_joined is some((upper, lower)) { same_set(sets, upper, lower) }
    invariant every other: List<Size> {
      if keeps_together(other, grid, links) and never_mixes(runs, other) {
        sets_never_mix(sets, runs, other)
      }
    }

    invariant every done in grid.width..at { is_joined_upward(sets, runs, grid, links, done) }

    above = at - grid.width

    // Two runs only need joining in the first column that they share.
    pair = (runs[above], runs[at])
    if last_joined != pair and grid.cells[above] == grid.cells[at] {
      _ = sets.union(runs[above], runs[at])
      last_joined = pair
    }

    match links[at] {
      :unlinked => {}
      :falling => _ = sets.union(runs[above - 1], runs[at])
      :rising => _ = sets.union(runs[above], runs[at - 1])
    }
  }

  sets
}

// Given the smallest member of each number's set, numbers the sets from 0 in order of appearance.
fn number_sets(smallest: [Size]) -> List<Size> {
  proved require every member, root in smallest { root <= member and smallest[root] == root }
  claim result.size == smallest.size
  claim every a in 0..result.size {
    every b in 0..result.size { (result[a] == result[b]) == (smallest[a] == smallest[b]) }
  }

  var numbers = List<Size>(), count: Size = 0
  for member, root in smallest {
    invariant every number in numbers { number < count }

    if root == member {
      numbers.push(count)
      count += 1
    } else {
      numbers.push(numbers[root])
    }
  }

  numbers
}

// Each cell is in a region that has its label, and each region's area is its number of cells.
pub spec fn describes<L: Equal>(regions: [Region<L>], ids: Grid<RegionId>, grid: Grid<L>) -> Bool {
  ids.width == grid.width
    and ids.height == grid.height
    and ids.cells.size == grid.cells.size
    and (every at, id in ids.cells {
      id < regions.size and is_same_label(regions[id].label, grid.cells[at])
    })
    and every id, region in regions { region.area > 0 and region.area == ids.cells.count_of(id) }
}

// A NaN isn't equal to itself, but its copy is still the same label.
pub spec fn is_same_label<L: Equal>(a: L, b: L) -> Bool { a == b or identical(a, b) }

// Among these labels, `==` is symmetric and transitive. Every built-in `==` is, even with NaNs.
spec fn is_consistent<L: Equal>(labels: [L]) -> Bool {
  every a in labels {
    every b in labels {
      if a == b {
        b == a and every c in labels { b != c or a == c }
      }
    }
  }
}

// Each cell is in one of the regions. A region's start is one of its cells, and all the cells
// before that are in earlier regions.
pub spec fn are_in_reading_order<L>(regions: [Region<L>], ids: Grid<RegionId>) -> Bool {
  (every x in 0..ids.width {
    every y in 0..ids.height { id_at(ids, x, y) < regions.size }
  }) and every id, region in regions { is_first_cell(region.start, ids, id) }
}

pub spec fn is_first_cell(cell: Point, ids: Grid<RegionId>, id: Int) -> Bool {
  id_at(ids, cell.x, cell.y) == id and every x in 0..ids.width {
    every y in 0..ids.height {
      if y < cell.y or y == cell.y and x < cell.x { id_at(ids, x, y) < id }
    }
  }
}

// Two cells have the same id exactly if they're connected, by any number of steps. That is, the ids
// keep connected cells together, and put no cells together that another such numbering could part.
pub spec fn is_finest_grouping<L: Equal>(ids: [Size], grid: Grid<L>, links: [Link]) -> Bool {
  keeps_together(ids, grid, links) and every other: List<Size> {
    if keeps_together(other, grid, links) { never_mixes(ids, other) }
  }
}

// Each cell has an id, which is that of the cell on its left if their labels are equal.
spec fn keeps_rows_together<L: Equal>(ids: [Size], grid: Grid<L>) -> Bool {
  ids.size == grid.cells.size and every at in 1..ids.size {
    if at % grid.width > 0 and grid.cells[at - 1] == grid.cells[at] { ids[at - 1] == ids[at] }
  }
}

// Equal cells that share a side have the same id, and so do those that a corner links.
spec fn keeps_together<L: Equal>(ids: [Size], grid: Grid<L>, links: [Link]) -> Bool {
  keeps_rows_together(ids, grid) and every at in grid.width..ids.size {
    above = at - grid.width
    (grid.cells[above] != grid.cells[at] or ids[above] == ids[at])
      and (links[at] is not :falling or ids[above - 1] == ids[at])
      and (links[at] is not :rising or ids[above] == ids[at - 1])
  }
}

// Cells that have the same number in one numbering do in the other too.
spec fn never_mixes(numbers: [Size], other: [Size]) -> Bool {
  every a in 0..numbers.size {
    every b in 0..numbers.size {
      if numbers[a] == numbers[b] { other[a] == other[b] }
    }
  }
}

spec fn same_set(sets: UnionFind, a: Int, b: Int) -> Bool {
  sets.smallest_in_set(a) == sets.smallest_in_set(b)
}

spec fn sets_never_mix(sets: UnionFind, runs: [Size], other: [Size]) -> Bool {
  every a in 0..runs.size {
    every b in 0..runs.size {
      if same_set(sets, runs[a], runs[b]) { other[a] == other[b] }
    }
  }
}

spec fn is_joined_upward<L: Equal>(
  sets: UnionFind,
  runs: [Size],
  grid: Grid<L>,
  links: [Link],
  at: Int,
) -> Bool {
  above = at - grid.width
  (grid.cells[above] != grid.cells[at] or same_set(sets, runs[above], runs[at]))
    and (links[at] is not :falling or same_set(sets, runs[above - 1], runs[at]))
    and (links[at] is not :rising or same_set(sets, runs[above], runs[at - 1]))
}

// No region has changed its label, its area or its start.
pub spec fn have_same_cells<L>(now: [Region<L>], before: [Region<L>]) -> Bool {
  now.size == before.size and every id, region in now {
    identical(region.label, before[id].label)
      and region.area == before[id].area
      and region.start == before[id].start
  }
}
