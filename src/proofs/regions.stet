// What follows from a region's being connected.

part of regions

// The amount is the same for this cell as for those above it and on its left that are in its
// region, and for the two cells that its corner links.
pub spec fn is_level_at(
  ids: Grid<RegionId>,
  links: [Link],
  amount: fn(Int, Int) -> Int,
  x: Int,
  y: Int,
) -> Bool {
  link = link_between_equals(ids, links, x, y)
  (id_at(ids, x - 1, y) != id_at(ids, x, y) or amount(x - 1, y) == amount(x, y))
    and (id_at(ids, x, y - 1) != id_at(ids, x, y) or amount(x, y - 1) == amount(x, y))
    and (link is not :falling or amount(x - 1, y - 1) == amount(x, y))
    and (link is not :rising or amount(x, y - 1) == amount(x - 1, y))
}

// A region is connected, so an amount that's level at each cell is the same all over it.
pub proof fn is_same_all_over<L: Equal>(
  ids: Grid<RegionId>,
  grid: Grid<L>,
  links: [Link],
  amount: fn(Int, Int) -> Int,
  a: Point,
  b: Point,
) {
  require ids.width == grid.width, ids.height == grid.height
  require corners.links_only_equals(grid, links), is_finest_grouping(ids.cells, grid, links)
  require every x in 0..ids.width {
    every y in 0..ids.height { is_level_at(ids, links, amount, x, y) }
  }

  require id_at(ids, a.x, a.y) >= 0, id_at(ids, a.x, a.y) == id_at(ids, b.x, b.y)
  claim amount(a.x, a.y) == amount(b.x, b.y)

  (width, count) = (ids.width, ids.cells.size)
  matches =
    range_list(0, count).map(at => Size(Int(amount(at % width, at / width) == amount(a.x, a.y))))
  prove every at in 1..count {
    if at % width > 0 and ids.cells[at - 1] == ids.cells[at] { matches[at - 1] == matches[at] }
  } by {
    (x, y) = (at % width, at / width)
    prove id_at(ids, x, y) == ids.cells[at] and id_at(ids, x - 1, y) == ids.cells[at - 1]
  }

  prove every at in width..count {
    above = at - width
    (ids.cells[above] != ids.cells[at] or matches[above] == matches[at])
      and (links[at] is not :falling or matches[above - 1] == matches[at])
      and (links[at] is not :rising or matches[above] == matches[at - 1])
  } by {
    (x, y, up) = (at % width, at / width, at - width)
    prove up % width == x and up / width == y - 1
    prove is_level_at(ids, links, amount, x, y)
    if links[at] is not :unlinked {
      prove (at - 1) % width == x - 1 and (at - 1) / width == y
      prove (up - 1) % width == x - 1 and (up - 1) / width == y - 1
      prove id_at(ids, x - 1, y) == ids.cells[at - 1]
        and id_at(ids, x - 1, y - 1) == ids.cells[up - 1]
    }
  }

  prove keeps_together(matches, grid, links)
  prove never_mixes(ids.cells, matches)
  (first, second) = (a.y * width + a.x, b.y * width + b.x)
  prove 0 <= first < count and first % width == a.x and first / width == a.y
  prove 0 <= second < count and second % width == b.x and second / width == b.y
  prove ids.cells[first] == ids.cells[second]
}

// The cells that equal one cell are a group that nothing connects to the rest.
proof fn connected_cells_are_equal<L: Equal>(
  ids: [Size],
  grid: Grid<L>,
  links: [Link],
  a: Int,
  b: Int,
) {
  require corners.links_only_equals(grid, links), is_finest_grouping(ids, grid, links)
  require 0 <= a < b < ids.size, ids[a] == ids[b]
  claim if is_consistent(grid.cells) { grid.cells[a] == grid.cells[b] }

  if is_consistent(grid.cells) {
    matches =
      range_list(0, ids.size).map(at => Size(Int(at == a or grid.cells[a] == grid.cells[at])))
    prove keeps_together(matches, grid, links)
    prove never_mixes(ids, matches)
  }
}

// The two cells that a corner links are in one region.
pub spec fn links_stay_in_regions(ids: Grid<RegionId>, links: [Link]) -> Bool {
  every x in 0..ids.width {
    every y in 0..ids.height {
      rings.stored_link(ids, links, x, y) == link_between_equals(ids, links, x, y)
    }
  }
}

pub proof fn linked_cells_share_region<L: Equal>(
  ids: Grid<RegionId>,
  grid: Grid<L>,
  links: [Link],
) {
  require ids.width == grid.width, ids.height == grid.height
  require corners.links_only_equals(grid, links), is_finest_grouping(ids.cells, grid, links)
  claim links_stay_in_regions(ids, links)
}
