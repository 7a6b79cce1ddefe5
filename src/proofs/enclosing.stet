// Why each ring encloses whole regions, and runs clockwise unless it's a hole's. None of this is
// built.

import ../chains { Chain, are_borders_of }
import ../corners { Link, links_only_equals }
import ../geometry { Heading, Point }
import ../grid { Grid }
import ../regions { Region, RegionId, is_finest_grouping, is_first_cell }
import ../rings { Side, goes_round, is_above, link_between_equals, next_in, use_each_side_once }
import ./paths { Step, id_at, is_junction }
import ./winding { ring_flow, ring_passes, ring_winding, up_left }

// The ring goes round all of a region's cells or none. It goes round them this many times, which is
// 1 for clockwise and -1 for counterclockwise.
pub spec fn encloses_regions(
  ring: [Side],
  chains: [Chain],
  ids: Grid<RegionId>,
  times: Int,
) -> Bool {
  is_level(ring, chains, ids) and every x in 0..ids.width {
    every y in 0..ids.height {
      ring_winding(ring, chains, x, y) == 0 or ring_winding(ring, chains, x, y) == times
    }
  }
}

pub spec fn has_rings_the_right_way<L>(
  region: Region<L>,
  chains: [Chain],
  ids: Grid<RegionId>,
) -> Bool {
  encloses_regions(region.outer, chains, ids, 1)
    and region.holes.all(hole => encloses_regions(hole.ring, chains, ids, -1))
}

pub spec fn is_level(ring: [Side], chains: [Chain], ids: Grid<RegionId>) -> Bool {
  opaque

  every cell: Point {
    every x in 0..ids.width {
      every y in 0..ids.height {
        if id_at(ids, cell.x, cell.y) == id_at(ids, x, y) {
          ring_winding(ring, chains, cell.x, cell.y) == ring_winding(ring, chains, x, y)
        }
      }
    }
  }
}

// A ring only takes its region's cracks.
pub proof fn takes_own_cracks(
  ring: [Side],
  id: Int,
  chains: [Chain],
  ids: Grid<RegionId>,
  step: Step,
) {
  require are_borders_of(chains, ids), ring.all(side => side.owner(chains) == id)
  claim ring_passes(ring, chains, step) == 0 or step.right(ids) == id and step.left(ids) != id

  winding.one_side_takes(chains, ids, step)
}

// A side only leaves a junction by its first step, and only reaches one by its last.
proof fn stops_at_junction(side: Side, chains: [Chain], ids: Grid<RegionId>, step: Step) {
  require are_borders_of(chains, ids), side.chain < chains.size, is_junction(ids, step.x, step.y)
  claim side.passes(chains, step) == Int(side.opening(chains) == step)
  claim side.passes(chains, step.back()) == Int(side.opposite().opening(chains) == step)

  prove chains[side.chain].is_border_in(ids)

  rings.opens_on_its_border(side, chains, ids)
  rings.opens_on_its_border(side.opposite(), chains, ids)
  winding.one_side_takes(chains, ids, step)
  winding.one_side_takes(chains, ids, step.back())
}

// Of the two cracks above a link, a ring goes out by one as often as it comes in by the other.
proof fn keeps_to_one_side_of_link(
  ring: [Side],
  count: Int,
  id: Int,
  chains: [Chain],
  ids: Grid<RegionId>,
  links: [Link],
  up: Step,
  across: Step,
) {
  require are_borders_of(chains, ids),
    goes_round(ring, id, chains, ids, links),
    0 <= count <= ring.size
  require up.heading is :north, across.x == up.x, across.y == up.y, is_junction(ids, up.x, up.y)

  spec link = link_between_equals(ids, links, up.x, up.y)

  require link is not :unlinked, across.heading is not :north, is_above(link, across.heading)

  spec first = ring[0].opening(chains)
  spec next = ring[if count == ring.size { 0 } else { count }].opening(chains)
  claim ring_flow(ring[..count], chains, up) + ring_flow(ring[..count], chains, across)
    == Int(first == up or first == across) - Int(next == up or next == across)

  if count > 0 {
    (side, after) = (ring[count - 1], next_in(ring, count - 1))
    keeps_to_one_side_of_link(ring, count - 1, id, chains, ids, links, up, across)
    prove side.chain < chains.size and side.joins(after, chains)
    prove rings.is_proper_turn(side.opposite().opening(chains), after.opening(chains), ids, links)
    stops_at_junction(side, chains, ids, up)
    stops_at_junction(side, chains, ids, across)
  }
}

pub proof fn is_level_across_sides(
  ring: [Side],
  chains: [Chain],
  ids: Grid<RegionId>,
  x: Int,
  y: Int,
) {
  require are_borders_of(chains, ids), rings.is_closed(ring, chains)
  claim id_at(ids, x - 1, y) != id_at(ids, x, y)
    or ring_winding(ring, chains, x - 1, y) == ring_winding(ring, chains, x, y)
  claim id_at(ids, x, y - 1) != id_at(ids, x, y)
    or ring_winding(ring, chains, x, y - 1) == ring_winding(ring, chains, x, y)

  top = Step { x, y, heading: :east }
  winding.ring_changes_at_left(ring, chains, ids, x, y)
  winding.ring_changes_at_top(ring, chains, ids, x, y)
  winding.ring_passes_by_one_side(ring, chains, ids, top)
  winding.ring_passes_by_one_side(ring, chains, ids, top.back())
  winding.ring_passes_by_one_side(ring, chains, ids, up_left(x, y))
  winding.ring_passes_by_one_side(ring, chains, ids, up_left(x, y).back())
}

proof fn is_level_across_link(
  ring: [Side],
  id: Int,
  chains: [Chain],
  ids: Grid<RegionId>,
  links: [Link],
  x: Int,
  y: Int,
) {
  require are_borders_of(chains, ids), goes_round(ring, id, chains, ids, links)

  spec link = link_between_equals(ids, links, x, y)
  claim link is not :falling
    or ring_winding(ring, chains, x - 1, y - 1) == ring_winding(ring, chains, x, y)
  claim link is not :rising
    or ring_winding(ring, chains, x, y - 1) == ring_winding(ring, chains, x - 1, y)

  if link is :unlinked { return }
  if is_junction(ids, x, y) {
    up = Step { x, y, heading: :north }
    across = Step { x, y, heading: if link is :falling { Heading.east } else { Heading.west } }
    keeps_to_one_side_of_link(ring, ring.size, id, chains, ids, links, up, across)
    winding.ring_changes_at_left(ring, chains, ids, x, y - 1)
    winding.ring_changes_at_top(ring, chains, ids, x - 1, y)
  } else {
    is_level_across_sides(ring, chains, ids, x, y)
    is_level_across_sides(ring, chains, ids, x - 1, y)
    is_level_across_sides(ring, chains, ids, x, y - 1)
  }
}

proof fn is_level_over_regions<L: Equal>(
  ring: [Side],
  id: Int,
  chains: [Chain],
  ids: Grid<RegionId>,
  labels: Grid<L>,
  links: [Link],
) {
  require ids.width == labels.width, ids.height == labels.height
  require links_only_equals(labels, links), is_finest_grouping(ids.cells, labels, links)
  require are_borders_of(chains, ids), goes_round(ring, id, chains, ids, links)
  claim is_level(ring, chains, ids)

  prove every x in 0..ids.width {
    every y in 0..ids.height {
      regions.is_level_at(
        ids,
        links,
        (column, row) => ring_winding(ring, chains, column, row),
        x,
        y,
      )
    }
  } by {
    is_level_across_sides(ring, chains, ids, x, y)
    is_level_across_link(ring, id, chains, ids, links, x, y)
  }

  prove every cell: Point {
    every x in 0..ids.width {
      every y in 0..ids.height {
        if id_at(ids, cell.x, cell.y) == id_at(ids, x, y) {
          ring_winding(ring, chains, cell.x, cell.y) == ring_winding(ring, chains, x, y)
        }
      }
    }
  } by {
    regions.is_same_all_over(
      ids,
      labels,
      links,
      (column, row) => ring_winding(ring, chains, column, row),
      cell,
      Point { x, y },
    )
  }
}

// Going along a row, the winding number starts at 0. It only ever steps between its value in the
// ring's region and one less, and so that value is 1 or 0.
proof fn winds_one_way(
  ring: [Side],
  start: Point,
  chains: [Chain],
  ids: Grid<RegionId>,
  x: Int,
  y: Int,
) {
  spec id = id_at(ids, start.x, start.y)

  require are_borders_of(chains, ids),
    is_level(ring, chains, ids),
    id >= 0,
    is_first_cell(start, ids, id)
  require ring.all(side => side.owner(chains) == id), every side: Side { ring.count_of(side) <= 1 }
  decreases max(x + 1, 0)

  spec own = ring_winding(ring, chains, start.x, start.y)
  spec here = ring_winding(ring, chains, x, y)
  claim here == 0 or y >= start.y and (own == 1 and here == 1 or own == 0 and here == -1)

  if x < 0 {
    winding.ring_starts_at_zero(ring, chains, ids, x, y)
    return
  }

  step = up_left(x, y)
  winds_one_way(ring, start, chains, ids, x - 1, y)
  winding.ring_changes_at_left(ring, chains, ids, x, y)
  takes_own_cracks(ring, id, chains, ids, step)
  takes_own_cracks(ring, id, chains, ids, step.back())
  winding.ring_passes_by_one_side(ring, chains, ids, step)
  winding.ring_passes_by_one_side(ring, chains, ids, step.back())
}

pub proof fn is_level_between(
  ring: [Side],
  chains: [Chain],
  ids: Grid<RegionId>,
  cell: Point,
  x: Int,
  y: Int,
) {
  require is_level(ring, chains, ids), id_at(ids, cell.x, cell.y) == id_at(ids, x, y) >= 0
  claim ring_winding(ring, chains, cell.x, cell.y) == ring_winding(ring, chains, x, y)
}

// The outer ring encloses its region, since it runs along the top of the first cell. The rings
// enclose that cell once in all, so no hole does.
pub proof fn rings_run_the_right_way<L: Equal>(
  found: [Region<L>],
  id: Int,
  chains: [Chain],
  ids: Grid<RegionId>,
  labels: Grid<L>,
  links: [Link],
) {
  require ids.width == labels.width, ids.height == labels.height
  require links_only_equals(labels, links), is_finest_grouping(ids.cells, labels, links)
  require are_borders_of(chains, ids), use_each_side_once(found, chains), 0 <= id < found.size

  spec region = found[id]

  require rings.has_rings_of(region, id, chains, ids, links), rings.begins_on_top(region, chains)
  require is_first_cell(region.start, ids, id)

  claim has_rings_the_right_way(region, chains, ids)

  (outer, start) = (region.outer, region.start)
  prove every hole in region.holes {
    every side: Side { hole.ring.count_of(side) <= 1 }
  }

  is_level_over_regions(outer, id, chains, ids, labels, links)
  prove every hole in region.holes { is_level(hole.ring, chains, ids) } by {
    is_level_over_regions(hole.ring, id, chains, ids, labels, links)
  }

  top = rings.top_of(start)

  // The first cell is enclosed once at most, and the cell above it isn't enclosed.
  winds_one_way(outer, start, chains, ids, start.x, start.y)
  winds_one_way(outer, start, chains, ids, start.x, start.y - 1)
  winding.ring_changes_at_top(outer, chains, ids, start.x, start.y)
  prove ring_passes(outer, chains, top) > 0
  takes_own_cracks(outer, id, chains, ids, top.back())

  // So crossing the top of the first cell takes you inside the outer ring.
  prove ring_winding(outer, chains, start.x, start.y) == 1

  winding.rings_enclose_region(found, id, chains, ids, start.x, start.y)
  prove every hole in region.holes { ring_winding(hole.ring, chains, start.x, start.y) >= 0 } by {
    winds_one_way(hole.ring, start, chains, ids, start.x, start.y)
  }

  // That leaves nothing for the holes.
  prove every hole in region.holes { ring_winding(hole.ring, chains, start.x, start.y) == 0 }
  prove every x in 0..ids.width {
    every y in 0..ids.height { 0 <= ring_winding(outer, chains, x, y) <= 1 }
  } by {
    winds_one_way(outer, start, chains, ids, x, y)
  }

  prove every hole in region.holes {
    every x in 0..ids.width {
      every y in 0..ids.height { -1 <= ring_winding(hole.ring, chains, x, y) <= 0 }
    }
  } by {
    winds_one_way(hole.ring, start, chains, ids, x, y)
  }
}
