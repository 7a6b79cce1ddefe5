// What it means for one region to cut another off from the outside of the grid, and why the parents
// that nesting finds are the nearest that do. None of this is built.

import ../chains { Chain, are_borders_of }
import ../corners { Link }
import ../grid { Grid }
import ../nesting { ceiling, is_on_hole, takes_parent_from_above }
import ../regions { Region, RegionId, are_in_reading_order, links_stay_in_regions }
import ../rings { Side, begins_on_top, goes_round, has_rings_of, top_of, use_each_side_once }
import ./enclosing { encloses_regions, has_rings_the_right_way }
import ./paths { Step, id_at }
import ./winding { ring_winding }

// The regions that cut one off are its parent, and those that cut off its parent. So the parent is
// the nearest of them, and there's none if nothing cuts it off.
pub spec fn are_nearest_walls<L>(regions: [Region<L>], ids: Grid<RegionId>) -> Bool {
  every id, region in regions {
    (region.parent else -1) < id and every wall in 0..regions.size {
      cuts_off(wall, id, ids)
        == (region.parent is some(parent) and (wall == parent or cuts_off(wall, parent, ids)))
    }
  }
}

// Going from neighbor to neighbor, you can't get from a region to the outside unless you pass
// through the wall. That is, it's in a group of regions whose only other neighbor is the wall.
pub spec fn cuts_off(wall: Int, id: Int, ids: Grid<RegionId>) -> Bool {
  any group: Group { group.has(id) and group.is_walled_by(wall, ids) }
}

// Says of each region whether it's in the group. The outside never is.
spec data Group { members: List<Bool> }

spec fn Group.has(self, id: Int) -> Bool { 0 <= id < @members.size and @members[id] }

spec fn Group.is_walled_by(self, wall: Int, ids: Grid<RegionId>) -> Bool {
  not @has(wall) and every step: Step {
    if @has(step.right(ids)) { step.left(ids) == wall or @has(step.left(ids)) }
  }
}

// If the wall is neither of two neighbors, it cuts off both or neither.
proof fn cuts_off_neighbor(wall: Int, step: Step, ids: Grid<RegionId>) {
  require step.left(ids) != wall, step.right(ids) != wall
  claim cuts_off(wall, step.left(ids), ids) == cuts_off(wall, step.right(ids), ids)

  prove step.back().left(ids) == step.right(ids) and step.back().right(ids) == step.left(ids)
}

// Above the first cell of each region in the group is the wall, or an earlier region in the group.
proof fn wall_comes_first<L>(
  regions: [Region<L>],
  ids: Grid<RegionId>,
  group: Group,
  wall: Int,
  id: Int,
) {
  require are_in_reading_order(regions, ids),
    group.is_walled_by(wall, ids),
    group.has(id),
    id < regions.size
  decreases id
  claim wall < id

  top = top_of(regions[id].start)
  if top.left(ids) != wall { wall_comes_first(regions, ids, group, wall, top.left(ids)) }
}

proof fn only_cuts_off_later<L>(regions: [Region<L>], ids: Grid<RegionId>, wall: Int, id: Int) {
  require are_in_reading_order(regions, ids), id <= wall < regions.size
  claim not cuts_off(wall, id, ids)

  prove every group: Group {
    if group.is_walled_by(wall, ids) { not group.has(id) }
  } by {
    if group.has(id) { wall_comes_first(regions, ids, group, wall, id) }
  }
}

// The regions on a ring's left follow each other from neighbor to neighbor, without the ring's own.
proof fn left_hands_go_together(
  ring: [Side],
  at: Int,
  wall: Int,
  group: Group,
  chains: [Chain],
  ids: Grid<RegionId>,
  links: [Link],
) {
  require are_borders_of(chains, ids),
    links_stay_in_regions(ids, links),
    group.is_walled_by(wall, ids)
  require goes_round(ring, wall, chains, ids, links), 0 <= at < ring.size, wall >= 0
  claim group.has(ring[at].opposite().owner(chains)) == group.has(ring[0].opposite().owner(chains))

  if at == 0 { return }
  left_hands_go_together(ring, at - 1, wall, group, chains, ids, links)
  (side, next) = (ring[at - 1], ring[at])
  rings.opens_on_its_border(side.opposite(), chains, ids)
  rings.opens_on_its_border(next, chains, ids)
  turn_keeps_group(side.opposite().opening(chains), next.opening(chains), wall, group, ids, links)
}

proof fn turn_keeps_group(
  back: Step,
  out: Step,
  wall: Int,
  group: Group,
  ids: Grid<RegionId>,
  links: [Link],
) {
  require links_stay_in_regions(ids, links), group.is_walled_by(wall, ids)
  require back.x == out.x, back.y == out.y, rings.is_proper_turn(back, out, ids, links)
  require back.left(ids) == wall, out.right(ids) == wall, back.is_crack(ids), out.is_crack(ids)
  claim group.has(back.right(ids)) == group.has(out.left(ids))

  // The ring's left hand sweeps over the cracks between these two, clockwise round the point.
  left_turn = Step { ..back, heading: back.heading.turned_right() }
  ahead = Step { ..back, heading: back.heading.reversed() }
  both_or_neither(left_turn, wall, group, ids)
  both_or_neither(ahead, wall, group, ids)
}

proof fn both_or_neither(step: Step, wall: Int, group: Group, ids: Grid<RegionId>) {
  require group.is_walled_by(wall, ids)
  claim step.left(ids) == wall
    or step.right(ids) == wall
    or group.has(step.left(ids)) == group.has(step.right(ids))

  prove step.back().left(ids) == step.right(ids) and step.back().right(ids) == step.left(ids)
}

// The outer ring leads round to the top of the wall's first cell, where it can't cut anything off.
proof fn outer_ring_cuts_nothing_off<L>(
  regions: [Region<L>],
  wall: Int,
  side: Side,
  chains: [Chain],
  ids: Grid<RegionId>,
  links: [Link],
) {
  require are_borders_of(chains, ids),
    are_in_reading_order(regions, ids),
    links_stay_in_regions(ids, links)
  require 0 <= wall < regions.size, regions[wall].outer.has(side)
  require goes_round(regions[wall].outer, wall, chains, ids, links),
    nesting.is_below_earlier(regions[wall], wall, chains)
  claim not cuts_off(wall, side.opposite().owner(chains), ids)

  ring = regions[wall].outer
  only_cuts_off_later(regions, ids, wall, ring[0].opposite().owner(chains))
  if ring.find(side) is some(at) {
    prove every group: Group {
      if group.is_walled_by(wall, ids) { not group.has(side.opposite().owner(chains)) }
    } by {
      left_hands_go_together(ring, at, wall, group, chains, ids, links)
    }
  }
}

proof fn encloses_nothing_outside(
  ring: [Side],
  chains: [Chain],
  ids: Grid<RegionId>,
  x: Int,
  y: Int,
) {
  require are_borders_of(chains, ids), rings.is_closed(ring, chains), id_at(ids, x, y) < 0
  decreases max(x + 1, 0) + max(y + 1, 0)
  claim ring_winding(ring, chains, x, y) == 0

  if x < 0 or y < 0 { return }

  enclosing.is_level_across_sides(ring, chains, ids, x, y)
  if x >= ids.width {
    encloses_nothing_outside(ring, chains, ids, x, y - 1)
  } else {
    encloses_nothing_outside(ring, chains, ids, x - 1, y)
  }
}

// The regions that a ring goes round counterclockwise.
spec fn group_in<L>(ring: [Side], regions: [Region<L>], chains: [Chain]) -> Group {
  Group {
    members: regions.map(region => ring_winding(ring, chains, region.start.x, region.start.y) < 0),
  }
}

// In the grid and just outside it, the ring goes round the group's cells and no others.
spec fn Group.is_inside(self, ring: [Side], chains: [Chain], ids: Grid<RegionId>) -> Bool {
  every x in -1..ids.width + 1 {
    every y in -1..ids.height + 1 {
      ring_winding(ring, chains, x, y) == -Int(@has(id_at(ids, x, y)))
    }
  }
}

// Crossing a hole's ring takes you into the group or out of it.
proof fn group_ends_at_ring(
  ring: [Side],
  group: Group,
  chains: [Chain],
  ids: Grid<RegionId>,
  step: Step,
) {
  require are_borders_of(chains, ids),
    rings.is_closed(ring, chains),
    group.is_inside(ring, chains, ids)
  require step.is_crack(ids)
  claim Int(group.has(step.left(ids))) - Int(group.has(step.right(ids)))
    == winding.ring_flow(ring, chains, step)

  // The crack is the top or the left of this cell.
  (x, y) = (step.x - Int(step.heading is :west), step.y - Int(step.heading is :north))
  winding.ring_changes_at_left(ring, chains, ids, x, y)
  winding.ring_changes_at_top(ring, chains, ids, x, y)
}

proof fn hole_cuts_off<L>(
  ring: [Side],
  side: Side,
  wall: Int,
  regions: [Region<L>],
  chains: [Chain],
  ids: Grid<RegionId>,
) {
  require are_borders_of(chains, ids), are_in_reading_order(regions, ids), ring.has(side), wall >= 0
  require rings.is_closed(ring, chains),
    encloses_regions(ring, chains, ids, -1),
    ring.all(each => each.owner(chains) == wall)

  claim cuts_off(wall, side.opposite().owner(chains), ids)

  (group, opening) = (group_in(ring, regions, chains), side.opening(chains))
  prove every x in -1..ids.width + 1 {
    every y in -1..ids.height + 1 {
      ring_winding(ring, chains, x, y) == -Int(group.has(id_at(ids, x, y)))
    }
  } by {
    if id_at(ids, x, y) < 0 { encloses_nothing_outside(ring, chains, ids, x, y) }
  }

  rings.opens_on_its_border(side, chains, ids)
  group_ends_at_ring(ring, group, chains, ids, opening)
  enclosing.takes_own_cracks(ring, wall, chains, ids, opening.back())
  prove winding.ring_passes(ring, chains, opening) > 0
  prove every step: Step {
    if group.has(step.right(ids)) { step.left(ids) == wall or group.has(step.left(ids)) }
  } by {
    if step.is_crack(ids) { group_ends_at_ring(ring, group, chains, ids, step) }
    enclosing.takes_own_cracks(ring, wall, chains, ids, step)
    enclosing.takes_own_cracks(ring, wall, chains, ids, step.back())
  }
}

// What's known once the rings have been assembled.
pub spec fn are_assembled<L>(
  regions: [Region<L>],
  chains: [Chain],
  ids: Grid<RegionId>,
  links: [Link],
) -> Bool {
  are_borders_of(chains, ids)
    and are_in_reading_order(regions, ids)
    and links_stay_in_regions(ids, links)
    and use_each_side_once(regions, chains)
    and every id, region in regions {
      has_rings_of(region, id, chains, ids, links)
        and has_rings_the_right_way(region, chains, ids)
        and begins_on_top(region, chains)
        and nesting.is_below_earlier(region, id, chains)
    }
}

// A region cuts off a neighbor exactly if their border is on one of its holes.
proof fn cuts_off_if_on_hole<L>(
  regions: [Region<L>],
  side: Side,
  chains: [Chain],
  ids: Grid<RegionId>,
  links: [Link],
) {
  spec wall = side.owner(chains)

  require are_assembled(regions, chains, ids, links), 0 <= wall < regions.size

  claim cuts_off(wall, side.opposite().owner(chains), ids) == is_on_hole(regions[wall], side)

  region = regions[wall]
  if region.holes.find_where(hole => hole.ring.has(side)) is some(at) {
    hole_cuts_off(region.holes[at].ring, side, wall, regions, chains, ids)
  } else {
    outer_ring_cuts_nothing_off(regions, wall, side, chains, ids, links)
  }
}

proof fn parent_is_nearest_wall<L>(
  nested: [Region<L>],
  given: [Region<L>],
  id: Int,
  wall: Int,
  chains: [Chain],
  ids: Grid<RegionId>,
  links: [Link],
) {
  require are_assembled(given, chains, ids, links),
    nested.size == given.size,
    0 <= id < given.size,
    0 <= wall < given.size
  require every each in 0..given.size { takes_parent_from_above(nested, given, each, chains) }
  decreases id
  claim (nested[id].parent else -1) < id
  claim cuts_off(wall, id, ids)
    == (nested[id].parent is some(parent) and (wall == parent or cuts_off(wall, parent, ids)))

  (side, top) = (ceiling(given[id]), top_of(given[id].start))
  above = side.owner(chains)
  prove begins_on_top(given[id], chains) and chains[side.chain].is_border_in(ids)

  // This region has the same walls as the one above it, apart from that one itself.
  if wall != id and wall != above { cuts_off_neighbor(wall, top, ids) }
  if wall >= id { only_cuts_off_later(given, ids, wall, id) }
  if above >= 0 {
    cuts_off_if_on_hole(given, side, chains, ids, links)
    parent_is_nearest_wall(nested, given, above, wall, chains, ids, links)
  }
}

pub proof fn parents_are_nearest_walls<L>(
  nested: [Region<L>],
  given: [Region<L>],
  chains: [Chain],
  ids: Grid<RegionId>,
  links: [Link],
) {
  require are_assembled(given, chains, ids, links), nested.size == given.size
  require every id in 0..given.size { takes_parent_from_above(nested, given, id, chains) }
  claim are_nearest_walls(nested, ids)

  prove every id, region in nested {
    every wall in 0..nested.size {
      cuts_off(wall, id, ids)
        == (region.parent is some(parent) and (wall == parent or cuts_off(wall, parent, ids)))
    }
  } by {
    parent_is_nearest_wall(nested, given, id, wall, chains, ids, links)
  }
}
