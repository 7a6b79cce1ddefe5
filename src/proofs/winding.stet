// How many times a path goes clockwise round a cell. None of this is built.
//
// That number only changes where you cross the path, and so the steps that a region's rings take
// decide which cells they enclose.

import ../chains { Chain, are_borders_of }
import ../geometry { Point }
import ../grid { Grid }
import ../regions { Region, RegionId }
import ../rings { Hole, Side, is_closed, use_each_side_once, uses }
import ./paths { Step, id_at, is_unslanted_path, is_within, passes }

// The lines to the left of the cell that go up, less those that go down.
pub spec fn winding(path: [Point], x: Int, y: Int) -> Int {
  if path.size < 2 { return 0 }
  last = path.size - 1
  winding(path[..last], x, y) + line_winding(path[last - 1], path[last], x, y)
}

pub spec fn line_winding(from: Point, to: Point, x: Int, y: Int) -> Int {
  if from.x <= x { Int(to.y <= y) - Int(from.y <= y) } else { 0 }
}

// The step up the left side of a cell, which has that cell on its right.
pub spec fn up_left(x: Int, y: Int) -> Step { Step { x, y: y + 1, heading: :north } }

pub proof fn changes_at_left(path: [Point], x: Int, y: Int) {
  require is_unslanted_path(path)
  claim winding(path, x, y) - winding(path, x - 1, y)
    == passes(path, up_left(x, y)) - passes(path, up_left(x, y).back())

  if path.size >= 2 { changes_at_left(path[..path.size - 1], x, y) }
}

// The two ends of a closed path cancel out.
proof fn changes_at_top(path: [Point], x: Int, y: Int) {
  require is_unslanted_path(path), path.size > 0

  spec top = Step { x, y, heading: :east }
  spec first = path[0]
  spec last = path[path.size - 1]
  claim winding(path, x, y) - winding(path, x, y - 1)
    == passes(path, top)
      - passes(path, top.back())
      + Int(last.y == y and last.x <= x)
      - Int(first.y == y and first.x <= x)

  if path.size >= 2 { changes_at_top(path[..path.size - 1], x, y) }
}

pub proof fn starts_at_zero(path: [Point], width: Int, height: Int, x: Int, y: Int) {
  require is_within(path, width, height), x < 0 or y < 0
  claim winding(path, x, y) == 0

  if path.size >= 2 { starts_at_zero(path[..path.size - 1], width, height, x, y) }
}

spec fn side_winding(side: Side, chains: [Chain], x: Int, y: Int) -> Int {
  if side.chain >= chains.size { return 0 }
  forward = winding(chains[side.chain].points, x, y)
  if side.is_reversed { -forward } else { forward }
}

pub spec fn ring_winding(ring: [Side], chains: [Chain], x: Int, y: Int) -> Int {
  ring.sum(side => side_winding(side, chains, x, y))
}

pub spec fn ring_passes(ring: [Side], chains: [Chain], step: Step) -> Int {
  ring.sum(side => side.passes(chains, step))
}

// The times that a ring takes a step, less the times that it takes it backward.
pub spec fn ring_flow(ring: [Side], chains: [Chain], step: Step) -> Int {
  ring_passes(ring, chains, step) - ring_passes(ring, chains, step.back())
}

pub proof fn ring_changes_at_left(
  ring: [Side],
  chains: [Chain],
  ids: Grid<RegionId>,
  x: Int,
  y: Int,
) {
  require are_borders_of(chains, ids)
  claim ring_winding(ring, chains, x, y) - ring_winding(ring, chains, x - 1, y)
    == ring_flow(ring, chains, up_left(x, y))

  if ring.last() is some(side) {
    ring_changes_at_left(ring[..ring.size - 1], chains, ids, x, y)
    if side.chain < chains.size { changes_at_left(chains[side.chain].points, x, y) }
  }
}

pub proof fn ring_changes_at_top(
  ring: [Side],
  chains: [Chain],
  ids: Grid<RegionId>,
  x: Int,
  y: Int,
) {
  require are_borders_of(chains, ids), is_closed(ring, chains)
  claim ring_winding(ring, chains, x, y) - ring_winding(ring, chains, x, y - 1)
    == ring_flow(ring, chains, Step { x, y, heading: :east })

  sides_change_at_top(ring, ring.size, chains, ids, x, y)
}

proof fn sides_change_at_top(
  ring: [Side],
  count: Int,
  chains: [Chain],
  ids: Grid<RegionId>,
  x: Int,
  y: Int,
) {
  require are_borders_of(chains, ids), is_closed(ring, chains), 0 <= count <= ring.size

  spec first = ring[0].opening(chains)
  spec next = ring[if count == ring.size { 0 } else { count }].opening(chains)
  claim ring_winding(ring[..count], chains, x, y) - ring_winding(ring[..count], chains, x, y - 1)
    == ring_flow(ring[..count], chains, Step { x, y, heading: :east })
      + Int(next.y == y and next.x <= x)
      - Int(first.y == y and first.x <= x)

  if count > 0 {
    side = ring[count - 1]
    sides_change_at_top(ring, count - 1, chains, ids, x, y)
    prove side.chain < chains.size and side.joins(rings.next_in(ring, count - 1), chains)
    prove chains[side.chain].is_border_in(ids)
    changes_at_top(chains[side.chain].points, x, y)
  }
}

pub proof fn ring_starts_at_zero(
  ring: [Side],
  chains: [Chain],
  ids: Grid<RegionId>,
  x: Int,
  y: Int,
) {
  require are_borders_of(chains, ids), x < 0 or y < 0
  claim ring_winding(ring, chains, x, y) == 0

  if ring.last() is some(side) {
    ring_starts_at_zero(ring[..ring.size - 1], chains, ids, x, y)
    if side.chain < chains.size {
      // Every point of a chain is in the grid.
      starts_at_zero(chains[side.chain].points, ids.width, ids.height, x, y)
    }
  }
}

// The side that takes a step, if that's a crack.
pub spec fn side_taking(chains: [Chain], step: Step) -> Side {
  opaque

  if not (0 < chains.size <= Size.max_items()) { return Side { chain: 0, is_reversed: false } }
  last = chains.size - 1
  if chains[last].takes(step) == 0 { return side_taking(chains[..last], step) }
  Side { chain: Size(last), is_reversed: passes(chains[last].points, step) == 0 }
}

proof fn finds_a_taker(chains: [Chain], step: Step) {
  require chains.size <= Size.max_items()
  claim chains.sum(chain => chain.takes(step)) == 0
    or side_taking(chains, step).passes(chains, step) > 0

  if chains.size > 0 { finds_a_taker(chains[..chains.size - 1], step) }
}

pub proof fn one_side_takes(chains: [Chain], ids: Grid<RegionId>, step: Step) {
  require are_borders_of(chains, ids)

  spec taker = side_taking(chains, step)
  claim every side: Side {
    side.passes(chains, step) == Int(step.is_crack(ids) and side == taker)
  }

  claim if step.is_crack(ids) { taker.owner(chains) == step.right(ids) }

  finds_a_taker(chains, step)

  // The chains only take a crack once in all, so there's no room for a second side.
  prove every side: Side {
    side.passes(chains, step) == Int(step.is_crack(ids) and side == taker)
  } by {
    takes_add_up(chains, step, taker.chain, side.chain)
  }

  if step.is_crack(ids) {
    prove taker.chain < chains.size and chains[taker.chain].is_border_in(ids)
  }
}

// All the chains take a step at least as often as any one or two of them do.
proof fn takes_add_up(chains: [Chain], step: Step, a: Int, b: Int) {
  require a >= 0, b >= 0
  claim chains.sum(chain => chain.takes(step))
    >= (if a < chains.size { chains[a].takes(step) } else { 0 })
      + (if b < chains.size and b != a { chains[b].takes(step) } else { 0 })

  if chains.size > 0 { takes_add_up(chains[..chains.size - 1], step, a, b) }
}

pub proof fn ring_passes_by_one_side(
  ring: [Side],
  chains: [Chain],
  ids: Grid<RegionId>,
  step: Step,
) {
  require are_borders_of(chains, ids)
  claim ring_passes(ring, chains, step)
    == if step.is_crack(ids) { ring.count_of(side_taking(chains, step)) } else { 0 }

  one_side_takes(chains, ids, step)
  if ring.size > 0 {
    ring_passes_by_one_side(ring[..ring.size - 1], chains, ids, step)
  }
}

pub spec fn holes_passes(holes: [Hole], chains: [Chain], step: Step) -> Int {
  holes.sum(hole => ring_passes(hole.ring, chains, step))
}

pub spec fn holes_winding(holes: [Hole], chains: [Chain], x: Int, y: Int) -> Int {
  holes.sum(hole => ring_winding(hole.ring, chains, x, y))
}

proof fn holes_pass_by_one_side(holes: [Hole], chains: [Chain], ids: Grid<RegionId>, step: Step) {
  require are_borders_of(chains, ids)

  spec taker = side_taking(chains, step)
  claim holes_passes(holes, chains, step)
    == if step.is_crack(ids) { holes.sum(hole => hole.ring.count_of(taker)) } else { 0 }

  if holes.last() is some(hole) {
    holes_pass_by_one_side(holes[..holes.size - 1], chains, ids, step)
    ring_passes_by_one_side(hole.ring, chains, ids, step)
  }
}

proof fn holes_change_at_left(holes: [Hole], chains: [Chain], ids: Grid<RegionId>, x: Int, y: Int) {
  require are_borders_of(chains, ids)
  claim holes_winding(holes, chains, x, y) - holes_winding(holes, chains, x - 1, y)
    == holes_passes(holes, chains, up_left(x, y))
      - holes_passes(holes, chains, up_left(x, y).back())
  claim x >= 0 or holes_winding(holes, chains, x, y) == 0

  if holes.last() is some(hole) {
    holes_change_at_left(holes[..holes.size - 1], chains, ids, x, y)
    ring_changes_at_left(hole.ring, chains, ids, x, y)
    if x < 0 { ring_starts_at_zero(hole.ring, chains, ids, x, y) }
  }
}

// Between them, a region's rings take each of its cracks once, and keep it on their right.
pub proof fn rings_take_each_crack<L>(
  regions: [Region<L>],
  id: Int,
  chains: [Chain],
  ids: Grid<RegionId>,
  step: Step,
) {
  require are_borders_of(chains, ids), use_each_side_once(regions, chains), 0 <= id < regions.size
  claim ring_passes(regions[id].outer, chains, step) + holes_passes(regions[id].holes, chains, step)
    == Int(step.right(ids) == id and step.left(ids) != id)

  (region, taker) = (regions[id], side_taking(chains, step))
  prove uses(region, taker) == Int(taker.owner(chains) == id)
  prove not step.is_crack(ids) or taker.owner(chains) == step.right(ids) by {
    one_side_takes(chains, ids, step)
  }

  // Only one side takes this step, so each ring takes it as often as it has that side.
  ring_passes_by_one_side(region.outer, chains, ids, step)
  holes_pass_by_one_side(region.holes, chains, ids, step)
}

// So they go round each of its cells once, and round no other cell.
pub proof fn rings_enclose_region<L>(
  regions: [Region<L>],
  id: Int,
  chains: [Chain],
  ids: Grid<RegionId>,
  x: Int,
  y: Int,
) {
  require are_borders_of(chains, ids), use_each_side_once(regions, chains), 0 <= id < regions.size
  decreases max(x + 1, 0)
  claim ring_winding(regions[id].outer, chains, x, y)
      + holes_winding(regions[id].holes, chains, x, y)
    == Int(id_at(ids, x, y) == id)

  (region, step) = (regions[id], up_left(x, y))
  holes_change_at_left(region.holes, chains, ids, x, y)
  if x < 0 {
    ring_starts_at_zero(region.outer, chains, ids, x, y)
    return
  }

  rings_enclose_region(regions, id, chains, ids, x - 1, y)
  rings_take_each_crack(regions, id, chains, ids, step)
  rings_take_each_crack(regions, id, chains, ids, step.back())
  ring_changes_at_left(region.outer, chains, ids, x, y)
}
