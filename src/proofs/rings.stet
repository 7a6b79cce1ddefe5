// Why each side of each chain ends up in one ring of its region.

part of rings

spec fn is_listed(next: [Side?], side: Side) -> Bool { next.get(side.index()) is some(some(_)) }

// Each side that's listed is followed by one of the same region, which begins where it ends.
spec fn are_successors(next: [Side?], chains: [Chain], ids: Grid<RegionId>, links: [Link]) -> Bool {
  next.size == 2 * chains.size and every side: Side {
    if next.get(side.index()) is some(some(after)) { side.leads_to(after, chains, ids, links) }
  }
}

spec fn Side.leads_to(
  self,
  next: Side,
  chains: [Chain],
  ids: Grid<RegionId>,
  links: [Link],
) -> Bool {
  @owner(chains) >= 0
    and next.owner(chains) == @owner(chains)
    and @joins(next, chains)
    and is_proper_turn(@opposite().opening(chains), next.opening(chains), ids, links)
}

// The cell is at one of the side's points, other than its last.
spec fn Side.leaves(self, cell: Point, chains: [Chain]) -> Bool {
  path = @path(chains)
  any n in 0..path.size - 1 { path[n] == cell }
}

spec fn Departure.is_of(self, chains: [Chain], ids: Grid<RegionId>) -> Bool {
  step = Step { x: @point.x, y: @point.y, heading: @heading }
  @side.chain < chains.size
    and step == @side.opening(chains)
    and step.is_crack(ids)
    and step.right(ids) == @side.owner(chains)
    and step.left(ids) == @side.opposite().owner(chains)
}

// The side that arrives along this departure's chain has a successor, if it needs one.
spec fn Departure.has_arrived(self, next: [Side?], chains: [Chain]) -> Bool {
  @side.opposite().owner(chains) < 0 or is_listed(next, @side.opposite())
}

internal proof fn passes_its_path(side: Side, chains: [Chain], step: Step) {
  claim side.passes(chains, step) == passes(side.path(chains), step)

  if side.chain < chains.size { paths.passes_reversed(chains[side.chain].points, step) }
}

internal proof fn opens_on_its_border(side: Side, chains: [Chain], ids: Grid<RegionId>) {
  require side.chain < chains.size, chains[side.chain].is_border_in(ids)

  spec step = side.opening(chains)
  claim side.passes(chains, step) > 0 and step.is_crack(ids)
  claim step.right(ids) == side.owner(chains) and step.left(ids) == side.opposite().owner(chains)

  paths.passes_its_lines(side.path(chains), 1, step)
  passes_its_path(side, chains, step)
}

// Any other way out of a first cell's corner would have an earlier cell on its right.
proof fn runs_along_top(side: Side, cell: Point, chains: [Chain], ids: Grid<RegionId>) {
  require are_borders_of(chains, ids), side.leaves(cell, chains)
  require side.owner(chains) >= 0, is_first_cell(cell, ids, side.owner(chains))
  claim side.passes(chains, top_of(cell)) > 0 and side.opposite().owner(chains) < side.owner(chains)

  path = side.path(chains)
  prove chains[side.chain].is_border_in(ids)
  prove every n in 0..path.size - 1 {
    if path[n] == cell { side.passes(chains, top_of(cell)) > 0 }
  } by {
    step = step_toward(path[n], path[n + 1])
    paths.passes_its_lines(path, n + 1, step)
    passes_its_path(side, chains, step)
  }
}

proof fn has_one_owner(ring: [Side], chains: [Chain], ids: Grid<RegionId>, links: [Link]) {
  require ring.size > 0,
    every at, side in ring { side.leads_to(next_in(ring, at), chains, ids, links) }
  claim goes_round(ring, ring[0].owner(chains), chains, ids, links)

  prove every at in 0..ring.size { ring[at].owner(chains) == ring[0].owner(chains) }
}

// Grouping the departures by their points loses none of them.
proof fn is_in_a_meeting(departures: [Departure], at: Int) {
  require 0 <= at < departures.size
  decreases departures.size

  spec meetings = departures.chunks_by(departure => departure.point)
  claim meetings.any(meeting => meeting.has(departures[at]))

  unfold departures.chunks_by(departure => departure.point)
  end = meetings[0].size
  prove meetings == [departures[..end]] + departures[end..].chunks_by(departure => departure.point)
  if at < end {
    prove meetings[0][at] == departures[at]
  } else {
    is_in_a_meeting(departures[end..], at - end)
  }
}
