// Joins chains end to end into the rings that go round each region and each of its holes.

part proofs/rings

import ./chains { Chain, ChainId, are_borders_of }
import ./corners { Link }
import ./geometry { Heading, Point }
import ./grid { Grid }
import ./nesting { is_below_earlier }
import ./regions {
  Region, RegionId, are_in_reading_order, have_same_cells, is_first_cell, region_at,
}
import ./proofs/paths { Step, id_at, passes, step_toward }

// One side of a chain. It follows the chain forward or backward, so as to keep its region on the
// right.
pub data Side { chain: ChainId, is_reversed: Bool }

// Each side begins where the one before it ends. An outer ring runs clockwise, and a hole's runs
// counterclockwise.
pub type Ring = List<Side>

// The regions are those that are directly inside it, in order of id. Each may hold others.
pub data Hole { ring: Ring, regions: List<RegionId> = [] }

// Returns the other side of the same chain.
pub fn Side.opposite(self) -> Side { Side { chain: @chain, is_reversed: not @is_reversed } }

// A position in a list that has an item for each side of each chain.
internal fn Side.index(self) -> Int { 2 * @chain + Int(@is_reversed) }

internal fn Side.region(self, chains: [Chain]) -> RegionId? {
  if @is_reversed { chains[@chain].left } else { chains[@chain].right }
}

// Returns the nth point of the chain, in this side's order.
internal fn Side.point(self, chains: [Chain], n: Int) -> Point {
  points = chains[@chain].points
  points[if @is_reversed { points.size - 1 - n } else { n }]
}

// Gives each region its outer ring and its holes. An outer ring begins with the side that runs
// along the top of the region's first cell.
pub fn assemble<L>(edit regions: [Region<L>], chains: [Chain], ids: Grid<RegionId>, links: [Link]) {
  proved require are_borders_of(chains, ids) and are_in_reading_order(regions, ids)
  proved require every region in regions { region.outer.is_empty() and region.holes.is_empty() }
  claim have_same_cells(regions, old regions)
  claim use_each_side_once(regions, chains)
  claim every id, region in regions { is_below_earlier(region, id, chains) }
  claim every id, region in regions {
    has_rings_of(region, id, chains, ids, links) and begins_on_top(region, chains)
  }

  claim every id, region in regions {
    region.parent == (old regions)[id].parent and region.holes.all(hole => hole.regions.is_empty())
  }

  var unused = successors(chains, ids, links), scratch = Ring()
  tops = top_sides(regions, chains)
  prove every id, top in tops {
    top.passes(chains, top_of(regions[id].start)) > 0 and top.opposite().owner(chains) < id
  } by {
    runs_along_top(top, regions[id].start, chains, ids)
  }

  for id, top in tops {
    invariant have_same_cells(regions, old regions) and are_successors(unused, chains, ids, links)
    invariant every other, region in regions {
      region.parent == (old regions)[other].parent
        and region.holes.all(hole => hole.regions.is_empty())
    }

    invariant every other, region in regions {
      if other < id {
        has_rings_of(region, other, chains, ids, links)
          and begins_on_top(region, chains)
          and is_below_earlier(region, other, chains)
      } else {
        region.outer.is_empty() and region.holes.is_empty()
      }
    }

    invariant every other, region in regions {
      every side: Side {
        uses(region, side) == Int(side.owner(chains) == other and not is_listed(unused, side))
      }
    }

    prove uses(regions[id], top) == 0
    prove is_listed(unused, top)
    regions[id].outer = take_ring(edit unused, top, edit scratch)
    proof has_one_owner(regions[id].outer, chains, ids, links)
    prove every other, region in regions {
      every side: Side {
        uses(region, side) == Int(side.owner(chains) == other and not is_listed(unused, side))
      }
    }

    // The region above came earlier, so it has its outer ring already. If that didn't use the
    // other side of this chain, then this is the first region in one of its holes.
    above = top.opposite()
    if unused[above.index()] is none { continue }
    owner = above.region(chains) else panic("only a region's sides have successors")
    prove owner < id
    ring = take_ring(edit unused, above, edit scratch)
    proof has_one_owner(ring, chains, ids, links)
    regions[owner].holes.push(Hole { ring })
  }

  // The proof that no side is left out rests on this check.
  if unused.any(next => next is not none) { panic("every side is in an outer ring or a hole") }
}

// Removes the ring that begins with first from a list of successors, and returns it.
fn take_ring(edit unused: [Side?], first: Side, edit scratch: Ring) -> Ring {
  proved require is_listed(unused, first)
  claim unused.size == old unused.size
  claim every at, next in unused { next is none or next == (old unused)[at] }
  claim every side: Side {
    result.count_of(side) + Int(is_listed(unused, side)) == Int(is_listed(old unused, side))
  }

  claim result.size > 0 and result[0] == first
  claim every at, side in result {
    (old unused).get(side.index()) == some(some(next_in(result, at)))
  }

  scratch.clear()
  var side = first
  while unused[side.index()].take() is some(next) {
    invariant every at, each in unused { each is none or each == (old unused)[at] }
    invariant every each: Side {
      scratch.count_of(each) + Int(is_listed(unused, each)) == Int(is_listed(old unused, each))
    }

    invariant (scratch.first() else side) == first
    invariant every at, each in scratch {
      (old unused).get(each.index()) == some(some(scratch.get(at + 1) else side))
    }

    scratch.push(side)
    side = next
  }

  if side != first { panic("a ring ends where it began") }
  copy scratch
}

// Returns, for each region, the side that runs along the top of its first cell.
fn top_sides<L>(regions: [Region<L>], chains: [Chain]) -> List<Side> {
  claim result.size == regions.size
  claim every id, top in result {
    top.owner(chains) == id and top.leaves(regions[id].start, chains)
  }

  var tops = List<Side?>.filled(regions.size, none)
  for id, chain in chains {
    for side in sides_of(id) {
      region = side.region(chains) else continue

      // The border turns at the top left of a first cell, so that's one of the chain's points.
      start = regions[region].start
      if any n in 0..chain.points.size - 1 { side.point(chains, n) == start } {
        tops[region] = side
      }
    }
  }

  tops.map(top => top else panic("the top of a region's first cell is a crack"))
}

fn sides_of(chain: ChainId) -> [Side; 2] {
  [Side { chain, is_reversed: false }, Side { chain, is_reversed: true }]
}

// Where a side begins, and which way it sets off.
type Departure { point: Point, heading: Heading, side: Side }

// Returns the side that follows each side in its ring, or none for those that face the outside.
fn successors(chains: [Chain], ids: Grid<RegionId>, links: [Link]) -> List<Side?> {
  proved require are_borders_of(chains, ids)
  claim are_successors(result, chains, ids, links)
  claim every side: Side { is_listed(result, side) == (side.owner(chains) >= 0) }

  var departures = List<Departure>()
  for id in 0..chains.size {
    invariant departures.size == 2 * id
    invariant every at, departure in departures {
      departure.side.index() == at and departure.is_of(chains, ids)
    }

    proof opens_on_its_border(Side { chain: id, is_reversed: false }, chains, ids)
    proof opens_on_its_border(Side { chain: id, is_reversed: true }, chains, ids)
    for side in sides_of(id) {
      point = side.point(chains, 0)
      departures.push(Departure { point, heading: point.heading_to(side.point(chains, 1)), side })
    }
  }

  departures.sort_by_int(departure => departure.point.y * (ids.width + 1) + departure.point.x)

  var next = List<Side?>.filled(departures.size, none)
  meetings = departures.chunks_by(departure => departure.point)
  prove every departure in departures { departure.is_of(chains, ids) }
  prove every side: Side {
    side.chain >= chains.size or departures.any(departure => departure.side == side)
  }

  prove every at, departure in departures { meetings.any(meeting => meeting.has(departure)) } by {
    is_in_a_meeting(departures, at)
  }

  for done, meeting in meetings {
    invariant are_successors(next, chains, ids, links)
    invariant every earlier in meetings[..done] {
      every back in earlier { back.has_arrived(next, chains) }
    }

    // A side arrives at this point along each chain that leaves it.
    for count, back in meeting {
      invariant every each in meeting[..count] { each.has_arrived(next, chains) }

      region = region_at(ids, back.point.cell_on_left(back.heading)) else continue
      heading = onward(ids, links, region, back.point, back.heading.reversed())
      found = meeting.first_where(departure => departure.heading == heading)
      prove back.is_of(chains, ids)
      prove if found is some(out) {
        out.is_of(chains, ids) and out.point == back.point and out.heading == heading
      }

      next[back.side.opposite().index()] = found?.side else panic("a border never just stops")
    }
  }

  prove every side: Side { side.owner(chains) < 0 or is_listed(next, side) } by {
    prove side.chain >= chains.size
      or departures.any(departure => departure.side == side.opposite())
  }

  next
}

// Returns which way to go on from a point, having reached it with a region on your right.
fn onward(
  ids: Grid<RegionId>,
  links: [Link],
  region: RegionId,
  point: Point,
  heading: Heading,
) -> Heading {
  spec back = Step { x: point.x, y: point.y, heading: heading.reversed() }
  spec out = Step { ..back, heading: result }
  proved require back.left(ids) == region and back.is_crack(ids)
  claim out.right(ids) == region and is_proper_turn(back, out, ids, links)

  has_left = region_at(ids, point.cell_on_left(heading)) == region
  has_right = region_at(ids, point.cell_on_right(heading)) == region
  if not has_left {
    return if has_right { heading } else { heading.turned_right() }
  }

  if has_right { return heading.turned_left() }

  // The region touches itself at this corner. That closes the gap, even if the two cells are only
  // connected the long way round, unless another region connects through it.
  across: Link = if heading is :east | :west { :falling } else { :rising }
  is_cut = links[point.y * ids.width + point.x] == across
  if is_cut { heading.turned_right() } else { heading.turned_left() }
}

// The region on this side's right, or -1 if that's the outside or there's no such chain.
pub spec fn Side.owner(self, chains: [Chain]) -> Int {
  if @chain >= chains.size { return -1 }
  if @is_reversed { chains[@chain].left else -1 } else { chains[@chain].right }
}

// The number of times that this side takes a step.
internal spec fn Side.passes(self, chains: [Chain], step: Step) -> Int {
  if @chain >= chains.size { return 0 }
  passes(chains[@chain].points, if @is_reversed { step.back() } else { step })
}

// The side's points, in its own order.
internal spec fn Side.path(self, chains: [Chain]) -> [Point] {
  if @chain >= chains.size { return [] }
  if @is_reversed { chains[@chain].points.reversed() } else { chains[@chain].points }
}

// The side's first step. Its opposite's first step goes back from where it ends.
internal spec fn Side.opening(self, chains: [Chain]) -> Step {
  path = @path(chains)
  if path.size < 2 { Step { x: 0, y: 0, heading: :east } } else { step_toward(path[0], path[1]) }
}

// The number of times that a region's rings have a side.
pub spec fn uses<L>(region: Region<L>, side: Side) -> Int {
  region.outer.count_of(side) + region.holes.sum(hole => hole.ring.count_of(side))
}

// Each side of each chain is used once by the region on that side, and by no other.
pub spec fn use_each_side_once<L>(regions: [Region<L>], chains: [Chain]) -> Bool {
  every id, region in regions {
    every side: Side { uses(region, side) == Int(side.owner(chains) == id) }
  }
}

pub spec fn next_in(ring: [Side], at: Int) -> Side {
  require 0 <= at < ring.size

  ring[if at + 1 == ring.size { 0 } else { at + 1 }]
}

// Each side ends where the next begins.
pub spec fn is_closed(ring: [Side], chains: [Chain]) -> Bool {
  ring.size > 0 and every at, side in ring {
    side.chain < chains.size and side.joins(next_in(ring, at), chains)
  }
}

pub spec fn has_closed_rings<L>(region: Region<L>, chains: [Chain]) -> Bool {
  is_closed(region.outer, chains) and region.holes.all(hole => is_closed(hole.ring, chains))
}

internal spec fn Side.joins(self, next: Side, chains: [Chain]) -> Bool {
  (back, out) = (@opposite().opening(chains), next.opening(chains))
  back.x == out.x and back.y == out.y
}

pub spec fn has_rings_of<L>(
  region: Region<L>,
  id: Int,
  chains: [Chain],
  ids: Grid<RegionId>,
  links: [Link],
) -> Bool {
  goes_round(region.outer, id, chains, ids, links)
    and region.holes.all(hole => goes_round(hole.ring, id, chains, ids, links))
}

// It's a closed ring of this region, and turns the right way at each junction.
internal spec fn goes_round(
  ring: [Side],
  id: Int,
  chains: [Chain],
  ids: Grid<RegionId>,
  links: [Link],
) -> Bool {
  is_closed(ring, chains)
    and ring.all(side => side.owner(chains) == id)
    and every at, side in ring {
      is_proper_turn(side.opposite().opening(chains), next_in(ring, at).opening(chains), ids, links)
    }
}

// A ring comes to a point along back, and leaves along out.
internal spec fn is_proper_turn(back: Step, out: Step, ids: Grid<RegionId>, links: [Link]) -> Bool {
  opaque

  stays_clear_of_link(back, out, ids, links) and only_parts_at_link(back, out, ids, links)
}

// Where its region touches itself, a ring only turns right if the other two cells are linked.
spec fn only_parts_at_link(back: Step, out: Step, ids: Grid<RegionId>, links: [Link]) -> Bool {
  ahead = Step { ..back, heading: back.heading.reversed() }
  across: Link = if back.heading is :east | :west { :falling } else { :rising }
  out.heading != back.heading.turned_left()
    or ahead.left(ids) != back.left(ids)
    or stored_link(ids, links, back.x, back.y) == across
}

// Of two steps from one point, neither is across a link from the other.
internal spec fn stays_clear_of_link(
  back: Step,
  out: Step,
  ids: Grid<RegionId>,
  links: [Link],
) -> Bool {
  link = link_between_equals(ids, links, back.x, back.y)
  link is :unlinked or is_above(link, back.heading) == is_above(link, out.heading)
}

internal spec fn is_above(link: Link, heading: Heading) -> Bool {
  heading is :north or heading == if link is :falling { Heading.east } else { Heading.west }
}

// The link that the list has for a point. There's none on the edge of the grid.
internal spec fn stored_link(ids: Grid<RegionId>, links: [Link], x: Int, y: Int) -> Link {
  if not (0 < x < ids.width and 0 < y < ids.height) { return :unlinked }
  links.get(y * ids.width + x) else Link.unlinked
}

// The link at a point, if the two cells that it connects are in one region.
internal spec fn link_between_equals(ids: Grid<RegionId>, links: [Link], x: Int, y: Int) -> Link {
  match stored_link(ids, links, x, y) {
    :falling if id_at(ids, x - 1, y - 1) == id_at(ids, x, y) => :falling
    :rising if id_at(ids, x, y - 1) == id_at(ids, x - 1, y) => :rising
    else => :unlinked
  }
}

// The outer ring's first side runs along the top of the region's first cell.
pub spec fn begins_on_top<L>(region: Region<L>, chains: [Chain]) -> Bool {
  region.outer.size > 0 and region.outer[0].passes(chains, top_of(region.start)) > 0
}

internal spec fn top_of(cell: Point) -> Step { Step { x: cell.x, y: cell.y, heading: :east } }
