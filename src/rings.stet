// Joins chains end to end into the rings that go round each region and each of its holes.

import ./chains { Chain, ChainId }
import ./corners { Link }
import ./geometry { Heading, Point }
import ./grid { Grid }
import ./regions { Region, RegionId, have_same_cells, region_at }

// One side of a chain. It follows the chain forward or backward, so as to keep its region on the
// right.
pub data Side { chain: ChainId, is_reversed: Bool }

// Each side begins where the one before it ends. An outer ring runs clockwise, and a hole's runs
// counterclockwise.
pub type Ring = List<Side>

// The regions are those that are directly inside it, in order of id. Each may hold others.
pub data Hole { ring: Ring, regions: List<RegionId> = [] }

// Returns the other side of the same chain.
pub fn Side.opposite(self) -> Side { Side { chain: @chain, is_reversed: not @is_reversed } }

// A position in a list that has an item for each side of each chain.
internal fn Side.index(self) -> Int { 2 * @chain + Int(@is_reversed) }

internal fn Side.region(self, chains: [Chain]) -> RegionId? {
  if @is_reversed { chains[@chain].left } else { chains[@chain].right }
}

// Returns the nth point of the chain, in this side's order.
internal fn Side.point(self, chains: [Chain], n: Int) -> Point {
  points = chains[@chain].points
  points[if @is_reversed { points.size - 1 - n } else { n }]
}

// Gives each region its outer ring and its holes. An outer ring begins with the side that runs
// along the top of the region's first cell.
pub fn assemble<L>(edit regions: [Region<L>], chains: [Chain], ids: Grid<RegionId>, links: [Link]) {
  claim have_same_cells(regions, old regions)

  var unused = successors(chains, ids, links), scratch = Ring()
  for id, top in top_sides(regions, chains) {
    regions[id].outer = take_ring(edit unused, top, edit scratch)

    // The region above came earlier, so it has its outer ring already. If that didn't use the
    // other side of this chain, then this is the first region in one of its holes.
    above = top.opposite()
    if unused[above.index()] is none { continue }
    owner = above.region(chains) else panic("only a region's sides have successors")
    regions[owner].holes.push(Hole { ring: take_ring(edit unused, above, edit scratch) })
  }
}

// Removes the ring that begins with first from a list of successors, and returns it.
fn take_ring(edit unused: [Side?], first: Side, edit scratch: Ring) -> Ring {
  scratch.clear()
  var side = first
  while unused[side.index()].take() is some(next) {
    scratch.push(side)
    side = next
  }

  if side != first { panic("a ring ends where it began") }
  copy scratch
}

// Returns, for each region, the side that runs along the top of its first cell.
fn top_sides<L>(regions: [Region<L>], chains: [Chain]) -> List<Side> {
  var tops = List<Side?>.filled(regions.size, none)
  for id, chain in chains {
    for side in sides_of(id) {
      region = side.region(chains) else continue

      // The border turns at the top left of a first cell, so that's one of the chain's points.
      start = regions[region].start
      if any n in 0..chain.points.size - 1 { side.point(chains, n) == start } {
        tops[region] = side
      }
    }
  }

  tops.map(top => top else panic("the top of a region's first cell is a crack"))
}

fn sides_of(chain: ChainId) -> [Side; 2] {
  [Side { chain, is_reversed: false }, Side { chain, is_reversed: true }]
}

// Where a side begins, and which way it sets off.
type Departure { point: Point, heading: Heading, side: Side }

// Returns the side that follows each side in its ring, or none for those that face the outside.
fn successors(chains: [Chain], ids: Grid<RegionId>, links: [Link]) -> List<Side?> {
  var departures = List<Departure>()
  for id in 0..chains.size {
    for side in sides_of(id) {
      point = side.point(chains, 0)
      departures.push(Departure { point, heading: point.heading_to(side.point(chains, 1)), side })
    }
  }

  departures.sort_by_int(departure => departure.point.y * (ids.width + 1) + departure.point.x)

  var next = List<Side?>.filled(departures.size, none)
  for meeting in departures.chunks_by(departure => departure.point) {
    // A side arrives at this point along each chain that leaves it.
    for back in meeting {
      region = region_at(ids, back.point.cell_on_left(back.heading)) else continue
      heading = onward(ids, links, region, back.point, back.heading.reversed())
      found = meeting.first_where(departure => departure.heading == heading)
      next[back.side.opposite().index()] = found?.side else panic("a border never just stops")
    }
  }

  next
}

// Returns which way to go on from a point, having reached it with a region on your right.
fn onward(
  ids: Grid<RegionId>,
  links: [Link],
  region: RegionId,
  point: Point,
  heading: Heading,
) -> Heading {
  has_left = region_at(ids, point.cell_on_left(heading)) == region
  has_right = region_at(ids, point.cell_on_right(heading)) == region
  if not has_left {
    return if has_right { heading } else { heading.turned_right() }
  }

  if has_right { return heading.turned_left() }

  // The region touches itself at this corner. That closes the gap, even if the two cells are only
  // connected the long way round, unless another region connects through it.
  across: Link = if heading is :east | :west { :falling } else { :rising }
  is_cut = links[point.y * ids.width + point.x] == across
  if is_cut { heading.turned_right() } else { heading.turned_left() }
}
