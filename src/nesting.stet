// Works out which regions surround which.

part proofs/nesting

import ./chains { Chain }
import ./regions { Region, RegionId, have_same_cells }
import ./rings { Hole, Side, use_each_side_once, uses }

// One of a region's holes.
type Enclosure { region: RegionId, hole: Size }

// Sets each region's parent, and lists it in the parent's hole. The rings must be assembled.
pub fn nest<L>(edit regions: [Region<L>], chains: [Chain]) {
  spec given = old regions
  proved require use_each_side_once(given, chains)
  proved require every id, region in given {
    region.parent is none
      and region.holes.all(hole => hole.regions.is_empty())
      and is_below_earlier(region, id, chains)
  }

  claim have_same_cells(regions, given) and have_same_rings(regions, given)
  claim every id in 0..regions.size { takes_parent_from_above(regions, given, id, chains) }
  claim lists_children(regions)

  // Two regions can't each be in a hole of the other, so a chain borders one hole at most.
  var hole_of_chain = List<Enclosure?>.filled(chains.size, none)
  for id, region in regions {
    for index, hole in region.holes {
      invariant every earlier in regions[..id] {
        earlier.holes.all(each => are_marked(each.ring, hole_of_chain))
      }

      invariant region.holes[..index].all(each => are_marked(each.ring, hole_of_chain))

      for side in hole.ring {
        invariant are_holes_of(hole_of_chain, regions)

        hole_of_chain[side.chain] = Enclosure { region: id, hole: index }
      }
    }
  }

  // The region above a first cell came earlier. Either this region is in one of its holes, or the
  // two are side by side in the same place.
  var enclosures = List<Enclosure?>()
  for id in 0..regions.size {
    invariant lists_children(regions) and enclosures.size == id
    invariant every done, each in enclosures { regions[done].parent == each?.region }
    invariant every later in id..regions.size { regions[later].parent is none }
    invariant every done in 0..id { takes_parent_from_above(regions, given, done, chains) }

    proof only_above_has_top_in_hole(hole_of_chain, given, id, chains)

    top = regions[id].outer[0]
    above = top.opposite().region(chains)
    enclosure = hole_of_chain[top.chain]
      else if above is some(other) { enclosures[other] } else { none }
    enclosures.push(enclosure)

    if enclosure is some(Enclosure { region, hole }) {
      regions[id].parent = region
      regions[region].holes[hole].regions.push(id)
    }
  }
}

pub fn roots<L>(regions: [Region<L>]) -> List<RegionId> {
  claim result.is_sorted() and every id: RegionId {
    result.count_of(id) == Int(id < regions.size and regions[id].parent is none)
  }

  var found = List<RegionId>()
  for id, region in regions {
    if region.parent is none { found.push(id) }
  }

  found
}

pub fn children<L>(regions: [Region<L>], region: RegionId) -> List<RegionId> {
  proved require region < regions.size and lists_children(regions)
  claim result.is_sorted() and every id: RegionId {
    result.count_of(id) == Int(id < regions.size and regions[id].parent == region)
  }

  holes = regions[region].holes
  prove every id: RegionId {
    holes.flat_map(hole => hole.regions).count_of(id)
      == holes.sum(hole => hole.regions.count_of(id))
  } by {
    count_in_holes(holes, id)
  }

  holes.flat_map(hole => hole.regions).sorted()
}

pub spec fn have_same_rings<L>(now: [Region<L>], before: [Region<L>]) -> Bool {
  now.size == before.size and every id, region in now {
    region.outer == before[id].outer
      and region.holes.map(hole => hole.ring) == before[id].holes.map(hole => hole.ring)
  }
}

// The side on the other hand of the top of a region's first cell.
pub spec fn ceiling<L>(region: Region<L>) -> Side {
  (region.outer.first() else Side { chain: 0, is_reversed: false }).opposite()
}

// The region above the first cell has a lower id, or else that cell is in the top row.
pub spec fn is_below_earlier<L>(region: Region<L>, id: Int, chains: [Chain]) -> Bool {
  region.outer.size > 0 and ceiling(region).owner(chains) < id
}

pub spec fn is_on_hole<L>(region: Region<L>, side: Side) -> Bool {
  region.holes.any(hole => hole.ring.has(side))
}

// A region's parent is the one above it if it's in a hole of that one, and otherwise they have the
// same parent.
pub spec fn takes_parent_from_above<L>(
  nested: [Region<L>],
  given: [Region<L>],
  id: Int,
  chains: [Chain],
) -> Bool {
  if not (0 <= id < given.size and nested.size == given.size) { return false }
  side = ceiling(given[id])
  (above, parent) = (side.owner(chains), nested[id].parent)
  if above < 0 { return parent is none }
  above < id
    and if is_on_hole(given[above], side) {
      parent == above
    } else {
      parent == nested[above].parent
    }
}

// A region that has a parent is listed once, in one of that parent's holes, and nowhere else.
pub spec fn lists_children<L>(regions: [Region<L>]) -> Bool {
  every id, region in regions {
    every child: RegionId {
      region.holes.sum(hole => hole.regions.count_of(child))
        == Int(child < regions.size and regions[child].parent == id)
    }
  }
}
