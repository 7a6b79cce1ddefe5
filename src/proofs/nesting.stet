// Why nesting finds the hole that each region is in.

part of nesting

spec fn are_marked(ring: [Side], hole_of_chain: [Enclosure?]) -> Bool {
  ring.all(side => hole_of_chain.get(side.chain) is some(some(_)))
}

// Each chain that's marked with a hole is in that hole's ring.
spec fn are_holes_of<L>(hole_of_chain: [Enclosure?], regions: [Region<L>]) -> Bool {
  every chain, marked in hole_of_chain {
    if marked is some(Enclosure { region, hole }) {
      region < regions.size
        and hole < regions[region].holes.size
        and regions[region].holes[hole].ring.any(side => side.chain == chain)
    }
  }
}

// The top of a first cell is in its region's outer ring, so only the other side can be in a hole.
proof fn only_above_has_top_in_hole<L>(
  hole_of_chain: [Enclosure?],
  regions: [Region<L>],
  id: Int,
  chains: [Chain],
) {
  require use_each_side_once(regions, chains), are_holes_of(hole_of_chain, regions)
  require 0 <= id < regions.size, regions[id].outer.size > 0

  spec side = ceiling(regions[id])
  claim if hole_of_chain.get(side.chain) is some(some(found)) {
    found.region == side.owner(chains) and is_on_hole(regions[found.region], side)
  }
}

proof fn count_in_holes(holes: [Hole], id: RegionId) {
  claim holes.flat_map(hole => hole.regions).count_of(id)
    == holes.sum(hole => hole.regions.count_of(id))

  if holes.size > 0 { count_in_holes(holes[..holes.size - 1], id) }
}
