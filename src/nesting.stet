// Works out which regions surround which.

import ./chains { Chain }
import ./regions { Region, RegionId, have_same_cells }

// One of a region's holes.
type Enclosure { region: RegionId, hole: Size }

// Sets each region's parent, and lists it in the parent's hole. The rings must be assembled.
pub fn nest<L>(edit regions: [Region<L>], chains: [Chain]) {
  claim have_same_cells(regions, old regions) and have_same_rings(regions, old regions)

  // Two regions can't each be in a hole of the other, so a chain borders one hole at most.
  var hole_of_chain = List<Enclosure?>.filled(chains.size, none)
  for id, region in regions {
    for index, hole in region.holes {
      for side in hole.ring {
        hole_of_chain[side.chain] = Enclosure { region: id, hole: index }
      }
    }
  }

  // The region above a first cell came earlier. Either this region is in one of its holes, or the
  // two are side by side in the same place.
  var enclosures = List<Enclosure?>()
  for id in 0..regions.size {
    invariant have_same_cells(regions, old regions) and have_same_rings(regions, old regions)

    top = regions[id].outer[0]
    above = top.opposite().region(chains)
    enclosure = hole_of_chain[top.chain]
      else if above is some(other) { enclosures[other] } else { none }
    enclosures.push(enclosure)

    if enclosure is some(Enclosure { region, hole }) {
      regions[id].parent = region
      regions[region].holes[hole].regions.push(id)
    }
  }
}

pub spec fn have_same_rings<L>(now: [Region<L>], before: [Region<L>]) -> Bool {
  now.size == before.size and every id, region in now {
    region.outer == before[id].outer
      and region.holes.map(hole => hole.ring) == before[id].holes.map(hole => hole.ring)
  }
}
