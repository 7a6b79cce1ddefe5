// A trace whose chains have been thinned.

import ./chains { Chain }
import ./nesting
import ./regions { Region, RegionId }
import ./thinning { SimplifiedChain }
import ./tolerances { Tolerance, ToleranceError }

// The same map as a trace, with fewer points.
pub type Simplified<L> {
  // These are the trace's, so a region's area and start are those of its traced cells.
  pub readonly regions: List<Region<L>>,
  pub readonly chains: List<SimplifiedChain>,
  width: Size,
  height: Size,
}
  claim nesting.lists_children(@regions)

pub fn simplify<L: Copy>(
  regions: [Region<L>],
  chains: [Chain],
  width: Size,
  height: Size,
  tolerance: F64,
) -> Simplified<L> fails ToleranceError {
  proved require nesting.lists_children(regions)

  thinned = thinning.thin(chains, width, Tolerance(tolerance))
  Simplified { regions: copy regions, chains: thinned, width, height }
}

// Returns the regions that nothing surrounds, in order of id.
pub fn Simplified.roots(self) -> List<RegionId> { nesting.roots(@regions) }

// Returns the regions whose parent this one is, in order of id.
pub fn Simplified.children(self, region: RegionId) -> List<RegionId> {
  require region < @regions.size

  nesting.children(@regions, region)
}
