// The spec's promises that take more than one call to state. Each function makes the real calls,
// and is proved to return true.

import ./outlines { Grid, Outlines, Polygon, RegionId }
import ./src/crossings { covers }
import ./src/painting { layers }
import ./src/paths { id_at }

// Painting a trace's polygons succeeds, and gives back the grid that was traced.
pub fn trace_paints_back<L: Equal + Copy>(labels: Grid<L>) -> Bool {
  claim result

  paints_back(outlines.trace(labels), labels)
}

// So it does when corners connect, however the labels are ranked.
pub fn ranked_trace_paints_back<L: Equal + Copy, Rank: Ordered>(
  labels: Grid<L>,
  rank: pure fn(L) -> Rank,
) -> Bool {
  claim result

  paints_back(outlines.trace_connecting_corners(labels, rank), labels)
}

// A polygon's area, which is worked out from its points, is the number of cells in its region.
pub fn area_is_cell_count<L: Copy>(traced: Outlines<L>, region: RegionId) -> Int {
  require region < traced.regions.size
  claim result == traced.regions[region].area and result == traced.ids().cells.count_of(region)

  traced.polygon(region).area()
}

fn paints_back<L: Equal + Copy>(traced: Outlines<L>, labels: Grid<L>) -> Bool {
  proved require traced.describes(labels)
  claim result

  polygons = traced.polygons()
  prove every x in 0..labels.width {
    every y in 0..labels.height { layers(polygons, x, y) == 1 }
  } by {
    one_covers(polygons, id_at(traced.ids(), x, y), x, y)
  }

  painted = outlines.paint(polygons, labels.width, labels.height) catch _ { return false }
  prove every at, label in painted.cells { label == labels.cells[at] } by {
    (x, y) = (at % labels.width, at / labels.width)
    prove id_at(traced.ids(), x, y) == traced.ids().cells[at]
    prove covers(polygons[traced.ids().cells[at]], x, y)
  }

  painted == labels
}

proof fn one_covers<L>(polygons: [Polygon<L>], only: Int, x: Int, y: Int) {
  require every id, polygon in polygons { covers(polygon, x, y) == (id == only) }
  claim layers(polygons, x, y) == Int(0 <= only < polygons.size)

  if polygons.size > 0 { one_covers(polygons[..polygons.size - 1], only, x, y) }
}
