// The spec's promises that take more than one call to state. Each function makes the real calls.
// This isn't a pub module, so the package's users can't import it.

import ./outlines { Grid, Outlines, Polygon, RegionId, Simplified }
import ./src/crossings { covers }
import ./src/painting { layers }
import ./src/regions { is_same_label }
import ./src/proofs/paths { id_at }

// Painting a trace's polygons succeeds, and gives back the grid that was traced.
pub fn trace_and_paint(labels: Grid<Int>) -> Grid<Int> {
  claim succeeds and result == labels

  paint_back(outlines.trace(labels), labels)
}

// So it does when corners connect, however the labels are ranked.
pub fn trace_ranked_and_paint(labels: Grid<Int>, rank: pure fn(Int) -> Int) -> Grid<Int> {
  claim succeeds and result == labels

  paint_back(outlines.trace_connecting_corners(labels, rank), labels)
}

// A float comes back equal to what it was, or as a NaN if it was one.
pub fn trace_and_paint_floats(labels: Grid<F64>, connects_corners: Bool) -> Grid<F64> {
  claim succeeds and has_labels_of(result, labels)

  traced = if connects_corners {
    outlines.trace_connecting_corners(labels, label => label)
  } else {
    outlines.trace(labels)
  }

  paint_back(traced, labels)
}

// A label that lists the ones that it equals, so its `==` can be any relation at all. A user's
// release proves the claims again for their labels, and the prover may know nothing of their `==`.
pub type AnyLabel { id: Int, equal_ids: List<Int> }

AnyLabel is Equal {
  fn equals(self, other: AnyLabel) -> Bool { @equal_ids.has(other.id) }
}

// However `==` behaves, a trace that returns has lost no label.
pub fn trace_and_paint_any(labels: Grid<AnyLabel>, connects_corners: Bool) -> Grid<AnyLabel> {
  claim succeeds and has_labels_of(result, labels)

  traced = if connects_corners {
    outlines.trace_connecting_corners(labels, label => label.id)
  } else {
    outlines.trace(labels)
  }

  paint_back(traced, labels)
}

// A polygon's area, which is worked out from its points, is the number of cells in its region.
pub fn area_of_polygon<L: Copy>(traced: Outlines<L>, region: RegionId) -> Int {
  require region < traced.regions.size
  claim result == traced.regions[region].area and result == traced.ids().cells.count_of(region)

  traced.polygon(region).area()
}

// The claims of simplify_by_label hold for any way of giving tolerances, and not just for those
// that the tests use.
pub fn simplify_by_any_tolerances(
  traced: Outlines<Int>,
  tolerance: pure fn(Int) -> F64,
) -> Simplified<Int> {
  claim succeeds
    == every region in traced.regions { 0.0 <= tolerance(region.label) < F64.infinity() }

  traced.simplify_by_label(tolerance)
}

// Giving every label the same tolerance gives what that one tolerance does.
pub fn simplify_both_ways(traced: Outlines<Int>, tolerance: F64) -> Bool {
  claim if succeeds { result }

  traced.simplify_by_label(_ => tolerance).chains == traced.simplify(tolerance).chains
}

fn paint_back<L: Equal + Copy>(traced: Outlines<L>, labels: Grid<L>) -> Grid<L> {
  proved require traced.describes(labels)
  claim succeeds and has_labels_of(result, labels)

  polygons = traced.polygons()
  prove every x in 0..labels.width {
    every y in 0..labels.height { layers(polygons, x, y) == 1 }
  } by {
    one_covers(polygons, id_at(traced.ids(), x, y), x, y)
  }

  painted = outlines.paint(polygons, labels.width, labels.height)
  prove every at, label in painted.cells { is_same_label(label, labels.cells[at]) } by {
    (x, y) = (at % labels.width, at / labels.width)
    prove id_at(traced.ids(), x, y) == traced.ids().cells[at]
  }

  painted
}

spec fn has_labels_of<L: Equal>(painted: Grid<L>, labels: Grid<L>) -> Bool {
  painted.width == labels.width
    and painted.height == labels.height
    and painted.cells.size == labels.cells.size
    and every at, label in painted.cells { is_same_label(label, labels.cells[at]) }
}

proof fn one_covers<L>(polygons: [Polygon<L>], only: Int, x: Int, y: Int) {
  require every id, polygon in polygons { covers(polygon, x, y) == (id == only) }
  claim layers(polygons, x, y) == Int(0 <= only < polygons.size)

  if polygons.size > 0 { one_covers(polygons[..polygons.size - 1], only, x, y) }
}
