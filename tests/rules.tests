// Checks the rules in NOTES.md on many grids, against the model.

import outlines { Border, Contour, Outlines, Point, Polygon, Side }

import ./model { Model }
import ./samples { Sample }

test "the rules hold for every small grid of two labels" {
  set_time_limit(120s)
  (width, height) = each((0, 0), (0, 3), (3, 0), (1, 1), (1, 5), (5, 1), (3, 3), (4, 3), (3, 4))
  samples.each_small(width, height, 2, check_rules)
}

test "the rules hold for every small grid of three labels" {
  set_time_limit(120s)
  (width, height) = each((2, 3), (3, 2), (3, 3))
  samples.each_small(width, height, 3, check_rules)
}

test "the rules hold for generated grids" (seed: u64) { check_rules(samples.generated(seed)) }

fn check_rules(sample: Sample) {
  traced = sample.trace()
  expected = Model(sample)
  check_regions(sample, traced, expected)
  check_chains(traced, expected)
  check_rings(traced)
  check_polygons(sample, traced, expected)
  check_nesting(traced, expected)
  check_borders(traced, expected)
  expect outlines.paint(traced.polygons(), expected.width, expected.height) == sample.grid
}

fn check_regions(sample: Sample, traced: Outlines<Int>, expected: Model) {
  expect traced.regions.size == expected.count
  for id, region in traced.regions {
    cells = expected.cells_of(id)
    expect region.area == cells.size and region.start == cells[0]
    for cell in cells {
      expect traced.region_at(cell.x, cell.y) == id
      expect sample.grid.get(cell.x, cell.y) == region.label
    }
  }
}

fn check_chains(traced: Outlines<Int>, expected: Model) {
  var unclaimed = expected.cracks()
  junctions = expected.junctions()
  for chain in traced.chains {
    steps = model.steps(chain.points)
    expect chain.length == steps.size and (chain.left else -1) < chain.right

    // Every crack is in exactly one chain, which knows the regions on its two sides.
    for step in steps {
      expect unclaimed.swap_remove(step) is some((right, left))
        and right == chain.right
        and left == chain.left
      _ = unclaimed.swap_remove(step.reversed())
    }

    // A chain ends at junctions and nowhere else, and has no needless points.
    (first, last) = (steps[0].from, steps[steps.size - 1].to)
    expect first == last or (junctions.has(first) and junctions.has(last))
    expect not steps[1..].any(step => junctions.has(step.from))
    for at in 2..chain.points.size {
      (before, after) = (chain.points[at - 2], chain.points[at])
      expect before.x != after.x and before.y != after.y
    }
  }

  expect unclaimed.is_empty()
}

fn check_rings(traced: Outlines<Int>) {
  var unused = Map<Side, Int>()
  for id, chain in traced.chains {
    unused[Side { chain: id, is_reversed: false }] = chain.right
    if chain.left is some(left) { unused[Side { chain: id, is_reversed: true }] = left }
  }

  // Each side of a chain is used once, by the region on that side, in a ring that joins up.
  for id, region in traced.regions {
    for ring in region.holes.map(hole => hole.ring) + [region.outer] {
      expect not ring.is_empty()
      for at, side in ring {
        expect unused.swap_remove(side) == id
        expect points_of(traced, side).last() == points_of(traced, ring[(at + 1) % ring.size])[0]
      }
    }
  }

  expect unused.is_empty()
}

fn points_of(traced: Outlines<Int>, side: Side) -> List<Point> {
  points = traced.chains[side.chain].points
  if side.is_reversed { points.reversed() } else { points }
}

fn check_polygons(sample: Sample, traced: Outlines<Int>, expected: Model) {
  var unclaimed = expected.cracks()
  junctions = expected.junctions()
  for id, polygon in traced.polygons() {
    cells = expected.cells_of(id)
    expect polygon == traced.polygon(id) and polygon.label == traced.regions[id].label
    expect polygon.area() == cells.size and polygon.outer[0] == cells[0]
    expect polygon.holes.map(hole => (hole[0].y, hole[0].x)).is_sorted()

    for contour in polygon.holes + [polygon.outer] {
      // The contours have each of the region's cracks once, with the region on the right.
      steps = model.steps(contour + [contour[0]])
      for step in steps {
        expect unclaimed.swap_remove(step) is some((right, _)) and right == id
      }

      check_points(contour, junctions)

      // Map formats refuse a ring that touches itself. Only a connected corner may cause that.
      if sample.ranks is none {
        expect Set.of(steps.map(step => step.from)).size == steps.size
      }
    }
  }

  expect unclaimed.is_empty()
}

// A contour begins at the leftmost point of its top row, and has a point at each turn and each
// junction, and nowhere else.
fn check_points(contour: Contour, junctions: Set<Point>) {
  steps = model.steps(contour + [contour[0]])
  expect steps.map(step => step.from).min_by(point => (point.y, point.x)) == contour[0]

  var wanted = List<Point>()
  for at, step in steps {
    before = steps[(at + steps.size - 1) % steps.size].from
    is_turn = before.x != step.to.x and before.y != step.to.y
    if is_turn or junctions.has(step.from) { wanted.push(step.from) }
  }

  expect contour == wanted
}

fn check_nesting(traced: Outlines<Int>, expected: Model) {
  parents = expected.parents()
  ids = List.filled_by(expected.count, id => Size(id))
  expect traced.roots() == ids.filter(id => parents[id] is none)
  for id, region in traced.regions {
    expect region.parent == parents[id]
    expect traced.children(id) == ids.filter(child => parents[child] == id)

    // Each child is listed in the hole that its cells are in.
    for index, contour in traced.polygon(id).holes {
      filled = [Polygon { label: true, outer: contour }]
      mask = outlines.paint(filled, expected.width, expected.height, background: false)
      expect region.holes[index].regions == traced.children(id).filter(child => {
        expected.cells_of(child).all(cell => mask.get(cell.x, cell.y) == true)
      })
    }
  }
}

fn check_borders(traced: Outlines<Int>, expected: Model) {
  var sides = Map<(Int, Int?), Int>(), borders = List<Border>()
  for _, pair in expected.cracks() { sides.increment(pair) }
  for first in 0..expected.count {
    for second in 0..expected.count {
      length = sides.get((first, second)) else 0
      expect traced.shared_length(first, second) == length
      if first < second and length > 0 { borders.push(Border { first, second, length }) }
    }
  }

  expect traced.borders == borders
}
