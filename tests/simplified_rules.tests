// Checks the rules for simplifying on many grids, against the model.

import outlines { Outlines, Point, Ring, Simplified }
import random

import ./samples { Sample }
import ./simplified_model as model { Paths }

test "the rules hold for every small grid of two labels" {
  set_time_limit(120s)
  (width, height) = each((1, 1), (1, 5), (5, 1), (4, 3), (3, 4))
  quarters = each(3, 4, 400)
  samples.each_small(width, height, 2, sample => check_rules(sample, quarters))
}

test "the rules hold for every small grid of three labels" {
  set_time_limit(120s)
  samples.each_small(3, 3, 3, sample => check_rules(sample, 400))
}

test "the rules hold for generated grids" (seed: u64) {
  set_time_limit(120s)
  for quarters in [0, 2, 3, 4, 6, 11, 400] { check_rules(samples.generated(seed), quarters) }
}

test "the rules hold for generated islands in winding borders" (seed: u64) {
  set_time_limit(120s)
  for quarters in [4, 9, 20, 400] { check_rules(samples.islands(seed), quarters) }
}

test "the rules hold for a strip along which an edge grows a point at a time" {
  set_time_limit(120s)
  check_rules(samples.ragged_strip(180, each(false, true)), 12)
}

test "the rules hold for every small grid of three labels, each with its own tolerance" {
  set_time_limit(120s)
  samples.each_small(3, 3, 3, sample => check_rules_by_label(sample, [400, 0, 3]))
}

test "the rules hold for generated grids and islands, with a tolerance for each label" (seed: u64) {
  set_time_limit(120s)
  var rng = random.new(~seed)
  for sample in [samples.generated(seed), samples.islands(seed)] {
    for _ in 0..3 {
      check_rules_by_label(sample, List.filled_by(4, _ => [0, 3, 4, 6, 11, 400][rng.below(6)]))
    }
  }
}

// The tolerance is in quarters of a cell.
fn check_rules(sample: Sample, quarters: Int) {
  traced = sample.trace()
  simplified = traced.simplify(F64(quarters) / 4.0)
  check_simplified(traced, simplified, sample, traced.regions.map(_ => quarters))
  expect sample.trace().simplify(F64(quarters) / 4.0).chains == simplified.chains
  expect traced.simplify_by_label(_ => F64(quarters) / 4.0).chains == simplified.chains
}

fn check_rules_by_label(sample: Sample, quarters: [Int]) {
  traced = sample.trace()
  tolerances = quarters.map(count => F64(count) / 4.0)
  simplified = traced.simplify_by_label(label => tolerances[label])
  check_simplified(traced, simplified, sample, traced.regions.map(region => quarters[region.label]))
  expect sample.trace().simplify_by_label(label => tolerances[label]).chains == simplified.chains
}

// For each chain, the tolerance of every region whose outline it's in, in quarters of a cell.
type Limits = List<List<Int>>

fn limits_of(traced: Outlines<Int>, region_quarters: [Int]) -> Limits {
  var limits = List.filled(traced.chains.size, List<Int>())
  for id, region in traced.regions {
    for side in region.outer + region.holes.flat_map(hole => hole.ring) {
      limits[side.chain].push(region_quarters[id])
    }
  }

  limits
}

fn check_simplified(
  traced: Outlines<Int>,
  simplified: Simplified<Int>,
  sample: Sample,
  region_quarters: [Int],
) {
  paths = simplified.chains.map(chain => chain.points)
  limits = limits_of(traced, region_quarters)

  expect simplified.regions == traced.regions and simplified.roots() == traced.roots()
  expect every id in 0..traced.regions.size { simplified.children(id) == traced.children(id) }
  expect simplified.chains.map(chain => (chain.left, chain.right))
    == traced.chains.map(chain => (chain.left, chain.right))

  for id, chain in traced.chains {
    expect limits[id].all(quarters => is_thinned(chain.points, paths[id], sample, quarters))
    expect model.is_clear(paths, id)
    expect not limits[id].has(0) or paths[id] == chain.points
  }

  expect model.has_its_regions(traced, paths)
  check_nothing_needless(traced, paths, sample, limits)
  check_polygons(traced, simplified, paths, sample)
}

// Returns true if a chain kept its ends and the grid's corners, in order, gained no point, and
// dropped none that's too far from the edge that replaces it.
fn is_thinned(traced: [Point], kept: [Point], sample: Sample, quarters: Int) -> Bool {
  if traced[0] != kept[0] or traced.last() != kept.last() { return false }

  var next = 1
  for point in traced[1..] {
    if point == kept[next] {
      next += 1
      continue
    }

    is_corner = point.x % sample.grid.width == 0 and point.y % sample.grid.height == 0
    if is_corner or not model.is_near(point, kept[next - 1], kept[next], quarters) { return false }
  }

  next == kept.size
}

fn check_nothing_needless(traced: Outlines<Int>, paths: Paths, sample: Sample, limits: Limits) {
  var fewer = copy paths
  for id, path in paths {
    points = traced.chains[id].points
    for at in 1..path.size - 1 {
      fewer[id] = path[..at] + path[at + 1..]
      expect not (limits[id].all(quarters => is_thinned(points, fewer[id], sample, quarters))
        and model.is_clear(fewer, id)
        and model.has_its_regions(traced, fewer))
    }

    fewer[id] = path
  }
}

fn check_polygons(
  traced: Outlines<Int>,
  simplified: Simplified<Int>,
  paths: Paths,
  sample: Sample,
) {
  (width, height) = (sample.grid.width, sample.grid.height)
  shapes = model.shapes(traced, paths)
  polygons = simplified.polygons()
  expect polygons.size == shapes.size
  expect polygons.sum(polygon => polygon.area()) == F64(width * height)
  for id, region in traced.regions {
    polygon = polygons[id]
    expect polygon.label == region.label and polygon.area() * 2.0 == F64(shapes[id].twice_area())
    expect polygon.holes.size == region.holes.size
    check_contour(polygon.outer, region.outer, paths)
    for at, hole in region.holes { check_contour(polygon.holes[at], hole.ring, paths) }
  }

  painted = simplified.paint()
  ids = List.filled_by(shapes.size, id => id)
  expect painted.width == width and painted.height == height
  for at, label in painted.cells {
    holders = ids.filter(id => shapes[id].holds_center(at % width, at / width))
    expect holders.map(id => traced.regions[id].label) == [label]
  }
}

// A contour has its ring's points in order, from the leftmost of its top row.
fn check_contour(contour: [Point], ring: Ring, paths: Paths) {
  points = model.joined(ring, paths)[1..]
  expect any at in 0..points.size { contour == points[at..] + points[..at] }
  expect points.min_by(point => (point.y, point.x)) == contour[0]
}
