// Checks the rules for simplifying on many grids, against the model.

import outlines { Outlines, Point, Ring, Simplified }

import ./maps { Paths }
import ./samples { Sample }

test "the rules hold for every small grid of two labels" {
  set_time_limit(120s)
  (width, height) = each((1, 1), (1, 5), (5, 1), (4, 3), (3, 4))
  quarters = each(3, 4, 400)
  samples.each_small(width, height, 2, sample => check_rules(sample, quarters))
}

test "the rules hold for every small grid of three labels" {
  set_time_limit(120s)
  samples.each_small(3, 3, 3, sample => check_rules(sample, 400))
}

test "the rules hold for generated grids" (seed: u64) {
  set_time_limit(120s)
  for quarters in [0, 2, 3, 4, 6, 11, 400] { check_rules(samples.generated(seed), quarters) }
}

test "the rules hold for generated islands in winding borders" (seed: u64) {
  set_time_limit(120s)
  for quarters in [4, 9, 20, 400] { check_rules(samples.islands(seed), quarters) }
}

// The tolerance is in quarters of a cell.
fn check_rules(sample: Sample, quarters: Int) {
  traced = sample.trace()
  simplified = traced.simplify(F64(quarters) / 4.0)
  paths = simplified.chains.map(chain => chain.points)

  expect simplified.regions == traced.regions and simplified.roots() == traced.roots()
  expect every id in 0..traced.regions.size { simplified.children(id) == traced.children(id) }
  expect simplified.chains.map(chain => (chain.left, chain.right))
    == traced.chains.map(chain => (chain.left, chain.right))

  for id, chain in traced.chains {
    expect is_thinned(chain.points, paths[id], sample, quarters)
    expect maps.is_clear(paths, id)
    expect quarters > 0 or paths[id] == chain.points
  }

  expect maps.has_its_regions(traced, paths)
  check_nothing_needless(traced, paths, sample, quarters)
  check_polygons(traced, simplified, paths, sample)
  expect sample.trace().simplify(F64(quarters) / 4.0).chains == simplified.chains
}

// Returns true if a chain kept its ends and the grid's corners, in order, gained no point, and
// dropped none that's too far from the edge that replaces it.
fn is_thinned(traced: [Point], kept: [Point], sample: Sample, quarters: Int) -> Bool {
  if traced[0] != kept[0] or traced.last() != kept.last() { return false }

  var next = 1
  for point in traced[1..] {
    if point == kept[next] {
      next += 1
      continue
    }

    is_corner = point.x % sample.grid.width == 0 and point.y % sample.grid.height == 0
    if is_corner or not maps.is_near(point, kept[next - 1], kept[next], quarters) { return false }
  }

  next == kept.size
}

fn check_nothing_needless(traced: Outlines<Int>, paths: Paths, sample: Sample, quarters: Int) {
  var fewer = copy paths
  for id, path in paths {
    for at in 1..path.size - 1 {
      fewer[id] = path[..at] + path[at + 1..]
      expect not (is_thinned(traced.chains[id].points, fewer[id], sample, quarters)
        and maps.is_clear(fewer, id)
        and maps.has_its_regions(traced, fewer))
    }

    fewer[id] = path
  }
}

fn check_polygons(
  traced: Outlines<Int>,
  simplified: Simplified<Int>,
  paths: Paths,
  sample: Sample,
) {
  (width, height) = (sample.grid.width, sample.grid.height)
  shapes = maps.shapes(traced, paths)
  polygons = simplified.polygons()
  expect polygons.size == shapes.size
  expect polygons.sum(polygon => polygon.area()) == F64(width * height)
  for id, region in traced.regions {
    polygon = polygons[id]
    expect polygon.label == region.label and polygon.area() * 2.0 == F64(shapes[id].twice_area())
    expect polygon.holes.size == region.holes.size
    check_contour(polygon.outer, region.outer, paths)
    for at, hole in region.holes { check_contour(polygon.holes[at], hole.ring, paths) }
  }

  painted = simplified.paint()
  ids = List.filled_by(shapes.size, id => id)
  expect painted.width == width and painted.height == height
  for at, label in painted.cells {
    holders = ids.filter(id => shapes[id].holds_center(at % width, at / width))
    expect holders.map(id => traced.regions[id].label) == [label]
  }
}

// A contour has its ring's points in order, from the leftmost of its top row.
fn check_contour(contour: [Point], ring: Ring, paths: Paths) {
  points = maps.joined(ring, paths)[1..]
  expect any at in 0..points.size { contour == points[at..] + points[..at] }
  expect points.min_by(point => (point.y, point.x)) == contour[0]
}
