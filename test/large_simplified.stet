// Simplifies large grids of awkward shapes, checks the answers, and prints the times. Its one
// optional argument is the length of a grid's side.

import math { tau }
import outlines { Grid, Outlines, Point, Simplified, ToleranceError }
import random

// For a million cells. The slowest shape takes a second or two, and quadratic time would be
// minutes.
const time_limit = 30s

fn main() -> u8 {
  args = Env.args()
  wanted = if args.is_empty() { some(1024) } else { args[0].to_int() }
  side = Size.of(wanted else -1) else {
    Log.line("the side has to be a whole number")
    return 2
  }

  var rng = random.new(1)
  run("noise", side, side, (_, _) => rng.below(4))
  run("mask of noise", side, side, (_, _) => rng.below(2))
  run("speckled", side, side, (x, y) => if rng.below(16) == 0 { 2 } else { (x + y) / 50 % 2 })
  run("diagonal", 4096, 4096, (x, y) => Int(x > y))
  run("stripes", side, side, (x, y) => (x + y) / 2 % 2)
  run("elbows", side, side, (x, y) => min(x, y) % 2)
  run("comb", side, side, (x, y) => Int(y == side - 1 or x % 2 == 0))
  run("spiral", side, side, (x, y) => spiral(x - side / 2, y - side / 2))
  run("zipper", 3, side * side / 3, (x, y) => Int(x > y % 2))
  0
}

// Its border can only be straightened from the middle outward, a point at a time.
fn spiral(x: Int, y: Int) -> Int {
  turns = F64(x).hypot(F64(y)) / 3.0 + F64(y).atan2(F64(x)) / tau
  Int(turns.floor_mod(1.0) < 0.5)
}

fn run(name: Str, width: Size, height: Size, label: fn(Int, Int) -> Int) {
  cells = List.filled_by(width * height, at => u8(label(at % width, at / width)))
  grid = Grid.new(width, height, cells)
  traced = outlines.trace_connecting_corners(grid, each_label => each_label)
  for tolerance in [1.0, 8.5, 1e9] {
    check("{name} at {tolerance}", grid, traced, [tolerance; 4], () => traced.simplify(tolerance))
  }

  mixed = [1e9, 8.5, 0.0, 1.0]
  check("{name} by label", grid, traced, mixed, () => traced.simplify_by_label(at => mixed[at]))
}

// There's a tolerance for each label.
fn check(
  name: Str,
  grid: Grid<u8>,
  traced: Outlines<u8>,
  tolerances: [F64],
  simplify: fn() -> Simplified<u8> fails ToleranceError,
) {
  started = Clock.monotonic()
  simplified = simplify()
  taken = Clock.monotonic() - started
  if taken > time_limit * max(grid.cells.size >> 20, 1) { panic("simplifying took {taken}") }

  areas = simplified.polygons().map(polygon => polygon.area())
  if areas.any(area => area <= 0.0) { panic("a region has no area") }
  if areas.sum() != F64(grid.cells.size) { panic("the areas don't add up") }
  for region in traced.regions {
    for side in region.outer + region.holes.flat_map(hole => hole.ring) {
      kept = simplified.chains[side.chain].points
      check_distances(traced.chains[side.chain].points, kept, tolerances[region.label])
    }
  }

  check_rows(simplified, grid.width, grid.height)

  traced_count = traced.chains.sum(chain => chain.points.size)
  count = simplified.chains.sum(chain => chain.points.size)
  Console.print("{name}: {count} of {traced_count} points in {taken.ms()} ms")
}

fn check_distances(traced: [Point], kept: [Point], tolerance: F64) {
  var next = 1
  for point in traced[1..] {
    if point == kept[next] {
      next += 1
    } else if distance(point, kept[next - 1], kept[next]) > tolerance + 1e-9 {
      panic("a dropped point is too far from its edge")
    }
  }

  if kept[0] != traced[0] or next != kept.size { panic("a chain gained a point") }
}

fn distance(point: Point, from: Point, to: Point) -> F64 {
  (dx, dy) = (F64(to.x - from.x), F64(to.y - from.y))
  (x, y) = (F64(point.x - from.x), F64(point.y - from.y))
  along = ((x * dx + y * dy) / (dx * dx + dy * dy)).clamp(0.0, 1.0)
  (x - along * dx).hypot(y - along * dy)
}

// Where an edge crosses the middle of a row, and the regions on its two sides.
type Crossing { x: F64, west: Size?, east: Size? }

// Goes along the middle of each row. Each edge has to lead out of the region that the last one led
// into, and the cells between them have to be painted with that region's label.
fn check_rows(simplified: Simplified<u8>, width: Size, height: Size) {
  painted = simplified.paint()
  for y, row in crossings(simplified, height) {
    var last = Crossing { x: -1.0, west: none, east: none }, column = 0
    for crossing in row.sorted_by(each_crossing => each_crossing.x) {
      if crossing.x == last.x or crossing.west != last.east { panic("the map has changed") }
      while F64(column) + 0.5 < crossing.x {
        region = crossing.west else panic("a cell is in no region")
        if painted.get(column, y) != simplified.regions[region].label { panic("a cell is wrong") }
        column += 1
      }

      last = crossing
    }

    if column != width or last.east is not none { panic("a row isn't filled") }
  }
}

fn crossings(simplified: Simplified<u8>, height: Size) -> List<List<Crossing>> {
  var rows = List.filled(height, List<Crossing>())
  for chain in simplified.chains {
    for at in 1..chain.points.size {
      (from, to) = (chain.points[at - 1], chain.points[at])
      for y in min(from.y, to.y)..max(from.y, to.y) {
        x = F64(from.x) + F64(to.x - from.x) * (F64(y - from.y) + 0.5) / F64(to.y - from.y)
        rows[y].push(
          if to.y < from.y {
            Crossing { x, west: chain.left, east: chain.right }
          } else {
            Crossing { x, west: chain.right, east: chain.left }
          }
        )
      }
    }
  }

  rows
}
