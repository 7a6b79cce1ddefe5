// Traces large grids of awkward shapes, checks the answers, and prints the times. Its one optional
// argument is the length of a grid's side.

import outlines { Grid }
import random

fn main() -> u8 {
  args = Env.args()
  wanted = if args.is_empty() { some(1024) } else { args[0].to_int() }
  side = Size.of(wanted else -1) else {
    Log.line("the side has to be a whole number")
    return 2
  }

  var rng = random.new(1)
  run("map", side, (x, y) => terrain(F64(x), F64(y)))
  run("nested", side, (x, y) => min(min(x, side - 1 - x), min(y, side - 1 - y)) % 2)
  run("comb", side, (x, y) => Int(y == side - 1 or x % 2 == 0))
  run("dots", side, (x, y) => x % 2 * (y % 2))
  run("noise", side, (_, _) => rng.below(4))
  run("checkerboard", side, (x, y) => (x + y) % 2)
  0
}

// Smooth bands with wavy edges, like those of a classified image.
fn terrain(x: F64, y: F64) -> Int {
  height = (x / 97.0 + (y / 41.0).sin()).sin() + (y / 71.0 + (x / 23.0).sin()).sin()
  (2.0 * height + 4.0).to_int_clamped(0, 8)
}

fn run(name: Str, side: Size, label: fn(Int, Int) -> Int) {
  grid = Grid.new(side, side, List.filled_by(side * side, at => u8(label(at % side, at / side))))
  for connects_corners in [false, true] {
    started = Clock.monotonic()
    traced = if connects_corners {
      outlines.trace_connecting_corners(grid, each_label => each_label)
    } else {
      outlines.trace(grid)
    }

    was_traced = Clock.monotonic()
    polygons = traced.polygons()
    painted = outlines.paint(polygons, side, side)
    was_painted = Clock.monotonic()

    if painted != grid { panic("painting didn't reproduce the grid") }
    for id, polygon in polygons {
      if polygon.area() != traced.regions[id].area { panic("an area isn't its cell count") }
    }

    if traced.borders.sum(border => border.length) != count_cracks(grid) {
      panic("the borders don't add up")
    }

    corners = if connects_corners { "connected" } else { "apart" }
    counts = "{traced.regions.size} regions, {traced.chains.size} chains"
    times =
      "traced in {(was_traced - started).ms()} ms, painted in {(was_painted - was_traced).ms()} ms"
    Console.print("{name}, corners {corners}: {counts}, {times}")
  }
}

// Counts the pairs of cells that share a side and have different labels.
fn count_cracks(grid: Grid<u8>) -> Int {
  var count = 0
  for at, label in grid.cells {
    if at % grid.width > 0 and grid.cells[at - 1] != label { count += 1 }
    if at >= grid.width and grid.cells[at - grid.width] != label { count += 1 }
  }

  count
}
