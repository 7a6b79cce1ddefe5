// Simplifies large grids of awkward shapes, checks the answers, and prints the times. Its one
// optional argument is the length of a grid's side.

import outlines
import random

import ./support/arguments
import ./support/checks { check }
import ./support/patterns { byte_grid, spiral }

// For a million cells. The slowest shape takes a second or two, and quadratic time would be
// minutes.
const time_limit = 30s

fn main() -> u8 {
  side = arguments.side() else return 2
  var rng = random.new(1)
  run("noise", side, side, (_, _) => rng.below(4))
  run("mask of noise", side, side, (_, _) => rng.below(2))
  run("speckled", side, side, (x, y) => if rng.below(16) == 0 { 2 } else { (x + y) / 50 % 2 })
  run("diagonal", 4096, 4096, (x, y) => Int(x > y))
  run("stripes", side, side, (x, y) => (x + y) / 2 % 2)
  run("elbows", side, side, (x, y) => min(x, y) % 2)
  run("comb", side, side, (x, y) => Int(y == side - 1 or x % 2 == 0))
  run("spiral", side, side, (x, y) => spiral(x - side / 2, y - side / 2))
  run("zipper", 3, side * side / 3, (x, y) => Int(x > y % 2))
  0
}

fn run(name: Str, width: Size, height: Size, label: fn(Int, Int) -> Int) {
  grid = byte_grid(width, height, label)
  traced = outlines.trace_connecting_corners(grid, each_label => each_label)
  limit = time_limit * max(grid.cells.size >> 20, 1)
  for tolerances in [[1.0; 4], [8.5; 4], [1e9; 4], [1e9, 8.5, 0.0, 1.0]] {
    check(name, grid, traced, tolerances, limit)
  }
}
