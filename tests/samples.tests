// Grids for the other tests to trace.

import outlines { Contour, Grid, Outlines, Point }
import random

import ../test/support/patterns { grid_of, ragged, tiled }

// Reads a picture that has one character for each cell, and spaces between its rows.
pub fn picture(rows: Str) -> Grid<Char> {
  Grid<Char>.from_rows(rows.words().map(row => row.char_list())) catch e { panic("{e}") }
}

pub fn path(points: [(Int, Int)]) -> List<Point> { points.map(((x, y)) => Point { x, y }) }

pub fn box(left: Int, top: Int, right: Int, bottom: Int) -> Contour {
  path([(left, top), (right, top), (right, bottom), (left, bottom)])
}

// A disc of radius 100, in the middle of its background.
pub fn traced_disc() -> Outlines<Int> {
  grid = grid_of(220, 220, (column, row) => {
    (x, y) = (F64(column) - 109.5, F64(row) - 109.5)
    Int(x * x + y * y <= 10_000.0)
  })

  outlines.trace(grid)
}

// A grid of small numbers and how to trace it. With no ranks, corners don't connect.
pub data Sample { grid: Grid<Int>, ranks: List<Int>? }

pub fn Sample.trace(self) -> Outlines<Int> {
  ranks = @ranks else return outlines.trace(@grid)
  outlines.trace_connecting_corners(@grid, label => ranks[label])
}

// Calls check with every grid of this size, with corners apart, tied, and ranked.
pub fn each_small<E>(width: Size, height: Size, labels: Size, check: fn(Sample) fails E) fails E {
  for number in 0..labels.pow(width * height) {
    grid = grid_of(width, height, (x, y) => number / labels.pow(y * width + x) % labels)
    check(Sample { grid, ranks: none })
    check(Sample { grid, ranks: List.filled(labels, 0) })
    check(Sample { grid, ranks: List.filled_by(labels, label => label) })
  }
}

// Noise alone seldom nests, so this draws boxes inside each other and then scatters noise on them.
pub fn generated(seed: u64) -> Sample {
  var rng = random.new(seed)
  width = 1 + rng.below(14)
  height = 1 + rng.below(14)
  labels = 2 + rng.below(3)
  var cells = List.filled(width * height, 0)
  var left = 0, top = 0, right = width, bottom = height
  while left < right and top < bottom {
    label = rng.below(labels)
    for y in top..bottom { cells[y * width + left..y * width + right].fill(label) }
    left += 1 + rng.below(4) / 3
    top += 1 + rng.below(4) / 3
    right -= 1
    bottom -= 1
  }

  noise_percent = [3, 10, 30, 100][rng.below(4)]
  for edit cell in cells {
    if rng.below(100) < noise_percent { cell = rng.below(labels) }
  }

  var ranks = List<Int>()
  for _ in 0..labels { ranks.push(rng.below(3)) }
  Sample {
    grid: Grid.new(width, height, cells),
    ranks: if rng.below(3) > 0 { ranks } else { none },
  }
}

// Overlapping discs, which have long borders, and a few single cells that get in their way.
pub fn islands(seed: u64) -> Sample {
  var rng = random.new(seed)
  width = 8 + rng.below(32)
  height = 8 + rng.below(32)
  var cells = List.filled(width * height, 0)
  for widest in [20, 16, 12, 12, 8, 8, 4, 4, 1, 1, 1, 1, 1, 1] {
    (x, y, radius, label) = (rng.below(width), rng.below(height), rng.below(widest), rng.below(3))
    for at in 0..cells.size {
      if (at % width - x).pow(2) + (at / width - y).pow(2) <= radius * radius { cells[at] = label }
    }
  }

  ranks: List<Int> = [0, 1, 2]
  Sample {
    grid: Grid.new(width, height, cells),
    ranks: if rng.below(2) > 0 { ranks } else { none },
  }
}

// One of its borders can only be straightened from one end.
pub fn ragged_strip(length: Size, is_upright: Bool) -> Sample {
  grid = if is_upright {
    grid_of(5, length, (x, y) => tiled(ragged, y, x))
  } else {
    grid_of(length, 5, (x, y) => tiled(ragged, x, y))
  }

  Sample { grid, ranks: none }
}
