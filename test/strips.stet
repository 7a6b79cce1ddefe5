// Simplifies strips of a million cells, in which an edge grows a point at a time along the whole
// length. It checks the answers, and prints the times. slow/squares.stet has the same on squares.

import outlines { Grid, Outlines, trace, trace_connecting_corners }

import ./support/checks { check }
import ./support/patterns { byte_grid, framed, ragged, tiled }

fn main() {
  wide = byte_grid(200_000, 5, (x, y) => tiled(ragged, x, y))
  run("wide", wide, trace(wide))

  tall = byte_grid(5, 200_000, (x, y) => tiled(ragged, y, x))
  run("tall", tall, trace(tall))

  frame = byte_grid(9, 112_004, (x, y) => framed(x, y, 112_004))
  run("framed", frame, trace_connecting_corners(frame, label => label))
}

fn run(name: Str, grid: Grid<u8>, traced: Outlines<u8>) {
  for tolerances in [[3.0; 2], [4.0; 2], [100.0; 2], [3.0, 5.0]] {
    check(name, grid, traced, tolerances, 2s)
  }
}
