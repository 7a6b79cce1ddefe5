// Simplifies the slowest patterns known at about 4096 by 4096, checks the answers, and prints the
// times. Its limit leaves little to spare, so it can't share the machine with the other scripts.
//
//     stet build slow/squares.stet -o tmp/squares && tmp/squares

import outlines { trace, trace_connecting_corners }

import ../test/support/checks { check }
import ../test/support/patterns { byte_grid, framed, ragged, spiral, tiled }

const time_limit = 10s

fn main() {
  strips = byte_grid(4096, 4096, (x, y) => tiled(ragged, y, x))
  check("strips", strips, trace(strips), [3.0; 3], time_limit)

  frames = byte_grid(4095, 4092, (x, y) => framed(x, y, 4092))
  check("frames", frames, trace_connecting_corners(frames, label => label), [3.0; 2], time_limit)

  coil = byte_grid(4096, 4096, (x, y) => spiral(x - 2048, y - 2048))
  check("spiral", coil, trace_connecting_corners(coil, label => label), [4096.0; 2], time_limit)
}
