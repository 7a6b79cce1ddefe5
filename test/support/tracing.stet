// Lets a script trace a grid both ways.

import outlines { Grid, Outlines }

// If corners connect, the higher label wins a checkerboard.
pub fn trace(grid: Grid<u8>, connects_corners: Bool) -> Outlines<u8> {
  if connects_corners {
    outlines.trace_connecting_corners(grid, label => label)
  } else {
    outlines.trace(grid)
  }
}
