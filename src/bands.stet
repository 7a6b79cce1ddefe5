// Cuts a tall triangle into bands of rows, and describes the empty space round it in each.

import ./geometry { Point }
import ./hulls
import ./triangles { Triangle }

// It's a power of two, since bands are halved until they reach it. Smaller bands mean more gaps to
// save and join, which slows spirals. Larger ones leave more rows at a triangle's ends to search at
// every step, which slows an edge that grows down the grid.
pub const least_band_rows = 32

// Some rows that a triangle passes through with no corner in them, and its first column in the top
// one. Their number is a power of two that divides `top`, so similar triangles have the same bands.
pub type Band { pub readonly top: Int, pub readonly rows: Int, column: Int }

fn Band.new(triangle: Triangle, top: Int, rows: Int) -> Band {
  Band { top, rows, column: triangle.columns_in(top).first }
}

// Returns the fewest bands that fill the rows between two corners, but for a few at each end.
pub fn between(triangle: Triangle, upper: Int, lower: Int) -> List<Band> {
  var bands = List<Band>(), top = (upper + 1).round_up(least_band_rows)
  while lower - top >= least_band_rows {
    rows = 1 << min(top.trailing_zeros(), (lower - top).bit_width() - 1)
    bands.push(Band(triangle, top, rows))
    top += rows
  }

  bands
}

// Returns the first row that's below the band.
pub fn Band.end(self) -> Int { @top + @rows }

pub fn Band.halves(self, triangle: Triangle) -> [Band; 2] {
  claim every half in result { half.rows == @rows / 2 }

  rows = @rows / 2
  [Band(triangle, @top, rows), Band(triangle, @top + rows, rows)]
}

// The space down a band between the nearest points on each side of a triangle. It only lists those
// that stick out, since a straight edge that clears them clears the rest.
pub type Gap { pub readonly west: List<Point>, pub readonly east: List<Point> }

// Each side's points are in reading order.
pub fn Gap.new(west: [Point], east: [Point]) -> Gap {
  // The flank that matters is the one that faces the gap, so for the points on the west, it's their
  // east flank.
  Gap { west: hulls.flank_of(west, :east), east: hulls.flank_of(east, :west) }
}

pub fn Gap.holds(self, triangle: Triangle) -> Bool {
  @west.all(point => point.x < triangle.columns_in(point.y).first)
    and @east.all(point => point.x > triangle.columns_in(point.y).last)
}
