// Large grids for the scripts to simplify.

import math { tau }
import outlines { Grid }

pub fn grid_of(width: Size, height: Size, label: fn(Int, Int) -> Int) -> Grid<u8> {
  Grid.new(width, height, List.filled_by(width * height, at => u8(label(at % width, at / width))))
}

// Its border can only be straightened from the middle outward, a point at a time.
pub fn spiral(x: Int, y: Int) -> Int {
  turns = F64(x).hypot(F64(y)) / 3.0 + F64(y).atan2(F64(x)) / tau
  Int(turns.floor_mod(1.0) < 0.5)
}
