// Grids and patterns of any size, for the scripts and the tests.

import math { tau }
import outlines { Grid }

// Makes a grid from the label in each column and row.
pub fn grid_of<L: Owned>(width: Size, height: Size, label: fn(Int, Int) -> L) -> Grid<L> {
  cells = List.filled_by(width * height, at => label(at % width, at / width))
  Grid.new(width, height, cells) catch e { panic("{e}") }
}

// The same, with a byte for each cell, which keeps the scripts' large grids small.
pub fn byte_grid(width: Size, height: Size, label: fn(Int, Int) -> Int) -> Grid<u8> {
  grid_of(width, height, (x, y) => u8(label(x, y)))
}

// Its border can only be straightened from the middle outward, a point at a time.
pub fn spiral(x: Int, y: Int) -> Int {
  turns = F64(x).hypot(F64(y)) / 3.0 + F64(y).atan2(F64(x)) / tau
  Int(turns.floor_mod(1.0) < 0.5)
}

// Returns a cell of a tile that repeats both ways, and has a digit for each label.
pub fn tiled(rows: [Text], x: Int, y: Int) -> Int {
  row = rows[y % rows.size]
  row[x % row.size] - '0'
}

// One of its borders can only be straightened from one end, a point at a time. A strip of five rows
// has just two labels.
pub const ragged: List<Text> = ["000001", "011100", "111100", "101101", "110111", "222222"]

const lattice: List<Text> = [
  "010011010",
  "011111010",
  "010100010",
  "010100010",
  "010001010",
  "011111010",
  "010011010",
]

// Frames that are 9 wide, with a pattern that repeats down each. With corners connected, one border
// of each can only be straightened a point at a time.
pub fn framed(x: Int, y: Int, height: Size) -> Int {
  match min(y, height - 1 - y) {
    0 => 0
    1 => Int(0 < x % 9 < 8)
    else => tiled(lattice, x, y - 2)
  }
}
