// Traces the exact borders of every region in a grid of labels, and paints them back without loss.

pub module

import ./src/grid

pub type Grid<L: Owned> = grid.Grid<L>
pub type GridError = grid.GridError
