test "cells are in reading order" {
  grid = Grid.new(3, 2, [1, 2, 3, 4, 5, 6])
  expect grid.get(2, 0) == 3 and grid.get(0, 1) == 4
  expect grid == Grid<Int>.from_rows([[1, 2, 3], [4, 5, 6]])
}

test "there's nothing outside the grid" {
  grid = Grid.new(2, 2, [1, 2, 3, 4])
  outside = each(-1, 2, Int.min_value(), Int.max_value())
  expect grid.get(outside, 1) is none and grid.get(0, outside) is none
}

test "the cells have to fill the grid exactly" {
  expect Grid.new(2, 2, [1, 2, 3]) fails :wrong_cell_count(2, 2, 3)
  expect Grid<Int>.from_rows([[1, 2], [3], [4, 5, 6]]) fails :ragged_row(1)

  // This size would wrap around to no cells at all.
  expect Grid.new(1 << 32, 1 << 32, List<Int>()) fails :wrong_cell_count(_, _, 0)
}

test "each failure says what doesn't fit" {
  expect Grid.new(2, 3, [1, 2, 3, 4, 5]) fails count
    and "{count}" == "a grid of 2 by 3 can't be made of 5 cells"
  expect Grid<Int>.from_rows([[1, 2], [3, 4], [5]]) fails ragged
    and "{ragged}" == "row 2 isn't as long as row 0"
}

test "a grid may be empty" {
  expect Grid<Int>.from_rows([]) == Grid.new(0, 0, List<Int>())
  expect Grid<Int>.from_rows([[], []]) == Grid.new(0, 2, List<Int>())
}
