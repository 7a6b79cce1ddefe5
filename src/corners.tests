test "in a checkerboard, the label with the higher rank connects" {
  expect link("road", "river", "river", "road", label => label) == :falling
  expect link("road", "river", "river", "road", label => label.size) == :rising
}

test "in a tie, neither label connects" { expect link(1, 2, 2, 1, _ => 0) == :unlinked }

test "rank only matters in a checkerboard" {
  expect link(1, 2, 3, 1, label => label) == :falling
  expect link(2, 1, 1, 3, label => label) == :rising
  expect link(1, 1, 2, 2, label => label) == :unlinked
}

test "each cell has the link at its top left corner" {
  grid = Grid<Int>.from_rows([[1, 0, 1], [0, 1, 0]])
  expect ranked(grid, label => label)[3..] == [:unlinked, :falling, :rising]
  expect apart(grid).all(link => link is :unlinked)
}
