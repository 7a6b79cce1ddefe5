// A rectangle of cells, each of which holds a label.

// The cells are in reading order: the top row from left to right, and then each row below it.
pub type Grid<L> {
  pub readonly width: Size,
  pub readonly height: Size,
  pub readonly cells: List<L>,
}
  claim @cells.size == @width * @height

Grid is Equal

pub type GridError = wrong_cell_count(width: Size, height: Size, count: Size) | ragged_row(y: Size)

GridError is Shown {
  fn text(self) -> Text {
    match self {
      :wrong_cell_count(width, height, count) => {
        "a grid of {width} by {height} can't be made of {count} cells"
      }
      :ragged_row(y) => "row {y} isn't as long as row 0"
    }
  }
}

pub fn Grid.new(width: Size, height: Size, take cells: List<L>) -> Grid<L> fails GridError {
  claim fails == ((old cells).size != width * height)
  claim if succeeds {
    result.width == width and result.height == height and identical(result.cells, old cells)
  }

  if width.checked_mul(height) != cells.size { fail :wrong_cell_count(width, height, cells.size) }

  Grid { width, height, cells }
}

pub fn Grid.from_rows<L: Copy>(rows: [List<L>]) -> Grid<L> fails GridError {
  claim fails == rows.any(row => row.size != rows[0].size)
  claim if succeeds {
    result.height == rows.size and every y, row in rows {
      row.size == result.width
        and every x, label in row { identical(result.cells[y * result.width + x], label) }
    }
  }

  width = rows.first()?.size else 0
  var cells = List<L>()
  for y, row in rows {
    invariant cells.size == y * width

    if row.size != width { fail :ragged_row(y) }
    cells.extend(row)
  }

  Grid.new(width, rows.size, cells)
}

// Returns the cell in column x of row y, or none if that's outside the grid.
pub fn Grid.get(self, x: Int, y: Int) -> read L? {
  if 0 <= x < @width and 0 <= y < @height { @cells[y * @width + x] } else { none }
}

// Returns a grid of the same shape that holds other cells.
pub fn Grid.with_cells<L, Other>(self, take cells: List<Other>) -> Grid<Other> {
  require cells.size == @cells.size

  Grid { width: @width, height: @height, cells }
}
