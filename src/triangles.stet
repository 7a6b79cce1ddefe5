// Which of a grid's points are in a triangle, row by row.

import ./geometry { Point }

// Its points are those inside it and on its sides. It may be flat.
pub data Triangle { corners: [Point; 3] }

// The rows of a triangle's three corners.
pub data CornerRows { top: Int, middle: Int, bottom: Int }

// The x of a triangle's first and last points in one row. If it passes between two points, the
// first is one more than the last.
pub data Columns { first: Int, last: Int }

pub fn Triangle.corner_rows(self) -> CornerRows {
  [a, b, c] = @corners
  (top, bottom) = (min(a.y, min(b.y, c.y)), max(a.y, max(b.y, c.y)))
  CornerRows { top, middle: a.y + b.y + c.y - top - bottom, bottom }
}

// The row has to be one of the triangle's.
pub fn Triangle.columns_in(self, y: Int) -> Columns {
  var first = Int.max_value(), last = 0
  for at, from in @corners {
    to = @corners[(at + 1) % 3]
    if from.y == y {
      first = min(first, from.x)
      last = max(last, from.x)
    } else if min(from.y, to.y) < y < max(from.y, to.y) {
      (run, rise) = ((to.x - from.x) * (y - from.y).abs(), (to.y - from.y).abs())
      whole = run.floor_div(rise)
      first = min(first, from.x + whole + Int(whole * rise < run))
      last = max(last, from.x + whole)
    }
  }

  Columns { first, last }
}
