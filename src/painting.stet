// Turns polygons back into a grid. It uses only their points and labels, and nothing from a trace.

import ./geometry { Point }
import ./grid { Grid }
import ./polygons { Contour, Polygon, after }

// A polygon is named by its position in the list that was painted.
pub type PaintError = gap(cell: Point) | overlap(cell: Point) | outside(polygon: Size) | too_large

PaintError is Shown {
  fn text(self) -> Text {
    match self {
      :gap(cell) => "no polygon covers the cell at {cell.x}, {cell.y}"
      :overlap(cell) => "more than one polygon covers the cell at {cell.x}, {cell.y}"
      :outside(polygon) => "polygon {polygon} goes outside the grid"
      :too_large => "the grid has too many cells to count"
    }
  }
}

// Cells that one polygon covers, from start up to end in reading order.
type Span { start: Size, end: Size, polygon: Size }

pub fn paint<L: Owned + Copy>(
  polygons: [Polygon<L>],
  width: Size,
  height: Size,
  background: L?,
) -> Grid<L> fails PaintError {
  count = Size.of(width.checked_mul(height) else fail :too_large) else fail :too_large
  var cells = List<L>()
  for span in sorted_spans(polygons, width, height) {
    if span.start < cells.size { fail :overlap(cell_at(span.start, width)) }
    fill_gap(edit cells, span.start, width, background)
    cells.grow_to(span.end, polygons[span.polygon].label)
  }

  fill_gap(edit cells, count, width, background)
  Grid.new(width, height, cells) catch _ { panic("every span is inside the grid") }
}

fn fill_gap<L: Owned + Copy>(edit cells: List<L>, end: Size, width: Size, background: L?) {
  if cells.size >= end { return }
  cells.grow_to(end, background else fail PaintError.gap(cell_at(cells.size, width)))
}

fn cell_at(position: Size, width: Size) -> Point {
  Point { x: position % width, y: position / width }
}

fn sorted_spans<L: Owned>(polygons: [Polygon<L>], width: Size, height: Size) -> List<Span> {
  var spans = List<Span>(), crossings = List<Size>()
  for index, polygon in polygons {
    if not fits(polygon.outer, width, height)
        or not polygon.holes.all(hole => fits(hole, width, height)) {
      fail PaintError.outside(index)
    }

    crossings.clear()
    add_crossings(edit crossings, polygon.outer, width)
    for hole in polygon.holes { add_crossings(edit crossings, hole, width) }

    // A closed path crosses each row an even number of times, going in and then out.
    crossings.sort()
    for at in 0..crossings.size by 2 {
      (start, end) = (crossings[at], crossings[at + 1])
      if start < end { spans.push(Span { start, end, polygon: index }) }
    }
  }

  spans.sort_by_int(span => span.start)
  spans
}

fn fits(contour: Contour, width: Size, height: Size) -> Bool {
  contour.all(point => 0 <= point.x <= width and 0 <= point.y <= height)
}

// Adds the position of each cell that has the contour along its left side. The right edge of one
// row counts as the left edge of the next, which is the same place in reading order.
fn add_crossings(edit crossings: List<Size>, contour: Contour, width: Size) {
  for at, from in contour {
    to = after(contour, at)
    for y in min(from.y, to.y)..max(from.y, to.y) { crossings.push(y * width + from.x) }
  }
}
