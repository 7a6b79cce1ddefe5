// Turns polygons back into a grid. It uses only their points and labels, and nothing from a trace.

import ./geometry { Point }
import ./grid { Grid }
import ./polygons { Contour, Polygon, after }

// A polygon is named by its position in the list that was painted.
pub type PaintError = gap(cell: Point) | overlap(cell: Point) | outside(polygon: Size) | too_large

PaintError is Shown {
  fn text(self) -> Text {
    match self {
      :gap(cell) => "no polygon covers the cell at {cell.x}, {cell.y}"
      :overlap(cell) => "more than one polygon covers the cell at {cell.x}, {cell.y}"
      :outside(polygon) => "polygon {polygon} goes outside the grid"
      :too_large => "the grid has too many cells to count"
    }
  }
}

// Cells that one polygon covers, from start up to end in reading order.
type Span { start: Size, end: Size, polygon: Size }

pub fn paint<L: Owned + Copy>(
  polygons: [Polygon<L>],
  width: Size,
  height: Size,
  background: L?,
) -> Grid<L> fails PaintError {
  claim if succeeds {
    result.width == width and result.height == height and shows(result, polygons, background)
  }

  count = Size.of(width.checked_mul(height) else fail :too_large) else fail :too_large
  spans = sorted_spans(polygons, width, height)
  var cells = List<L>()
  for done, span in spans {
    invariant every earlier in spans[..done] { earlier.end <= cells.size }
    invariant every a in 0..done {
      every b in 0..a { spans[b].end <= spans[a].start }
    }

    invariant every earlier in spans[..done] {
      every at in earlier.start..earlier.end {
        identical(cells[at], polygons[earlier.polygon].label)
      }
    }

    invariant every at in 0..cells.size {
      identical(some(cells[at]), background)
        or any earlier in spans[..done] { earlier.start <= at < earlier.end }
    }

    if span.start < cells.size { fail :overlap(cell_at(span.start, width)) }
    fill_gap(edit cells, span.start, width, background)
    cells.grow_to(span.end, polygons[span.polygon].label)
  }

  fill_gap(edit cells, count, width, background)
  Grid.new(width, height, cells) catch _ { panic("every span is inside the grid") }
}

fn fill_gap<L: Owned + Copy>(edit cells: List<L>, end: Size, width: Size, background: L?) {
  if cells.size >= end { return }
  cells.grow_to(end, background else fail PaintError.gap(cell_at(cells.size, width)))
}

fn cell_at(position: Size, width: Size) -> Point {
  Point { x: position % width, y: position / width }
}

fn sorted_spans<L: Owned>(polygons: [Polygon<L>], width: Size, height: Size) -> List<Span> {
  claim if succeeds {
    every span in result { span.start < span.end and span.polygon < polygons.size }
  }

  claim if succeeds {
    every index, polygon in polygons {
      every at in 0..width * height {
        has_cell(result, index, at) == covers(polygon, at % width, at / width)
      }
    }
  }

  var spans = List<Span>(), crossings = List<Size>()
  for index, polygon in polygons {
    invariant every span in spans { span.start < span.end and span.polygon < index }
    invariant every done in 0..index {
      every at in 0..width * height {
        has_cell(spans, done, at) == covers(polygons[done], at % width, at / width)
      }
    }

    if not fits(polygon.outer, width, height)
        or not polygon.holes.all(hole => fits(hole, width, height)) {
      fail PaintError.outside(index)
    }

    find_crossings(edit crossings, polygon, width)
    add_spans(edit spans, crossings, index)
  }

  spans.sort_by_int(span => span.start)
  spans
}

fn fits(contour: Contour, width: Size, height: Size) -> Bool {
  contour.all(point => 0 <= point.x <= width and 0 <= point.y <= height)
}

// A closed path crosses each row an even number of times, going in and then out.
fn add_spans(edit spans: List<Span>, crossings: [Size], polygon: Size) {
  require crossings.size % 2 == 0
  proved require crossings.is_sorted()
  claim every span in spans {
    (old spans).has(span) or span.start < span.end and span.polygon == polygon
  }

  claim every index: Int {
    every at: Int {
      has_cell(spans, index, at)
        == (has_cell(old spans, index, at)
          or index == polygon and count_up_to(crossings, at) % 2 == 1)
    }
  }

  for pair in 0..crossings.size / 2 {
    invariant every at: Int {
      if 2 * pair < crossings.size and crossings[2 * pair] <= at {
        count_up_to(crossings[..2 * pair], at) == 2 * pair
      }
    }

    invariant every index: Int {
      every at: Int {
        has_cell(spans, index, at)
          == (has_cell(old spans, index, at)
            or index == polygon and count_up_to(crossings[..2 * pair], at) % 2 == 1)
      }
    }

    (start, end) = (crossings[2 * pair], crossings[2 * pair + 1])
    if start < end { spans.push(Span { start, end, polygon }) }
  }
}

// Sets crossings to the position of each cell that has an edge of the polygon along its left side,
// in order. The right edge of one row counts as the left edge of the next, which is the same place
// in reading order.
fn find_crossings<L: Owned>(edit crossings: List<Size>, polygon: Polygon<L>, width: Size) {
  proved require is_within(polygon.outer, width)
    and polygon.holes.all(hole => is_within(hole, width))
  claim crossings.is_sorted()
  claim every x in 0..width {
    every y: Int {
      (count_up_to(crossings, y * width + x) % 2 == 1) == covers(polygon, x, y)
    }
  }

  crossings.clear()
  add_crossings(edit crossings, polygon.outer, width)
  for done, hole in polygon.holes {
    invariant every x in 0..width {
      every y: Int {
        (
          count_up_to(crossings, y * width + x) + edges_left_of(polygon.outer, x, y)
            + polygon.holes[..done].sum(each => edges_left_of(each, x, y))
        ) % 2 == 0
      }
    }

    add_crossings(edit crossings, hole, width)
  }

  crossings.sort()
}

fn add_crossings(edit crossings: List<Size>, contour: Contour, width: Size) {
  proved require is_within(contour, width)
  claim every x in 0..width {
    every y: Int {
      (
        count_up_to(crossings, y * width + x) + count_up_to(old crossings, y * width + x)
          + edges_left_of(contour, x, y)
      ) % 2 == 0
    }
  }

  for at, from in contour {
    invariant contour.is_empty() and crossings == old crossings
      or not contour.is_empty() and every x in 0..width {
        every y: Int {
          (
            count_up_to(crossings, y * width + x) + count_up_to(old crossings, y * width + x)
              + range_list(0, at).count(edge => is_left_of(contour, edge, x, y))
              + min(y, contour[0].y) + min(y, contour[if at == contour.size { 0 } else { at }].y)
          ) % 2 == 0
        }
      }

    to = after(contour, at)
    add_edge(edit crossings, from.x, min(from.y, to.y), max(from.y, to.y), width)
  }
}

fn add_edge(edit crossings: List<Size>, column: Int, top: Int, bottom: Int, width: Size) {
  proved require 0 <= column <= width and 0 <= top <= bottom
  claim every x in 0..width {
    every y: Int {
      count_up_to(crossings, y * width + x)
        == count_up_to(old crossings, y * width + x)
          + min(y, bottom)
          - min(y, top)
          + Int(top <= y < bottom and column <= x)
    }
  }

  for row in top..bottom {
    invariant every x in 0..width {
      every y: Int {
        count_up_to(crossings, y * width + x)
          == count_up_to(old crossings, y * width + x)
            + min(y, row)
            - min(y, top)
            + Int(top <= y < row and column <= x)
      }
    }

    crossings.push(row * width + column)
  }
}

// No two polygons cover one cell. Each cell has the label of the one that does, or the background.
pub spec fn shows<L: Owned>(grid: Grid<L>, polygons: [Polygon<L>], background: L?) -> Bool {
  every at, label in grid.cells {
    (x, y) = (at % grid.width, at / grid.width)
    (identical(some(label), background) or any polygon in polygons { covers(polygon, x, y) })
      and every index, polygon in polygons {
        if covers(polygon, x, y) {
          identical(label, polygon.label)
            and every other in 0..index { not covers(polygons[other], x, y) }
        }
      }
  }
}

// A ray that goes left from the middle of the cell crosses an odd number of the polygon's edges.
spec fn covers<L: Owned>(polygon: Polygon<L>, x: Int, y: Int) -> Bool {
  (edges_left_of(polygon.outer, x, y) + polygon.holes.sum(hole => edges_left_of(hole, x, y))) % 2
    == 1
}

spec fn edges_left_of(contour: [Point], x: Int, y: Int) -> Int {
  range_list(0, contour.size).count(edge => is_left_of(contour, edge, x, y))
}

spec fn is_left_of(contour: [Point], edge: Int, x: Int, y: Int) -> Bool {
  (from, to) = (contour[edge], contour[if edge + 1 == contour.size { 0 } else { edge + 1 }])
  from.x <= x and (from.y <= y) != (to.y <= y)
}

spec fn is_within(contour: [Point], width: Int) -> Bool {
  contour.all(point => 0 <= point.x <= width and point.y >= 0)
}

spec fn count_up_to(crossings: [Size], at: Int) -> Int {
  crossings.count(crossing => crossing <= at)
}

spec fn has_cell(spans: [Span], polygon: Int, at: Int) -> Bool {
  any span in spans { span.polygon == polygon and span.start <= at < span.end }
}
