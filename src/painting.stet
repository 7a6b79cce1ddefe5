// Turns polygons back into a grid. It uses only their points and labels, and nothing from a trace.

import ./crossings { count_up_to, covers, find_crossings, is_inside }
import ./geometry { Point }
import ./grid { Grid }
import ./polygons { Contour, Polygon }

// A polygon is named by its position in the list that was painted.
pub type PaintError = gap(cell: Point) | overlap(cell: Point) | outside(polygon: Size) | too_large

PaintError is Shown {
  fn text(self) -> Text {
    match self {
      :gap(cell) => "no polygon covers the cell at {cell.x}, {cell.y}"
      :overlap(cell) => "more than one polygon covers the cell at {cell.x}, {cell.y}"
      :outside(polygon) => "polygon {polygon} goes outside the grid"
      :too_large => "the grid has too many cells to count"
    }
  }
}

// Cells that one polygon covers, from start up to end in reading order.
type Span { start: Size, end: Size, polygon: Size }

pub fn paint<L: Copy>(polygons: [Polygon<L>], width: Size, height: Size, background: L?) -> Grid<L>
    fails PaintError {
  claim if succeeds {
    result.width == width and result.height == height and shows(result, polygons, background)
  }

  claim if succeeds { polygons.all(polygon => is_inside(polygon, width, height)) }
  claim if fails error { is_first_fault(error, polygons, width, height, background) }

  count = Size.of(width.checked_mul(height) else fail :too_large) else fail :too_large
  spans = sorted_spans(polygons, width, height)
  var cells = List<L>()
  for done, span in spans {
    invariant every earlier in spans[..done] { earlier.end <= cells.size }
    invariant every a in 0..done {
      every b in 0..a { spans[b].end <= spans[a].start }
    }

    invariant every earlier in spans[..done] {
      every at in earlier.start..earlier.end {
        identical(cells[at], polygons[earlier.polygon].label)
      }
    }

    invariant every at in 0..cells.size {
      identical(some(cells[at]), background)
        or any earlier in spans[..done] { earlier.start <= at < earlier.end }
    }

    invariant if done == 0 { cells.size == 0 } else { cells.size == spans[done - 1].end }
    invariant every at: Int { depth(spans[..done], at) <= Int(at < cells.size) }
    invariant background is not none or every at in 0..cells.size { depth(spans[..done], at) == 1 }

    // The spans that are left only cover this one's start and what comes after it.
    prove every at in 0..span.start { depth(spans, at) == depth(spans[..done], at) }
    prove depth(spans, span.start) >= depth(spans[..done + 1], span.start)
    prove span.start >= cells.size or depth(spans[..done], span.start) >= 1

    if span.start < cells.size { fail :overlap(cell_at(span.start, width)) }
    fill_gap(edit cells, span.start, width, background)
    cells.grow_to(span.end, polygons[span.polygon].label)
  }

  fill_gap(edit cells, count, width, background)
  Grid.new(width, height, cells) catch _ { panic("every span is inside the grid") }
}

fn fill_gap<L: Copy>(edit cells: List<L>, end: Size, width: Size, background: L?) {
  from background

  if cells.size >= end { return }
  cells.grow_to(end, background else fail PaintError.gap(cell_at(cells.size, width)))
}

fn cell_at(position: Size, width: Size) -> Point {
  Point { x: position % width, y: position / width }
}

// Returns the spans of all the polygons, in order of where they start.
fn sorted_spans<L>(polygons: [Polygon<L>], width: Size, height: Size) -> List<Span> {
  claim if succeeds {
    every span in result {
      span.start < span.end <= width * height and span.polygon < polygons.size
    }
  }

  claim if succeeds {
    is_in_order(result) and polygons.all(polygon => is_inside(polygon, width, height))
  }

  claim if succeeds {
    every at in 0..width * height {
      depth(result, at) == layers(polygons, at % width, at / width)
    }
  }

  claim if fails error {
    error is :outside(index) and is_first_outside(polygons, index, width, height)
  }

  claim if succeeds {
    every index, polygon in polygons {
      every at in 0..width * height {
        has_cell(result, index, at) == covers(polygon, at % width, at / width)
      }
    }
  }

  var spans = List<Span>(), crossings = List<Size>()
  for index, polygon in polygons {
    invariant every span in spans {
      span.start < span.end <= width * height and span.polygon < index
    }

    invariant every done in 0..index { is_inside(polygons[done], width, height) }
    invariant every at in 0..width * height {
      depth(spans, at) == layers(polygons[..index], at % width, at / width)
    }

    invariant every done in 0..index {
      every at in 0..width * height {
        has_cell(spans, done, at) == covers(polygons[done], at % width, at / width)
      }
    }

    if not fits(polygon.outer, width, height)
        or not polygon.holes.all(hole => fits(hole, width, height)) {
      fail PaintError.outside(index)
    }

    find_crossings(edit crossings, polygon, width)
    add_spans(edit spans, crossings, index)
  }

  spans.sort_by_int(span => span.start)
  spans
}

fn fits(contour: Contour, width: Size, height: Size) -> Bool {
  contour.all(point => 0 <= point.x <= width and 0 <= point.y <= height)
}

// A closed path crosses each row an even number of times, going in and then out.
fn add_spans(edit spans: List<Span>, crossings: [Size], polygon: Size) {
  require crossings.size % 2 == 0
  proved require crossings.is_sorted()
  claim every span in spans {
    (old spans).has(span)
      or span.start < span.end and span.polygon == polygon and crossings.has(span.end)
  }

  claim every at: Int {
    depth(spans, at) == depth(old spans, at) + count_up_to(crossings, at) % 2
  }

  claim every index: Int {
    every at: Int {
      has_cell(spans, index, at)
        == (has_cell(old spans, index, at)
          or index == polygon and count_up_to(crossings, at) % 2 == 1)
    }
  }

  for pair in 0..crossings.size / 2 {
    invariant every at: Int {
      if 2 * pair < crossings.size and crossings[2 * pair] <= at {
        count_up_to(crossings[..2 * pair], at) == 2 * pair
      }
    }

    invariant every index: Int {
      every at: Int {
        has_cell(spans, index, at)
          == (has_cell(old spans, index, at)
            or index == polygon and count_up_to(crossings[..2 * pair], at) % 2 == 1)
      }
    }

    invariant every at: Int {
      depth(spans, at) == depth(old spans, at) + count_up_to(crossings[..2 * pair], at) % 2
    }

    (start, end) = (crossings[2 * pair], crossings[2 * pair + 1])
    if start < end { spans.push(Span { start, end, polygon }) }
  }
}

// No two polygons cover one cell. Each cell has the label of the one that does, or the background.
pub spec fn shows<L>(grid: Grid<L>, polygons: [Polygon<L>], background: L?) -> Bool {
  every at, label in grid.cells {
    (x, y) = (at % grid.width, at / grid.width)
    (identical(some(label), background) or any polygon in polygons { covers(polygon, x, y) })
      and every index, polygon in polygons {
        if covers(polygon, x, y) {
          identical(label, polygon.label)
            and every other in 0..index { not covers(polygons[other], x, y) }
        }
      }
  }
}

// The error is true of the polygons, and is the first of its kind. A polygon that's outside the
// grid comes before any gap or overlap.
pub spec fn is_first_fault<L>(
  error: PaintError,
  polygons: [Polygon<L>],
  width: Int,
  height: Int,
  background: L?,
) -> Bool {
  match error {
    :too_large => width * height > 1 << 56
    :outside(index) => is_first_outside(polygons, index, width, height)
    :gap(cell) => {
      layers(polygons, cell.x, cell.y) == 0
        and background is none
        and is_sound_up_to(cell, polygons, width, height, background)
    }
    :overlap(cell) => {
      layers(polygons, cell.x, cell.y) > 1
        and is_sound_up_to(cell, polygons, width, height, background)
    }
  }
}

spec fn is_first_outside<L>(polygons: [Polygon<L>], index: Int, width: Int, height: Int) -> Bool {
  0 <= index < polygons.size
    and not is_inside(polygons[index], width, height)
    and every earlier in 0..index { is_inside(polygons[earlier], width, height) }
}

// The cell and all the polygons are inside the grid, and no earlier cell is a gap or an overlap.
spec fn is_sound_up_to<L>(
  cell: Point,
  polygons: [Polygon<L>],
  width: Int,
  height: Int,
  background: L?,
) -> Bool {
  0 <= cell.x < width
    and 0 <= cell.y < height
    and polygons.all(polygon => is_inside(polygon, width, height))
    and every at in 0..cell.y * width + cell.x {
      count = layers(polygons, at % width, at / width)
      count == 1 or count == 0 and background is not none
    }
}

// The number of polygons that cover a cell.
pub spec fn layers<L>(polygons: [Polygon<L>], x: Int, y: Int) -> Int {
  polygons.count(polygon => covers(polygon, x, y))
}

// The number of spans that have a cell.
spec fn depth(spans: [Span], at: Int) -> Int { spans.count(span => span.start <= at < span.end) }

spec fn is_in_order(spans: [Span]) -> Bool {
  every later in 0..spans.size {
    every at in 0..later { spans[at].start <= spans[later].start }
  }
}

spec fn has_cell(spans: [Span], polygon: Int, at: Int) -> Bool {
  any span in spans { span.polygon == polygon and span.start <= at < span.end }
}
