// Finds where a polygon's edges cross the rows of a grid. Going through the cells in reading order,
// each crossing takes you into the polygon or out of it.

import ./geometry { Point }
import ./polygons { Contour, Polygon, after }
import ./proofs/paths { is_within }

// Sets crossings to the position of each cell that has an edge of the polygon along its left side,
// in order. The right edge of one row counts as the left edge of the next, which is the same place
// in reading order.
pub fn find_crossings<L>(edit crossings: List<Size>, polygon: Polygon<L>, width: Size) {
  proved require is_in_columns(polygon.outer, width)
    and polygon.holes.all(hole => is_in_columns(hole, width))
  claim crossings.is_sorted()
  claim every height: Size {
    if is_inside(polygon, width, height) { crossings.all(crossing => crossing <= width * height) }
  }

  claim every x in 0..width {
    every y: Int {
      (count_up_to(crossings, y * width + x) % 2 == 1) == covers(polygon, x, y)
    }
  }

  crossings.clear()
  add_crossings(edit crossings, polygon.outer, width)
  for done, hole in polygon.holes {
    invariant every x in 0..width {
      every y: Int {
        (
          count_up_to(crossings, y * width + x) + edges_left_of(polygon.outer, x, y)
            + polygon.holes[..done].sum(each => edges_left_of(each, x, y))
        ) % 2 == 0
      }
    }

    add_crossings(edit crossings, hole, width)
  }

  crossings.sort()
}

fn add_crossings(edit crossings: List<Size>, contour: Contour, width: Size) {
  proved require is_in_columns(contour, width)
  claim every height: Size {
    if is_within(contour, width, height)
        and (old crossings).all(crossing => crossing <= width * height) {
      crossings.all(crossing => crossing <= width * height)
    }
  }

  claim every x in 0..width {
    every y: Int {
      (
        count_up_to(crossings, y * width + x) + count_up_to(old crossings, y * width + x)
          + edges_left_of(contour, x, y)
      ) % 2 == 0
    }
  }

  for at, from in contour {
    // The path so far has crossed the rows above y an odd number of times only if its two ends are
    // an odd number of those rows apart. Once it closes, only the crossings in row y itself count.
    invariant contour.is_empty() and crossings == old crossings
      or not contour.is_empty() and every x in 0..width {
        every y: Int {
          (
            count_up_to(crossings, y * width + x) + count_up_to(old crossings, y * width + x)
              + range_list(0, at).count(edge => is_left_of(contour, edge, x, y))
              + min(y, contour[0].y) + min(y, contour[if at == contour.size { 0 } else { at }].y)
          ) % 2 == 0
        }
      }

    to = after(contour, at)
    add_edge(edit crossings, from.x, min(from.y, to.y), max(from.y, to.y), width)
  }
}

// Adds a crossing for each row that an edge passes, which is none if it's horizontal.
fn add_edge(edit crossings: List<Size>, column: Int, top: Int, bottom: Int, width: Size) {
  proved require 0 <= column <= width and 0 <= top <= bottom
  claim every crossing in crossings { (old crossings).has(crossing) or crossing <= width * bottom }
  claim every x in 0..width {
    every y: Int {
      count_up_to(crossings, y * width + x)
        == count_up_to(old crossings, y * width + x)
          + min(y, bottom)
          - min(y, top)
          + Int(top <= y < bottom and column <= x)
    }
  }

  for row in top..bottom {
    invariant every x in 0..width {
      every y: Int {
        count_up_to(crossings, y * width + x)
          == count_up_to(old crossings, y * width + x)
            + min(y, row)
            - min(y, top)
            + Int(top <= y < row and column <= x)
      }
    }

    crossings.push(row * width + column)
  }
}

// A ray that goes left from the middle of the cell crosses an odd number of the polygon's edges.
pub spec fn covers<L>(polygon: Polygon<L>, x: Int, y: Int) -> Bool {
  (edges_left_of(polygon.outer, x, y) + polygon.holes.sum(hole => edges_left_of(hole, x, y))) % 2
    == 1
}

pub spec fn edges_left_of(contour: [Point], x: Int, y: Int) -> Int {
  range_list(0, contour.size).count(edge => is_left_of(contour, edge, x, y))
}

pub spec fn is_left_of(contour: [Point], edge: Int, x: Int, y: Int) -> Bool {
  (from, to) = (contour[edge], contour[if edge + 1 == contour.size { 0 } else { edge + 1 }])
  from.x <= x and (from.y <= y) != (to.y <= y)
}

pub spec fn is_inside<L>(polygon: Polygon<L>, width: Int, height: Int) -> Bool {
  is_within(polygon.outer, width, height)
    and polygon.holes.all(hole => is_within(hole, width, height))
}

spec fn is_in_columns(contour: [Point], width: Int) -> Bool {
  contour.all(point => 0 <= point.x <= width and point.y >= 0)
}

pub spec fn count_up_to(crossings: [Size], at: Int) -> Int {
  crossings.count(crossing => crossing <= at)
}
