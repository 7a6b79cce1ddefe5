// Turns simplified chains, whose edges may slant, back into a grid.

import ./geometry { Point }
import ./grid { Grid }
import ./regions { Region }
import ./thinning { SimplifiedChain }

// Gives each cell the label of the region that holds its center. The chains have to be a whole map.
pub fn paint<L: Copy>(
  regions: [Region<L>],
  chains: [SimplifiedChain],
  width: Size,
  height: Size,
) -> Grid<L> {
  from regions

  // In reading order, the region's id changes by this much before each cell. The outside counts as
  // 0, and the end of one row is the start of the next. Edges that cross a row between the same two
  // centers add up, so they don't have to be put in order.
  var changes = List.filled(width * height + 1, 0)
  for chain in chains {
    right_less_left = chain.right - (chain.left else 0)
    for at in 1..chain.points.size {
      (from, to) = (chain.points[at - 1], chain.points[at])

      // Going up, the right region is on the side of greater x.
      (top, bottom, change) = if to.y < from.y {
        (to, from, right_less_left)
      } else {
        (from, to, -right_less_left)
      }

      for y in top.y..bottom.y {
        changes[y * width + first_column_past(top, bottom, y)] += change
      }
    }
  }

  var cells = List<L>(), id = 0
  for change in changes[..width * height] {
    id += change
    cells.push(regions[id].label)
  }

  Grid.new(width, height, cells) catch _ { panic("every cell has a label") }
}

// Returns the first cell of row y whose center is on an edge, or on its side of greater x.
fn first_column_past(top: Point, bottom: Point, y: Int) -> Int {
  (run, rise) = (bottom.x - top.x, bottom.y - top.y)

  // The centers are at y + 1/2 and x + 1/2, so everything is doubled.
  top.x + (run * (2 * (y - top.y) + 1) - rise).ceil_div(2 * rise)
}
