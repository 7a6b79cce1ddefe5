// A program that uses the package. It traces a small map of land, water and a road.

import outlines { Contour, Grid, Outlines }

table Cover | symbol: Char | rank: Int {
  land      | '.'          | 0
  water     | '~'          | 1
  road      | '#'          | 2
}

const picture = """
  .......#..
  .~~~~~..#.
  .~..~~...#
  .~~~~~....
  ..........
  """

fn cover_of(symbol: Char) -> Cover {
  Cover.all.first_where(cover => cover.symbol == symbol)
    else panic("the picture has a stray symbol")
}

fn main() {
  grid = Grid<Cover>.from_rows(picture.lines().map(line => line.char_list().map(cover_of)))

  // The road runs diagonally. It ranks above the land, so it stays in one piece and cuts the land.
  traced = outlines.trace_connecting_corners(grid, cover => cover.rank)

  print_tree(traced)
  for border in traced.borders {
    Console.print("{border.first} and {border.second} share {border.length} sides")
  }

  painted = outlines.paint(traced.polygons(), grid.width, grid.height)
  Console.print("painted back exactly: {painted == grid}")
}

fn print_tree(traced: Outlines<Cover>) {
  var waiting = traced.roots().reversed().map(root => (root, 0))
  while waiting.pop() is some((region, depth)) {
    polygon = traced.polygon(region)
    path = ([polygon.outer] + polygon.holes).map(svg_path).join(" ")
    indent = "  ".repeat(depth)
    Console.print("{indent}{region}: {polygon.label.name}, area {polygon.area()}, {path}")
    for child in reverse traced.children(region) { waiting.push((child, depth + 1)) }
  }
}

// Returns what goes in the d attribute of an SVG path.
fn svg_path(contour: Contour) -> Text {
  "M{contour.map(point => "{point.x},{point.y}").join(" ")}Z"
}
