# outlines

Traces the exact borders of every region in a grid of labels, such as a selection, a mask or a classified image, and paints them back without loss. You get polygons with holes, the chains of border that neighbors share, a tree of what surrounds what, and the length of border between each pair of regions.

Add it to a Stet project with `stet add PATH local/outlines`, where PATH is this folder.

```stet
import local/outlines { Grid }

fn main() {
  grid = Grid.new(4, 3, [
    1, 1, 1, 2,
    1, 0, 1, 2,
    1, 1, 1, 2,
  ])

  traced = outlines.trace(grid)
  for id, polygon in traced.polygons() {
    holes = polygon.holes.size
    Console.print("region {id}: label {polygon.label}, area {polygon.area()}, holes {holes}")
  }

  Console.print("inside region 0: {traced.children(0)}")
  Console.print("0 and 1 share {traced.shared_length(0, 1)} sides")
  Console.print("lossless: {outlines.paint(traced.polygons(), 4, 3) == grid}")
}
```
```text
region 0: label 1, area 8, holes 1
region 1: label 2, area 3, holes 0
region 2: label 0, area 1, holes 0
inside region 0: [2]
0 and 1 share 3 sides
lossless: true
```

demo/main.stet is a longer example, which ranks its labels and writes SVG paths.

## Calls

| Call | What it does |
|-|-|
| `Grid.new(width, height, cells)`, `Grid<L>.from_rows(rows)` | Makes a grid of any labels that `==` compares. It fails if the cells don't fill a rectangle. |
| `trace(grid)` | Traces it, with cells connected only by their sides. |
| `trace_connecting_corners(grid, label => rank)` | Connects cells by their corners too. Where two labels meet in a checkerboard, the higher rank connects, and in a tie neither does. For a mask of Bools, `label => label` connects the selected cells. |
| `paint(polygons, width, height)` | Paints polygons into a new grid. It fails if one goes outside the grid, if two cover a cell, or if none does. Pass `background: label` to fill the cells that none covers. |

A trace returns an `Outlines`. Its regions are numbered from 0, in the reading order of their first cells.

| In an `Outlines` | What it is |
|-|-|
| `regions` | Each region's `label`, `area`, first cell (`start`), `parent`, `outer` ring and `holes`. A hole has a `ring`, and lists the `regions` that are directly inside it. |
| `chains` | Each stretch of border between junctions, stored once: its `points`, its `length`, and the regions on its `left` and `right`. `left` is none along the edge of the grid. |
| `polygon(id)`, `polygons()` | A region's `label`, `outer` contour and `holes` as lists of points, with `area()`. |
| `roots()`, `children(id)` | The tree. A region's parent is the innermost region that has it in a hole. |
| `borders`, `shared_length(a, b)` | The number of cell sides between each pair of neighbors. |
| `region_at(x, y)` | The region that a cell is in. |

A ring is a list of `Side { chain, is_reversed }`. So to smooth or simplify a map without opening gaps, change each chain once, keep its ends, and join the chains as the rings say.

## Coordinates

The point (x, y) is the top left corner of the cell in column x of row y, and y grows downward. A ring keeps its region on the right, so on a screen an outer ring runs clockwise and a hole's runs counterclockwise.

A contour has a point at each turn and each junction, and doesn't repeat its first point at the end. With `trace`, no contour touches itself, though a hole may touch the outer contour or another hole at a point. With connected corners, a contour may pass a corner twice, but never crosses itself.

## What's proved

These are proved for calls that return, and for the types of label and rank that this project uses.
- Two cells are in the same region exactly if they're connected, by any number of steps. Each cell's region has the cell's label, and a region's `area` is its number of cells.
- In a checkerboard, a label connects across the corner exactly if it outranks the other, so never both. At any other corner, equal labels connect. With `trace`, no corner connects.
- If `paint` succeeds, no two polygons cover one cell, and each cell has the label of the one that does, or else the background.
- `shared_length` is the total length of the chains that have the lower id on their left and the higher on their right. `borders` has the same totals, and no pair twice.

## What's only tested

Following the cracks and assembling the rings aren't proved, so these are only tested:
- Painting a trace's polygons reproduces the grid, and each polygon's `area()` is its region's.
- Every piece of border is in exactly one chain, which has the right length and regions, and each of those regions uses it once.
- The tree, the order of the regions, and the shape of the contours.
- `paint` fails only for the reasons that it gives.

They're compared with a slow model on every grid of 4 by 3 cells with two labels and of 3 by 3 with three, and on generated grids of up to 14 by 14. test/large.stet repaints grids of a million cells. That a contour has no slanted edge is checked whenever one is made, and `Contour.of(points)` returns none if it has.

## Speed

Time grows about in step with the number of cells and the amount of border. On one core, a map of 4096 by 4096 cells with some 1,600 regions is traced in 0.6 s and painted in 0.1 s. The worst case is a checkerboard, where every cell is a region. At that size it takes 18 s to trace, and 9 GB with all its polygons. A grid can have up to 2^32 runs of equal cells in its rows, which is the limit of the union-find that groups them.
