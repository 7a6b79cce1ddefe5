# outlines

Traces the exact borders of every region in a grid of labels, such as a selection, a mask or a classified image, and paints them back without loss. You get polygons with holes, the chains of border that neighbors share, a tree of what surrounds what, and the length of border between each pair of regions.

Add it to a Stet project with `stet add PATH local/outlines`, where PATH is this folder.

```stet
import local/outlines { Grid }

fn main() {
  grid = Grid.new(4, 3, [
    1, 1, 1, 2,
    1, 0, 1, 2,
    1, 1, 1, 2,
  ])

  traced = outlines.trace(grid)
  for id, polygon in traced.polygons() {
    holes = polygon.holes.size
    Console.print("region {id}: label {polygon.label}, area {polygon.area()}, holes {holes}")
  }

  Console.print("inside region 0: {traced.children(0)}")
  Console.print("0 and 1 share {traced.shared_length(0, 1)} sides")
  Console.print("lossless: {outlines.paint(traced.polygons(), 4, 3) == grid}")
}
```
```text
region 0: label 1, area 8, holes 1
region 1: label 2, area 3, holes 0
region 2: label 0, area 1, holes 0
inside region 0: [2]
0 and 1 share 3 sides
lossless: true
```

demo/main.stet is a longer example, which ranks its labels and writes SVG paths.

## Calls

| Call | What it does |
|-|-|
| `Grid.new(width, height, cells)`, `Grid<L>.from_rows(rows)` | Makes a grid of any labels that `==` compares. It fails if the cells don't fill a rectangle. |
| `trace(grid)` | Traces it, with cells connected only by their sides. |
| `trace_connecting_corners(grid, label => rank)` | Connects cells by their corners too. Where two labels meet in a checkerboard, the higher rank connects, and in a tie neither does. For a mask of Bools, `label => label` connects the selected cells. |
| `paint(polygons, width, height)` | Paints polygons into a new grid. It fails if one goes outside the grid, if two cover a cell, or if none does. Pass `background: label` to fill the cells that none covers. |

If your labels have an `==` of their own, it has to be symmetric and transitive. One that has a tolerance isn't, so round such labels first. A trace panics if a cell doesn't equal the first cell of its region.

Each NaN is a region of its own, which is slow if there are many. If NaN marks missing data, use `F64?` labels with none in its place, or trace each float's `bits()`.

A trace returns an `Outlines`. Its regions are numbered from 0, in the reading order of their first cells.

| In an `Outlines` | What it is |
|-|-|
| `regions` | Each region's `label`, `area`, first cell (`start`), `parent`, `outer` ring and `holes`. A hole has a `ring`, and lists the `regions` that are directly inside it. |
| `chains` | Each stretch of border between junctions, stored once: its `points`, its `length`, and the regions on its `left` and `right`. `left` is none along the edge of the grid. |
| `polygon(id)`, `polygons()` | A region's `label`, `outer` contour and `holes` as lists of points, with `area()`. |
| `roots()`, `children(id)` | The tree. A region's parent is the innermost region that has it in a hole. |
| `borders`, `shared_length(a, b)` | The number of cell sides between each pair of neighbors. |
| `region_at(x, y)` | The region that a cell is in. |

A ring is a list of `Side { chain, is_reversed }`. So to smooth or simplify a map without opening gaps, change each chain once, keep its ends, and join the chains as the rings say.

`area()` is for polygons like those of a trace. If you make one that crosses itself, or has a hole outside it, its `area()` isn't the number of cells that it paints.

## Coordinates

The point (x, y) is the top left corner of the cell in column x of row y, and y grows downward. A ring keeps its region on the right, so on a screen an outer ring runs clockwise and a hole's runs counterclockwise.

A contour has a point at each turn and each junction, and doesn't repeat its first point at the end. With `trace`, no contour touches itself, though a hole may touch the outer contour or another hole at a point. With connected corners, a contour may pass a corner twice, but never crosses itself.

## What's proved

For a trace, with corners connected or not:
- **Painting its polygons succeeds, and gives back the grid.** A float comes back equal to what it was, or as a NaN if it was one.
- **Two cells are in the same region exactly if they're connected,** by any number of steps. Each cell's region has the cell's label, and regions are numbered in the reading order of their first cells.
- **A polygon covers its region's cells and no others, and its `area()` is the number of them,** as is the region's `area`. Its contours go along each side of the region's border once, with the region on the right, and go nowhere else.
- **Each piece of border is in exactly one chain, once.** A chain has its `left` and `right` regions beside it all the way along, has the `length` of its points, and doesn't go through a junction. Each of those regions uses it once, in opposite directions, and no other region does.
- **In a checkerboard, a label connects across the corner exactly if it outranks the other,** so never both. At any other corner, equal labels connect. With `trace`, no corner connects.
- **A region's parent is the nearest region that cuts it off from the outside,** and it has none if nothing does. `roots()` and `children(id)` list just the regions that the parents say, in order.
- **`shared_length` is the number of cell sides between two regions.** `borders` has the same totals, in order, and no pair twice.

For `paint`, with any polygons:
- If it succeeds, they're all inside the grid, no two cover one cell, and each cell has the label of the one that does, or else the background.
- If it fails, its reason is true. It names the first polygon that's outside the grid, or if there's none, the first gap or overlap in reading order. So it never refuses good polygons.

`Grid.new` and `Grid.from_rows` fail exactly if the cells don't fill a rectangle, and otherwise keep each cell in its place.

The claims are in outlines.stet, src/corners.stet and src/grid.stet, and those that take several calls are in proved.stet.

### Where the proofs stop
- **They cover calls that return.** It's only tested that a call doesn't panic or run forever.
- **Some facts are checked on every call,** and the proofs rest on those checks, which would panic. The main ones are that each ring closes, that no side of a chain is left out of the rings, and that a contour has no slanted edge. `Contour.of(points)` returns none if it has one. That each cell has its region's label is checked too, but that check is proved never to fail if `==` is symmetric and transitive.
- **They're for the labels and ranks that this project uses:** Int, F64, u8, the demo's variant, and a label whose `==` can be any relation at all. The round trip is for Int, F64 and that label. Your program's `stet release` proves the claims that it needs again for your own types, which can take about a minute the first time.

## What's only tested
- Where a contour begins, that it has a point at each turn and junction and nowhere else, and that it doesn't touch itself with `trace`.
- That a chain only ends at a junction or closes a loop, and has no needless points.
- The order of a region's holes, and which of them lists each child.
- That `borders` leaves out the pairs that share nothing.
- Which of 0.0 and -0.0 is painted back, and the panics for a caller's bugs.

All but the last are compared with a slow model, as the proved rules are too, on every grid of 4 by 3 cells with two labels and of 3 by 3 with three, and on generated grids of up to 14 by 14. test/large.stet repaints grids of a million cells, and checks their areas, their total border and their trees. slow/dependent.sh releases a program that depends on the package. Run it after you change a proof, since `stet test` doesn't.

## Speed

Time grows about in step with the number of cells and the amount of border. On one core, a map of 4096 by 4096 cells with some 1,600 regions is traced in 0.6 s and painted in 0.1 s. The worst case is a checkerboard, where every cell is a region. At that size it takes 18 s to trace, and 9 GB with all its polygons. A grid can have up to 2^32 runs of equal cells in its rows, which is the limit of the union-find that groups them.

`paint` needs memory for each row that each vertical edge passes, even if it then fails. So 10,000 overlapping boxes that are 4096 high take 1.9 GB. Limit the length of the edges, and not just the grid's size, before you paint a stranger's polygons.
