# outlines

Traces the exact borders of every region in a grid of labels, such as a selection, a mask or a classified image, and paints them back without loss. You get polygons with holes, the chains of border that neighbors share, a tree of what surrounds what, and the length of border between each pair of regions. You can also simplify the outlines, with no gaps or crossings.

Add it to a Stet project with `stet add PATH local/outlines`, where PATH is this folder.

```stet
import local/outlines { Grid }

fn main() {
  grid = Grid.new(4, 3, [
    1, 1, 1, 2,
    1, 0, 1, 2,
    1, 1, 1, 2,
  ])

  traced = outlines.trace(grid)
  for id, polygon in traced.polygons() {
    holes = polygon.holes.size
    Console.print("region {id}: label {polygon.label}, area {polygon.area()}, holes {holes}")
  }

  Console.print("inside region 0: {traced.children(0)}")
  Console.print("0 and 1 share {traced.shared_length(0, 1)} sides")
  Console.print("lossless: {outlines.paint(traced.polygons(), 4, 3) == grid}")
}
```
```text
region 0: label 1, area 8, holes 1
region 1: label 2, area 3, holes 0
region 2: label 0, area 1, holes 0
inside region 0: [2]
0 and 1 share 3 sides
lossless: true
```

demo/main.stet is a longer example, which ranks its labels and writes SVG paths.

## Calls

| Call | What it does |
|-|-|
| `Grid.new(width, height, cells)`, `Grid<L>.from_rows(rows)` | Makes a grid of any labels that `==` compares. It fails if the cells don't fill a rectangle. |
| `trace(grid)` | Traces it, with cells connected only by their sides. |
| `trace_connecting_corners(grid, label => rank)` | Connects cells by their corners too. Where two labels meet in a checkerboard, the higher rank connects, and in a tie neither does. For a mask of Bools, `label => label` connects the selected cells. |
| `paint(polygons, width, height)` | Paints polygons into a new grid. It fails if one goes outside the grid, if two cover a cell, or if none does. Pass `background: label` to fill the cells that none covers. |

If your labels have an `==` of their own, it has to be symmetric and transitive. One that has a tolerance isn't, so round such labels first. A trace panics if a cell doesn't equal the first cell of its region.

Each NaN is a region of its own, which is slow if there are many. If NaN marks missing data, use `F64?` labels with none in its place, or trace each float's `bits()`.

To paint missing data as the background, wrap the missing label in `some`. A bare `background: none` means that there's no background, so it fails at the first gap.

```stet
import local/outlines { Grid }

fn main() {
  grid = Grid<Int?>.new(2, 2, [1, none, none, 2])
  known = outlines.trace(grid).polygons().filter(polygon => polygon.label is not none)

  missing: Int? = none
  painted = outlines.paint(known, 2, 2, background: some(missing))
  Console.print("lossless: {painted == grid}")
}
```
```text
lossless: true
```

A trace returns an `Outlines`. Its regions are numbered from 0, in the reading order of their first cells.

| In an `Outlines` | What it is |
|-|-|
| `regions` | Each region's `label`, `area`, first cell (`start`), `parent`, `outer` ring and `holes`. A hole has a `ring`, and lists the `regions` that are directly inside it. |
| `chains` | Each stretch of border between junctions, stored once: its `points`, its `length`, and the regions on its `left` and `right`. `left` is none along the edge of the grid. |
| `polygon(id)`, `polygons()` | A region's `label`, `outer` contour and `holes` as lists of points, with `area()`. |
| `roots()`, `children(id)` | The tree. A region's parent is the innermost region that has it in a hole. |
| `borders`, `shared_length(a, b)` | The number of cell sides between each pair of neighbors. |
| `region_at(x, y)` | The region that a cell is in. |
| `simplify(tolerance)` | The same map with fewer points. See Simplifying, below. |
| `simplify_by_label(label => tolerance)` | The same, with a tolerance for each label. |

A ring is a list of `Side { chain, is_reversed }`.

`area()` is for polygons like those of a trace. If you make one that crosses itself, or has a hole outside it, its `area()` isn't the number of cells that it paints.

## Simplifying

Traced borders are staircases. `simplify` drops points from them, and moves no border by more than a tolerance, which is in cells and may have a fraction. It's still the same map: the polygons fill the grid with no gap or overlap, and every region has some area, and the same neighbors and parent.

```stet
import local/outlines { Grid }

fn main() {
  grid = Grid.new(4, 4, [
    1, 1, 1, 0,
    1, 1, 0, 0,
    1, 0, 0, 0,
    0, 0, 0, 0,
  ])

  simplified = outlines.trace(grid).simplify(1.0)
  for polygon in simplified.polygons() {
    points = polygon.outer.map(point => "{point.x},{point.y}").join(" ")
    Console.print("label {polygon.label}, area {polygon.area()}: {points}")
  }

  Console.print("painted: {simplified.paint().cells}")
}
```
```text
label 1, area 4.5: 0,0 3,0 0,3
label 0, area 11.5: 3,0 4,0 4,4 0,4 0,3
painted: [1, 1, 0, 0, 1, 0, 0, 0, 0, 0, 0, 0, 0, 0, 0, 0]
```

It fails with a `ToleranceError` if the tolerance is negative, infinite or NaN, and for no other reason. The trace is left as it was, so you can try several tolerances on it.

| In a `Simplified` | What it is |
|-|-|
| `regions`, `roots()`, `children(id)` | The trace's. So a region's `area` and `start` still describe its traced cells. |
| `chains` | The trace's chains, with the same numbers and the same `left` and `right`, and the `points` that they kept. |
| `polygon(id)`, `polygons()` | A region's `label`, `outer` contour and `holes`, whose edges may slant. Its `area()` is an exact F64, which may end in a half. If you make one yourself, you get the nearest float to its area, which has to fit in an Int as a `Polygon`'s does. |
| `paint()` | A grid of the traced size, in which each cell has the label of the polygon that holds its center. A center on an edge goes to the side of greater x. A small region may get no cell. It never fails. |

A chain keeps its ends and any corner of the grid, and gains no point. Each point that it drops is within the tolerance of the edge that replaces it. However large the tolerance, a point stays if edges would cross or touch without it, a region would have no area, or a border would jump over an island. Junctions never go, so a noisy image keeps most of its points.

No point that's left could be dropped by itself, though another choice of points might be smaller. The same trace and tolerance always give the same answer. A tolerance of 0 drops nothing, and it takes about 0.71 to straighten a diagonal staircase. Distances are compared with the float's exact value, so 0.6, which is just under 3/5, doesn't allow a distance of exactly 3/5.

### A tolerance for each label

Land cover can be drawn coarsely, but buildings can't. `simplify_by_label` takes a function from a label to its tolerance, and no region's outline, holes included, moves farther than its label's. A label whose tolerance is 0 keeps its outlines exactly as traced.

```stet
import local/outlines { Grid }

type Cover = field | wood | building

fn main() {
  grid = Grid<Cover>.from_rows([
    [:wood, :wood, :wood, :field, :building, :building],
    [:wood, :wood, :field, :field, :field, :building],
    [:wood, :field, :field, :field, :field, :field],
  ])

  simplified = outlines.trace(grid).simplify_by_label(cover => match cover {
    :building => 0.0
    :field | :wood => 3.0
  })

  for polygon in simplified.polygons() {
    points = polygon.outer.map(point => "{point.x},{point.y}").join(" ")
    Console.print("{polygon.label.name}, area {polygon.area()}: {points}")
  }
}
```
```text
wood, area 6: 0,0 3,0 1,3 0,3
field, area 9: 3,0 4,0 4,1 5,1 5,2 6,2 6,3 1,3
building, area 3: 4,0 6,0 6,2 5,2 5,1 4,1
```

Neighbors share one border, so **a border takes the smaller of its two regions' tolerances.** Here the field keeps every corner that it shares with the building. Otherwise the rules and the result are those of `simplify`, and the same tolerance for every label gives exactly what `simplify` does.

It fails with a `ToleranceError` if any region's tolerance is negative, infinite or NaN, even if that region has no point to lose. If several are, the error is for the region with the lowest number. Your function is only asked about labels that are in the grid.

## Coordinates

The point (x, y) is the top left corner of the cell in column x of row y, and y grows downward. A ring keeps its region on the right, so on a screen an outer ring runs clockwise and a hole's runs counterclockwise.

A traced contour has a point at each turn and each junction, and a simplified one has those that its chains kept. Neither repeats its first point at the end. With `trace`, no contour touches itself, though a hole may touch the outer contour or another hole at a point. With connected corners, a contour may pass a corner twice, but never crosses itself.

## What's proved

For a trace, with corners connected or not:
- **Painting its polygons succeeds, and gives back the grid.** A float comes back equal to what it was, or as a NaN if it was one.
- **Two cells are in the same region exactly if they're connected,** by any number of steps. Each cell's region has the cell's label, and regions are numbered in the reading order of their first cells.
- **A polygon covers its region's cells and no others, and its `area()` is the number of them,** as is the region's `area`. Its contours go along each side of the region's border once, with the region on the right, and go nowhere else.
- **Each piece of border is in exactly one chain, once.** A chain has its `left` and `right` regions beside it all the way along, has the `length` of its points, and doesn't go through a junction. Each of those regions uses it once, in opposite directions, and no other region does.
- **In a checkerboard, a label connects across the corner exactly if it outranks the other,** so never both. At any other corner, equal labels connect. With `trace`, no corner connects.
- **A region's parent is the nearest region that cuts it off from the outside,** and it has none if nothing does. `roots()` and `children(id)` list just the regions that the parents say, in order.
- **`shared_length` is the number of cell sides between two regions.** `borders` has the same totals, in order, and no pair twice.

For `simplify` and `simplify_by_label`:
- **`simplify` fails exactly if its tolerance is negative, infinite or NaN.** `simplify_by_label` fails exactly if some region's is, with the error for the first such region.
- **A chain keeps its ends and some of its other points, in order, and gains none.**
- **Each point that a chain drops is within the tolerance of the edge that replaces it.** With a tolerance for each label, it's within those of the regions on both sides.
- **With the same tolerance for every label, both calls give the same chains.**
- **`regions` is the same list as the trace's,** and `roots()` and `children(id)` list what its parents say. Each chain has the same number, `left` and `right`.

It's only tested that the simplified chains still make the same map, with no crossing and no lost region, and that the polygons follow those chains. Distances are compared with the tolerance as an exact fraction, and turning your float into that fraction is only tested too.

For `paint`, with any polygons:
- If it succeeds, they're all inside the grid, no two cover one cell, and each cell has the label of the one that does, or else the background.
- If it fails, its reason is true. It names the first polygon that's outside the grid, or if there's none, the first gap or overlap in reading order. So it never refuses good polygons.

`Grid.new` and `Grid.from_rows` fail exactly if the cells don't fill a rectangle, and otherwise keep each cell in its place.

The claims are in outlines.stet, src/corners.stet, src/grid.stet and src/simplified.stet, and those that take several calls are in proved.stet.

### Where the proofs stop
- **They cover calls that return.** It's only tested that a call doesn't panic or run forever.
- **Some facts are checked on every call,** and the proofs rest on those checks, which would panic. The main ones are that each ring closes, that no side of a chain is left out of the rings, and that a contour has no slanted edge. `Contour.of(points)` returns none if it has one. That each cell has its region's label is checked too, but that check is proved never to fail if `==` is symmetric and transitive.
- **They're for the types of label and rank that this project uses.** Tracing and painting back are proved for Int, F64 and a label whose `==` can be any relation at all. Simplifying is proved for Int labels, with any tolerances. Other types run the same code.
- **Your own release doesn't prove all these rules again for your types.** Your program's `stet release` only proves the claims that it needs, which can take about a minute the first time. To have a rule proved for your labels, claim it on a function of yours that calls the package.

## What's only tested
- Where a contour begins, that it has a point at each turn and junction and nowhere else, and that it doesn't touch itself with `trace`.
- That a chain only ends at a junction or closes a loop, and has no needless points.
- The order of a region's holes, and which of them lists each child.
- That `borders` leaves out the pairs that share nothing.
- Which of 0.0 and -0.0 is painted back, and the panics for a caller's bugs.

All but the last are compared with a slow model, as the proved rules are too, on every grid of 4 by 3 cells with two labels and of 3 by 3 with three, and on generated grids of up to 14 by 14. test/large.stet repaints grids of a million cells, and checks their areas, their total border and their trees. slow/dependent.sh releases a program that depends on the package. Run it after you change a proof, since `stet test` doesn't.

For `simplify` and `simplify_by_label`, these are only tested:
- That the slanted edges make the same map: no two cross or touch except at their ends, the grid's corners stay, every region has some area, and each chain has its regions beside it.
- That nothing needless stays, by the smaller tolerance where a border has two, and that a tolerance of 0 drops nothing.
- The polygons, their areas, and `paint()`.

They're compared with a slow model of their own, on the same small and generated grids, and on islands in grids of up to 39 by 39. Tolerances that differ by label are tried on all of those but the small grids of two labels. test/large_simplified.stet checks the distances, the areas, the order of the regions along each row and the painting on grids of a million cells or more. The areas of hand-made simplified polygons are compared with those of ordinary ones, and with exact ones, on generated shapes of every size.

The time that simplifying takes is only tested too. test/growth.stet checks that it grows in step with the length of drawn repeating patterns. test/strips.stet and slow/squares.stet time the slowest images found, and check their answers. Run slow/squares.stet after you change how chains are thinned, since `stet test` doesn't.

## Speed

Time grows about in step with the number of cells and the amount of border. On one core, a map of 4096 by 4096 cells with some 1,600 regions is traced in 0.6 s and painted in 0.1 s. The worst case is a checkerboard, where every cell is a region. At that size it takes 18 s to trace, and 9 GB with all its polygons. A grid can have up to 2^32 runs of equal cells in its rows, which is the limit of the union-find that groups them.

Simplifying a million cells of noise takes about a second at any tolerance, and a diagonal border across 4096 by 4096 takes 2 ms. Whatever the tolerances, time grows about in step with the number of traced points, or with the length of the borders if they seldom turn. `simplify_by_label` takes as long on smooth borders, and up to half as long again on noise, where there are many regions. On noise, tolerances as extreme as 1e300 make it two or three times as slow as `simplify`.

These are the slowest kinds of image found:

| Image | Cells | Traced points | Tolerance | Time |
|-|-|-|-|-|
| A repeating border that only straightens a point at a time | 5 by 200,000 | 1 million | 3 | 0.3 s |
| Many of those side by side | 4096 by 4096 | 14 million | 3 | 5 s |
| A tight spiral | 1024 by 1024 | 0.6 million | 4096 | 0.3 s |
| A tight spiral | 4096 by 4096 | 9.3 million | 4096 | 5 s |

`paint` needs memory for each row that each vertical edge passes, even if it then fails. So 10,000 overlapping boxes that are 4096 high take 1.9 GB. Limit the length of the edges, and not just the grid's size, before you paint a stranger's polygons.
