# outlines

Selections, masks and classified images are stored as grids of cells, while editors and maps want outlines. This Stet package traces the exact borders of every region in a grid of labels, and paints them back without loss. You get polygons with holes, the chains of border that neighbors share, a tree of what surrounds what, and the length of border between each pair of regions. You can also simplify the outlines, with no gaps or crossings.

## Tracing a grid

Add the package to a Stet project with `stet add PATH local/outlines`, where PATH is this folder. Then put this program in src/main.stet, and run it with `stet run`.

```stet
import local/outlines { Grid }

fn main() {
  grid = Grid.new(4, 3, [
    1, 1, 1, 2,
    1, 0, 1, 2,
    1, 1, 1, 2,
  ])

  traced = outlines.trace(grid)
  for id, polygon in traced.polygons() {
    holes = polygon.holes.size
    Console.print("region {id}: label {polygon.label}, area {polygon.area()}, holes {holes}")
  }

  Console.print("inside region 0: {traced.children(0)}")
  Console.print("0 and 1 share {traced.shared_length(0, 1)} sides")
  Console.print("lossless: {outlines.paint(traced.polygons(), 4, 3) == grid}")
}
```
```text
region 0: label 1, area 8, holes 1
region 1: label 2, area 3, holes 0
region 2: label 0, area 1, holes 0
inside region 0: [2]
0 and 1 share 3 sides
lossless: true
```

demo/main.stet is a longer example, which ranks its labels and writes SVG paths.

## What a trace returns

A trace returns an `Outlines`, which describes the grid's regions. A region is as many cells of one label as are connected to each other. Regions are numbered from 0, in the reading order of their first cells.

Borders are split into chains at junctions, which are the points where they branch. A ring goes round a region or one of its holes, and lists the chains that it follows, each as a `Side { chain, is_reversed }`. A contour is the same path as a list of points.

| In an `Outlines` | What it is |
|-|-|
| `regions` | Each region's `label`, `area`, first cell (`start`), `parent`, `outer` ring and `holes`. A hole has a `ring`, and lists the `regions` that are directly inside it. |
| `chains` | Each stretch of border between junctions, stored once: its `points`, its `length`, and the regions on its `left` and `right`. `left` is none along the edge of the grid. |
| `polygon(id)`, `polygons()` | A region's `label`, `outer` contour and `holes` as lists of points, with `area()`. |
| `roots()`, `children(id)` | The tree. A region's parent is the innermost region that has it in a hole. |
| `borders`, `shared_length(a, b)` | The number of cell sides between each pair of neighbors. |
| `region_at(x, y)` | The region that a cell is in. |
| `simplify(tolerance)`, `simplify_by_label(label => tolerance)` | The same map with fewer points. See Simplifying, below. |

### Coordinates

The point (x, y) is the top left corner of the cell in column x of row y, and y grows downward. A ring keeps its region on the right, so on a screen an outer ring runs clockwise and a hole's runs counterclockwise.

A traced contour has a point at each turn and each junction, and a simplified one has those that its chains kept. Neither repeats its first point at the end. With `trace`, no contour touches itself, though a hole may touch the outer contour or another hole at a point. With connected corners, a contour may pass a corner twice, but never crosses itself.

## Calls

| Call | What it does |
|-|-|
| `Grid.new(width, height, cells)`, `Grid<L>.from_rows(rows)` | Makes a grid of any labels that `==` compares. It fails if the cells don't fill a rectangle. |
| `trace(grid)` | Traces it, with cells connected only by their sides. |
| `trace_connecting_corners(grid, label => rank)` | Connects cells by their corners too. Where two labels meet in a checkerboard, the higher rank connects, and in a tie neither does. For a mask of Bools, `label => label` connects the selected cells. |
| `paint(polygons, width, height)` | Paints polygons into a new grid. It fails if one goes outside the grid, if two cover a cell, or if none does. Pass `background: label` to fill the cells that none covers. |

You can make polygons of your own to paint. But `area()` is meant for polygons like those of a trace. If yours crosses itself, or has a hole outside it, its `area()` isn't the number of cells that it paints.

## Simplifying

Traced borders are staircases. `simplify` drops points from them, and moves no border by more than a tolerance, which is in cells and may have a fraction. It's still the same map: the polygons fill the grid with no gap or overlap, and every region has some area, and the same neighbors and parent.

```stet
import local/outlines { Grid }

fn main() {
  grid = Grid.new(4, 4, [
    1, 1, 1, 0,
    1, 1, 0, 0,
    1, 0, 0, 0,
    0, 0, 0, 0,
  ])

  simplified = outlines.trace(grid).simplify(1.0)
  for polygon in simplified.polygons() {
    points = polygon.outer.map(point => "{point.x},{point.y}").join(" ")
    Console.print("label {polygon.label}, area {polygon.area()}: {points}")
  }

  Console.print("painted: {simplified.paint().cells}")
}
```
```text
label 1, area 4.5: 0,0 3,0 0,3
label 0, area 11.5: 3,0 4,0 4,4 0,4 0,3
painted: [1, 1, 0, 0, 1, 0, 0, 0, 0, 0, 0, 0, 0, 0, 0, 0]
```

It returns a `Simplified` and leaves the trace alone, so you can try several tolerances on one trace. It fails with a `ToleranceError` if the tolerance is negative, infinite or NaN, and for no other reason.

| In a `Simplified` | What it is |
|-|-|
| `regions`, `roots()`, `children(id)` | The trace's. So a region's `area` and `start` still describe its traced cells. |
| `chains` | The trace's chains, with the same numbers and the same `left` and `right`, and the `points` that they kept. |
| `polygon(id)`, `polygons()` | A region's `label`, `outer` contour and `holes`, whose edges may slant. Its `area()` is an exact F64, which may end in a half. If you make one yourself, you get the nearest float to its area, which has to fit in an Int as a `Polygon`'s does. |
| `paint()` | A grid of the traced size, in which each cell has the label of the polygon that holds its center. A center on an edge goes to the side of greater x. A small region may get no cell. It never fails. |

A chain keeps its ends and any corner of the grid, and gains no point. Each point that it drops is within the tolerance of the nearest point of the edge that replaces it. However large the tolerance, a point stays if edges would cross or touch without it, a region would have no area, or a border would jump over an island. Junctions never go, so a noisy image keeps most of its points.

No point that's left could be dropped by itself, though another choice of points might be smaller. The same trace and tolerance always give the same answer. A tolerance of 0 drops nothing, and it takes about 0.71 to straighten a diagonal staircase. Distances are compared with the float's exact value, so 0.6, which is just under 3/5, doesn't allow a distance of exactly 3/5.

### A tolerance for each label

Land cover can be drawn coarsely, but buildings can't. `simplify_by_label` takes a function from a label to its tolerance, and no region's outline, holes included, moves farther than its label's. A label whose tolerance is 0 keeps its outlines exactly as traced.

```stet
import local/outlines { Grid }

type Cover = field | wood | building

fn main() {
  grid = Grid<Cover>.from_rows([
    [:wood, :wood, :wood, :field, :building, :building],
    [:wood, :wood, :field, :field, :field, :building],
    [:wood, :field, :field, :field, :field, :field],
  ])

  simplified = outlines.trace(grid).simplify_by_label(cover => match cover {
    :building => 0.0
    :field | :wood => 3.0
  })

  for polygon in simplified.polygons() {
    points = polygon.outer.map(point => "{point.x},{point.y}").join(" ")
    Console.print("{polygon.label.name}, area {polygon.area()}: {points}")
  }
}
```
```text
wood, area 6: 0,0 3,0 1,3 0,3
field, area 9: 3,0 4,0 4,1 5,1 5,2 6,2 6,3 1,3
building, area 3: 4,0 6,0 6,2 5,2 5,1 4,1
```

Neighbors share one border, so **a border takes the smaller of its two regions' tolerances.** Here the field keeps every corner that it shares with the building. Otherwise the rules and the result are those of `simplify`, and the same tolerance for every label gives exactly what `simplify` does.

It fails with a `ToleranceError` if any region's tolerance is negative, infinite or NaN, even if that region has no point to lose. If several are, the error is for the region with the lowest number. Your function is only asked about labels that are in the grid.

## Unusual labels and missing data

If your labels have an `==` of their own, it has to be symmetric and transitive. One that has a tolerance isn't, so round such labels first. A trace panics if a cell doesn't equal the first cell of its region.

Each NaN is a region of its own, which is slow if there are many. If NaN marks missing data, use `F64?` labels with none in its place, or trace each float's `bits()`.

To paint missing data as the background, wrap the missing label in `some`. A bare `background: none` means that there's no background, so it fails at the first gap.

```stet
import local/outlines { Grid }

fn main() {
  grid = Grid<Int?>.new(2, 2, [1, none, none, 2])
  known = outlines.trace(grid).polygons().filter(polygon => polygon.label is not none)

  missing: Int? = none
  painted = outlines.paint(known, 2, 2, background: some(missing))
  Console.print("lossless: {painted == grid}")
}
```
```text
lossless: true
```

## Speed

Time grows about in step with the number of cells and the amount of border. On one core, a map of 4096 by 4096 cells with some 1,600 regions is traced in 0.6 s and painted in 0.1 s. The worst case is a checkerboard, where every cell is a region. At that size it takes 18 s to trace, and 9 GB with all its polygons. A grid can have up to 2^32 runs of equal cells in its rows, which is the limit of the union-find that groups them.

Simplifying a million cells of noise takes about a second at any tolerance, and a diagonal border across 4096 by 4096 takes 2 ms. Whatever the tolerances, time grows about in step with the number of traced points, or with the length of the borders if they seldom turn. `simplify_by_label` takes as long on smooth borders, and up to half as long again on noise, where there are many regions. On noise, tolerances as extreme as 1e300 make it two or three times as slow as `simplify`.

These are the slowest kinds of image found:

| Image | Cells | Traced points | Tolerance | Time |
|-|-|-|-|-|
| A repeating border that only straightens a point at a time | 5 by 200,000 | 1 million | 3 | 0.3 s |
| Many of those side by side | 4096 by 4096 | 14 million | 3 | 5 s |
| A tight spiral | 1024 by 1024 | 0.6 million | 4096 | 0.3 s |
| A tight spiral | 4096 by 4096 | 9.3 million | 4096 | 5 s |

`paint` needs memory for each row that each vertical edge passes, even if it then fails or the grid has no cells. So 10,000 overlapping boxes that are 4096 high take 1.9 GB. Limit the length of the edges, and not just the grid's size, before you paint a stranger's polygons.

## What's proved

For a trace, with corners connected or not:
- **Painting its polygons succeeds, and gives back the grid.** A float comes back equal to what it was, or as a NaN if it was one.
- **Two cells are in the same region exactly if they're connected,** by any number of steps. Each cell's region has the cell's label, and regions are numbered in the reading order of their first cells.
- **A polygon covers its region's cells and no others, and its `area()` is the number of them,** as is the region's `area`. Its contours go along each side of the region's border once, with the region on the right, and go nowhere else.
- **Each piece of border is in exactly one chain, once.** A chain has its `left` and `right` regions beside it all the way along, has the `length` of its points, and doesn't go through a junction. Each of those regions uses it once, in opposite directions, and no other region does.
- **In a checkerboard, a label connects across the corner exactly if it outranks the other,** so never both. At any other corner, equal labels connect. With `trace`, no corner connects.
- **A region's parent is the nearest region that cuts it off from the outside,** and it has none if nothing does. `roots()` and `children(id)` list just the regions that the parents say, in order.
- **`shared_length` is the number of cell sides between two regions.** `borders` has the same totals, in order, and no pair twice.

For `simplify` and `simplify_by_label`:
- **`simplify` fails exactly if its tolerance is negative, infinite or NaN.** `simplify_by_label` fails exactly if some region's is, with the error for the first such region.
- **A chain keeps its ends and some of its other points, in order, and gains none.**
- **Each point that a chain drops is within the tolerance of the edge that replaces it.** With a tolerance for each label, it's within those of the regions on both sides.
- **With the same tolerance for every label, both calls give the same chains.**
- **`regions` is the same list as the trace's,** and `roots()` and `children(id)` list what its parents say. Each chain has the same number, `left` and `right`.

For `paint`, with any polygons:
- If it succeeds, they're all inside the grid, no two cover one cell, and each cell has the label of the one that does, or else the background.
- If it fails, its reason is true. It names the first polygon that's outside the grid, or if there's none, the first gap or overlap in reading order. So it never refuses good polygons.

`Grid.new` and `Grid.from_rows` fail exactly if the cells don't fill a rectangle, and otherwise keep each cell in its place.

### Where the proofs stop
- **They cover calls that return.** They don't rule out a panic, or a call that runs forever.
- **Some facts are checked on every call,** and the proofs rest on those checks, which would panic. The main ones are that each ring closes, that no side of a chain is left out of the rings, and that a contour has no slanted edge. `Contour.of(points)` returns none if it has one. That each cell has its region's label is checked too, but that check is proved never to fail if `==` is symmetric and transitive.
- **They're for the types of label and rank that this project uses.** Tracing and painting back are proved for Int, F64 and a label whose `==` can be any relation at all. Simplifying is proved for Int labels, with any tolerances. Other types run the same code.
- **Your own release doesn't prove all these rules again for your types.** Your program's `stet release` only proves the claims that it needs, which can take about a minute the first time. To have a rule proved for your labels, claim it on a function of yours that calls the package.

## What's only tested

For a trace and its polygons, these are only tested:
- A contour begins in the right place, has a point at each turn and junction and nowhere else, and doesn't touch itself with `trace`.
- A chain only ends at a junction or closes a loop, and has no needless points.
- A region's holes are in order, and each lists the right children.
- `borders` leaves out the pairs that share nothing.
- The right one of 0.0 and -0.0 is painted back.

For `simplify` and `simplify_by_label`, these are only tested:
- The slanted edges make the same map. No two cross or touch except at their ends, the grid's corners stay, every region has some area, and each chain has its regions beside it.
- Nothing needless stays, by the smaller tolerance where a border has two, and a tolerance of 0 drops nothing.
- The polygons follow the simplified chains, and their areas and `paint()` are right.
- Your float is turned into the right fraction, which is what the proved distances are compared with.
- The time grows in step with the length of a repeating pattern.

For every call, it's only tested that it returns, and that it panics for a caller's bug.

The tests compare traces and simplified maps with slow models, on every grid of 4 by 3 cells with two labels and of 3 by 3 with three, and on generated grids of up to 14 by 14. Simplifying is also tried on islands in grids of up to 39 by 39, and with tolerances that differ by label on all of those but the small grids of two labels. The areas of hand-made simplified polygons are compared with those of ordinary ones, and with exact ones, on generated shapes of every size. On grids of a million cells or more, scripts check the painting, areas, total border and tree of a trace, and the distances, areas, painting and order of regions along each row of a simplified map.

## Maintaining the package

| Where | What lives there |
|-|-|
| outlines.stet | The calls and types that users see, with their claims. Those of `Grid`, `Polygon` and `Simplified` are with their types in src/, and the rule for corners is claimed in src/corners.stet. |
| proved.stet | The claims that take several calls to state. |
| src/ | The code that runs. Each module ends with the spec functions that its claims use, and its own tests are beside it. |
| src/proofs/ | Code that never runs: each module's lemmas, and the definitions and arguments that several modules share. |
| tests/ | Tests of the package as a user calls it. model.tests is the slow model of tracing, and simplified_model.tests is that of simplifying. |
| test/ | Scripts that check and time large grids, with their helpers in test/support/. |
| slow/ | Scripts that `stet test` doesn't run. |
| NOTES.md | The rules that must always hold, and the details that this page leaves out. |

A trace goes through the modules corners, regions, chains, rings, nesting and borders, in that order. Simplifying starts in thinning, which asks lines whether a point is close enough to drop, and asks obstacles whether another point is in the way.

Keep every spec function and slow model apart from the code that it checks, however alike they look. The same goes for the two ways of working out an area, in src/polygons.stet and src/slanted_areas.stet.

- After any change, run `stet prove --thorough`, and then `stet test --thorough --scripts`.
- After you change a claim or a proof, run slow/dependent.sh, which releases a program that depends on the package.
- After you change how chains are thinned, time the slowest images with `stet build slow/squares.stet -o tmp/squares && tmp/squares`.
