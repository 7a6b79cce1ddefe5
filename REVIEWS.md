# Reviews

## 2027-01-07, at 4d4068b

Found one bug, which is in speed, and no wrong answer.

### Bug: simplifying a long, repeating border takes quadratic time
**Input:** a mask that's 5 cells high and 200,000 wide, made by repeating this tile to the right. So the cell in column x of row y is `tile[y][x % 6]`. Call `trace(grid).simplify(3.0)`.
```text
000001
011100
111100
101101
110111
```

**Right answer:** about a second at most. The grid has a million cells and a million traced points. README.md says that time grows about in step with the traced points, and that the worst case found takes 1.5 s for a million cells.

**What it did:** took 43 s, though `simplify(2.0)` on the same grid takes 0.14 s. Twice the width takes four times as long:

| Width | Traced points | `simplify(4.0)` |
|-|-|-|
| 50,000 | 250,010 | 3 s |
| 100,000 | 500,006 | 11 s |
| 200,000 | 1,000,010 | 46 s |
| 400,000 | 2,000,006 | 183 s |

It's as slow at tolerances of 3.5, 5 and 100, with corners connected, and through `simplify_by_label`. With rows and columns swapped it's three times slower still: 9 s for 5 by 48,000. The shape is rare, and has to be long. A search of over 150,000 random repeating strips gave one such tile, from which this one was shrunk, and at a width of 4096 it takes only 0.03 s.

### For the owner to decide
README.md or NOTES.md names each of these gaps, so they aren't counted as bugs.
- **Is a minute acceptable for a large spiral?** README.md's times stop at 2048 by 2048. At 4096 by 4096, with a tolerance as large as the grid or larger, a spiral like that of test/large_simplified.stet takes 55 s, and a diamond-shaped one 73 s. At a tolerance of 100 they take 3 s and 7 s.
- **Should a shared border take the smaller tolerance?** This is the open question in NOTES.md. With the disc of the ticket's case 5, a tolerance of 3 for both labels cuts the chains' 474 points to 26. With 3 for the disc and 0 for its background, all 474 stay. That seems the only answer that keeps the ticket's first "must hold".
- **May a small region lose half its area at a small tolerance?** An island of 10 by 1 cells at tolerance 1 becomes a triangle of area 5. The island in `000 010 000` at 0.71 has area 0.5, and `paint()` then gives all 0s. Giving its label a tolerance of 0 avoids that.

Two other gaps are as README.md says, and the owner has settled them already. Painting 10,000 overlapping boxes that are 4096 high takes 1.9 GB before it fails. Labels whose `==` has a tolerance are merged, or cause a panic.

### What else was tried
- 22,500 generated grids of noise, patches, spirals, nested diamonds and waves, with islands, up to 36 by 36 or 140 by 6. They had corners connected or not, tied ranks, and one tolerance or one for each label, including -0.0, 5e-324, the floats on each side of √½, and the largest float. A separate model in exact fractions agreed on the regions, parents, holes, shared lengths, contours, areas, distances and painting, and found no crossing and no needless point.
- Twelve large shapes, such as rings, spirals, waves, rays and noise, from 1024 to 4096 cells a side. Only the spirals were slow, and `simplify_by_label` took about as long as `simplify`.
- From a dependent program: README.md's three examples, pairs of bad tolerances in both orders, empty grids that are 2^56 long, `F64?` labels with none as the background, and polygons that are flat, reversed, repeated or far outside the grid. slow/dependent.sh passes.

## 2027-01-07, second review, at 35b2ec2

Found no wrong answer, and no bug that's clearly new. The speed bug above is still open, and isn't only on long grids.

### Bug, still open: simplifying a repeating pattern is slow on square images too
README.md says that time grows about in step with the traced points, and that the worst case found takes 1.5 s at 1024 by 1024. So the right answer for each input here is a few seconds at most. They may all have the same cause as the bug above, but check a fix against each.

**Input 1:** a mask that's 9 wide and 112,004 high, which is a million cells and 240,020 traced points. Call `trace_connecting_corners(grid, label => label).simplify(3.0)`.
```text
000000000
011111110
010011010  \
011111010  |
010100010  |
010100010  | these seven rows, 16,000 times
010001010  |
011111010  |
010011010  /
011111110
000000000
```
**What it did:** took 52 s, where `simplify(4.0)` takes 0.07 s. Twice the height takes four times as long. Unlike the strip above, it's fast with rows and columns swapped, and at a tolerance of 5.

**Input 2:** the same strip with 584 repeats, and 455 copies of it side by side, which is 4095 by 4092. Make the same call.

**Input 3:** take the tile of the first review, add a sixth row `222222`, and fill a square with `tile[x % 6][y % 6]`. Call `trace(grid).simplify(3.0)`.

**What they did:** twice the side has four times the points, but takes eight times as long.

| Side, about | Input 2 | Input 2 at 5.0 | Input 3 | Input 3 at 2.0 |
|-|-|-|-|-|
| 1024 | 0.5 s | 0.06 s | 0.7 s | 0.1 s |
| 2048 | 4 s | 0.3 s | 6 s | 0.4 s |
| 4096 | 32 s | 1.3 s | 44 s | 1.7 s |

Such patterns are rare. Three of 35,000 random repeating strips were slow, and none of the everyday patterns below was.

### For the owner to decide
None of these gives a wrong answer without warning, so they aren't counted as bugs.
- **Should README.md say how to paint none as the background?** It suggests optional labels for missing data, and `background: label`. But with such labels, `paint(…, background: none)` compiles, means no background, and fails with a gap. With `missing: Int? = none`, `background: some(missing)` works.
- **May a hand-made `SimplifiedPolygon` panic where a `Polygon` doesn't?** With n = 2^32, take the points (0,0) (n,0) (n,n) (n−1,n) (n−1,1) (0,1). `Polygon.area()` gives 8,589,934,591, but `SimplifiedPolygon.area()` panics with an overflow. NOTES.md only names a panic for an area beyond an Int, or a total beyond 128 bits. No grid that fits in memory gives such points.
- **Should a wrapper for Python be able to pass on the package's errors?** An `export fn` that `fails outlines.GridError | outlines.PaintError | outlines.ToleranceError` builds for JavaScript and Wasm. For Python it's refused as failing with a type "that isn't pub, or that's in a private module".

### What else was tried
- 2,781 structured images of 64 to 256 cells a side: mazes, Hilbert curves, serpentines, combs, square spirals, dithers, zone plates, Sierpinski triangles, percolation and stripes. Most had stray islands. They had corners connected or not, and one tolerance or one for each label, from 0 to a million. A separate exact checker found no crossing, touch, changed side, lost region, distant point, needless point, wrong area or wrongly painted cell.
- Those images through a wrapper built as JavaScript and as Wasm, which gave identical answers. With one tolerance, the native build kept as many points. A wavy border that's 400,000 long passed too.
- Speed on those shapes at 1024 a side, and eight of them at 4096, where the slowest was a maze at 8 s. Also 420 kinds of slanted stripes, 1,152 framed bands such as chevrons, zigzags and Greek keys, and noise that's 1 or 2 cells by millions. None was slow.
- Sixteen types of label from a dependent program, including borrowed `Str`s, records that hold them, arrays, lists, optionals, `i128` and decimals. All gave the same regions and areas, and painted back. `stet run`, `stet build --dev` and a dependent's `stet test` are quick on 512 by 512 cells of noise.
