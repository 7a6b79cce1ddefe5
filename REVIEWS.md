# Reviews

## 2027-01-07, at 4d4068b

Found one bug, which is in speed, and no wrong answer.

### Bug: simplifying a long, repeating border takes quadratic time
**Input:** a mask that's 5 cells high and 200,000 wide, made by repeating this tile to the right. So the cell in column x of row y is `tile[y][x % 6]`. Call `trace(grid).simplify(3.0)`.
```text
000001
011100
111100
101101
110111
```

**Right answer:** about a second at most. The grid has a million cells and a million traced points. README.md says that time grows about in step with the traced points, and that the worst case found takes 1.5 s for a million cells.

**What it did:** took 43 s, though `simplify(2.0)` on the same grid takes 0.14 s. Twice the width takes four times as long:

| Width | Traced points | `simplify(4.0)` |
|-|-|-|
| 50,000 | 250,010 | 3 s |
| 100,000 | 500,006 | 11 s |
| 200,000 | 1,000,010 | 46 s |
| 400,000 | 2,000,006 | 183 s |

It's as slow at tolerances of 3.5, 5 and 100, with corners connected, and through `simplify_by_label`. With rows and columns swapped it's three times slower still: 9 s for 5 by 48,000. The shape is rare, and has to be long. A search of over 150,000 random repeating strips gave one such tile, from which this one was shrunk, and at a width of 4096 it takes only 0.03 s.

### For the owner to decide
README.md or NOTES.md names each of these gaps, so they aren't counted as bugs.
- **Is a minute acceptable for a large spiral?** README.md's times stop at 2048 by 2048. At 4096 by 4096, with a tolerance as large as the grid or larger, a spiral like that of test/large_simplified.stet takes 55 s, and a diamond-shaped one 73 s. At a tolerance of 100 they take 3 s and 7 s.
- **Should a shared border take the smaller tolerance?** This is the open question in NOTES.md. With the disc of the ticket's case 5, a tolerance of 3 for both labels cuts the chains' 474 points to 26. With 3 for the disc and 0 for its background, all 474 stay. That seems the only answer that keeps the ticket's first "must hold".
- **May a small region lose half its area at a small tolerance?** An island of 10 by 1 cells at tolerance 1 becomes a triangle of area 5. The island in `000 010 000` at 0.71 has area 0.5, and `paint()` then gives all 0s. Giving its label a tolerance of 0 avoids that.

Two other gaps are as README.md says, and the owner has settled them already. Painting 10,000 overlapping boxes that are 4096 high takes 1.9 GB before it fails. Labels whose `==` has a tolerance are merged, or cause a panic.

### What else was tried
- 22,500 generated grids of noise, patches, spirals, nested diamonds and waves, with islands, up to 36 by 36 or 140 by 6. They had corners connected or not, tied ranks, and one tolerance or one for each label, including -0.0, 5e-324, the floats on each side of √½, and the largest float. A separate model in exact fractions agreed on the regions, parents, holes, shared lengths, contours, areas, distances and painting, and found no crossing and no needless point.
- Twelve large shapes, such as rings, spirals, waves, rays and noise, from 1024 to 4096 cells a side. Only the spirals were slow, and `simplify_by_label` took about as long as `simplify`.
- From a dependent program: README.md's three examples, pairs of bad tolerances in both orders, empty grids that are 2^56 long, `F64?` labels with none as the background, and polygons that are flat, reversed, repeated or far outside the grid. slow/dependent.sh passes.
