# Notes

## Open questions about the spec
- **What if the two labels of a checkerboard have the same rank?** Neither connects. Any other choice would depend on which way round the grid is. A rank that's NaN ties with every other.
- **Does a region surround what it encloses by a touch at a corner?** Yes, if its own two cells meet there, even when corners don't connect. That gives a hole which touches the outer ring at a point, as maps expect. It doesn't if another region connects through that corner.
- **Is "comparable" `==` or `<`?** Labels only need `==`, which has to be symmetric and transitive. Ranks need `<`.
- **Should NaNs be one label?** They aren't, since `==` says that they differ. So a raster that marks missing data with NaN gets a region for each such cell. The alternative is a second way to compare floats, which could also tell 0.0 from -0.0.
- **What's the `area()` of a hand-made polygon that crosses itself, or has a hole outside it?** It's the shoelace formula's, so it isn't the number of cells that `paint` covers, and may be 0 or negative. The alternatives are to count as `paint` does, which is slower, or to refuse such polygons.
- **Will `paint` be given polygons from strangers?** I assume not. Its memory grows with the total length of their vertical edges, even if it then fails or the grid has no cells. Bounding that by the grid's size would take a sweep, row by row.

## Rules that must always hold
1. Painting the polygons back gives the grid that I traced, cell for cell.
2. A region is all the cells of one label that are connected, and no others. Its polygon's area is its number of cells.
3. Every piece of border is stored once, and the regions on its two sides each use it once, in opposite directions.
4. Where two labels meet in a checkerboard, at most one connects, and never the one that I ranked lower.
5. A region's parent is the nearest region that cuts it off from the outside of the grid.
6. The border that two regions share is as long as the number of cell sides between them.

## Other rules
- Labels are the same if `==` says so. So each NaN is a region of its own, and 0.0 and -0.0 are one label, which is painted back as the region's first cell had it.
- A trace panics if a cell doesn't equal the first cell of its region, which can only happen if the label has an `==` of its own, such as one with a tolerance.
- The edge of the grid doesn't close a hole, so a region that reaches the edge has no parent.
- A junction is a point where three or four cell sides that are borders meet, counting the grid's edge. A checkerboard corner is one even if a label connects across it. The grid's own corners aren't.
- A chain's left region has the lower id. A loop with no junction repeats its first point at its end.
- A contour begins at the leftmost point of its top row. A region's holes are in the reading order of their first cells.
- Regions that only touch at a corner share no border, and `borders` leaves out the edge of the grid.
- A grid with no cells is allowed, and has no regions.
- `paint` counts a cell as covered if it's inside an odd number of a polygon's contours, whichever way they run. It refuses a grid of more than 2^56 cells before anything else. Then it reports the first polygon that's outside the grid, and then the first gap or overlap in reading order.
- Asking about a region id that doesn't exist is the caller's bug, and panics. So does `area()` of a hand-made polygon whose area doesn't fit in an Int, or whose running total doesn't fit in 128 bits.
