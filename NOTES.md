# Notes

## Open questions about the spec
None.

## Rules that must always hold
1. Painting the polygons back gives the grid that I traced, cell for cell.
2. A region is all the cells of one label that are connected, and no others. Its polygon's area is its number of cells.
3. Every piece of border is stored once, and the regions on its two sides each use it once, in opposite directions.
4. Where two labels meet in a checkerboard, at most one connects, and never the one that I ranked lower.
5. A region's parent is the nearest region that cuts it off from the outside of the grid.
6. The border that two regions share is as long as the number of cell sides between them.
7. Simplified polygons fill the grid's rectangle with no gap and no overlap, and every region is still there, with the same neighbors and the same parent.
8. No point of a traced border is farther than my tolerance from the simplified one.
9. No point of a region's traced outline is farther from its simplified outline than the tolerance that I gave its label.
10. If I give every label the same tolerance, I get exactly what that one tolerance gives.
11. A simplified polygon has the same area as an ordinary one with the same points, to the nearest float.
12. A pattern that repeats takes time about in step with its traced points to simplify, whatever my tolerances.

## Other rules
- Labels only need `==`, which has to be symmetric and transitive. Ranks need `<`.
- If the two labels of a checkerboard have the same rank, neither connects. A rank that's NaN ties with every other.
- A region surrounds what it encloses by a touch at a corner if its own two cells meet there, even when corners don't connect. That gives a hole which touches the outer ring at a point. It doesn't if another region connects through that corner.
- Labels are the same if `==` says so. So each NaN is a region of its own, and 0.0 and -0.0 are one label, which is painted back as the region's first cell had it.
- A trace panics if a cell doesn't equal the first cell of its region, which can only happen if the label has an `==` of its own, such as one with a tolerance.
- The edge of the grid doesn't close a hole, so a region that reaches the edge has no parent.
- A junction is a point where three or four cell sides that are borders meet, counting the grid's edge. A checkerboard corner is one even if a label connects across it. The grid's own corners aren't.
- A chain's left region has the lower id. A loop with no junction repeats its first point at its end.
- A contour begins at the leftmost point of its top row. A region's holes are in the reading order of their first cells.
- Regions that only touch at a corner share no border, and `borders` leaves out the edge of the grid.
- A grid with no cells is allowed, and has no regions.
- `paint` counts a cell as covered if it's inside an odd number of a polygon's contours, whichever way they run. It refuses a grid of more than 2^56 cells before anything else. Then it reports the first polygon that's outside the grid, and then the first gap or overlap in reading order.
- The `area()` of a hand-made polygon is the shoelace formula's. If the polygon crosses itself or has a hole outside it, that isn't the number of cells that `paint` covers, and may be 0 or negative.
- `paint` isn't meant for strangers' polygons. Its memory grows with the total length of their vertical edges, even if it then fails or the grid has no cells.
- Asking about a region id that doesn't exist is the caller's bug, and panics. So does `area()` of a hand-made polygon whose area doesn't fit in an Int, or whose running total doesn't fit in 128 bits. A simplified polygon has the same limits, slanted or not, and it's the area rounded down that has to fit.
- A wrapper for another language may have to turn the package's errors into its own.

### Simplifying
- A tolerance that's negative, infinite or NaN is refused, and nothing else fails. -0.0 counts as 0, which drops nothing.
- With a tolerance for each label, every region's is checked, even if the region has no point to lose, and the error is for the lowest-numbered region with a bad one. A label that isn't in the grid is never asked about. A region's tolerance is that of its `label`, which is its first cell's.
- With a tolerance for each label, a chain's tolerance in the rules below is the smaller of its two regions'. Regions that only touch it at an end don't count.
- A chain keeps some of its points, in order, and gains none. It keeps its ends and any corner of the grid, and the regions on both sides use it.
- Each dropped point is at most the tolerance from the nearest point of the edge that replaces it. That's compared exactly with the float that was given, so 0.6, which as a float is just under 3/5, doesn't allow a distance of exactly 3/5.
- Two edges meet only at a point that's an end of both, every region has some area, and each chain has its left and right regions beside it all the way along. Points stay wherever that needs them.
- A small region may lose much of its area within its tolerance.
- No point that's left could be dropped by itself within those rules. The answer needn't have the fewest points possible, but the same trace and tolerances always give the same one.
- The result's `regions` are the trace's, so a region's `area` and `start` still describe its traced cells. Its polygon has the new area.
- When the result is painted, a cell takes the label of the polygon that holds its center. A center on an edge goes to the side of greater x. A small region may get no cell.
