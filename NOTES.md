# Notes

## Open questions about the spec
None.

## Rules that must always hold
1. Painting the polygons back gives the grid that I traced, cell for cell.
2. A region is all the cells of one label that are connected, and no others. Its polygon's area is its number of cells.
3. Every piece of border is stored once, and the regions on its two sides each use it once, in opposite directions.
4. Where two labels meet in a checkerboard, at most one connects, and never the one that I ranked lower.
5. A region's parent is the nearest region that cuts it off from the outside of the grid.
6. The border that two regions share is as long as the number of cell sides between them.
7. Simplified polygons fill the grid's rectangle with no gap and no overlap, and every region is still there, with the same neighbors and the same parent.
8. No point of a region's traced outline is farther from its simplified outline than my tolerance, whether I gave one for its label or one for all.
9. If I give every label the same tolerance, I get exactly what that one tolerance gives.
10. A simplified polygon has the same area as an ordinary one with the same points, to the nearest float.
11. A pattern that repeats takes time about in step with its traced points to simplify, whatever my tolerances.

## Other rules
- Ranks need `<`. A rank that's NaN ties with every other.
- 0.0 and -0.0 are one label. A region has the label of its first cell, so that's the one that's painted back, and the one whose tolerance it takes.
- A grid with no cells is allowed, and has no regions.
- A region surrounds what it encloses by a touch at a corner if its own two cells meet there, even when corners don't connect. It doesn't if another region connects through that corner.
- The edge of the grid doesn't close a hole, so a region that reaches the edge has no parent.
- A junction is a point where three or four cell sides that are borders meet, counting the grid's edge. A checkerboard corner is one even if a label connects across it. The grid's own corners aren't.
- A chain's left region has the lower id. A loop with no junction repeats its first point at its end.
- A contour begins at the leftmost point of its top row. A region's holes are in the reading order of their first cells.
- Regions that only touch at a corner share no border, and `borders` leaves out the edge of the grid.
- `paint` counts a cell as covered if it's inside an odd number of a polygon's contours, whichever way they run. It refuses a grid of more than 2^56 cells before anything else.
- The `area()` of a hand-made polygon is the shoelace formula's, so it may be 0 or negative.
- Asking about a region id that doesn't exist is the caller's bug, and panics. So does `area()` of a hand-made polygon whose area doesn't fit in an Int, or whose running total doesn't fit in 128 bits. A simplified polygon has the same limits, slanted or not, and it's the area rounded down that has to fit.
- A tolerance of -0.0 counts as 0.
- A region that only touches a chain at an end has no say in that chain's tolerance.
- A small region may lose much of its area within its tolerance.
- A wrapper for another language may have to turn the package's errors into its own.
