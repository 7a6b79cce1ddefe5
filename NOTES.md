# Notes

## Open questions about the spec
- **What if the two labels of a checkerboard have the same rank?** Neither connects. Any other choice would depend on which way round the grid is.
- **Does a region surround what it encloses by a touch at a corner?** Yes, if its own two cells meet there, even when corners don't connect. That gives a hole which touches the outer ring at a point, as maps expect. It doesn't if another region connects through that corner.
- **Is "comparable" `==` or `<`?** Labels only need `==`. Ranks need `<`.

## Rules that must always hold
1. Painting the polygons back gives the grid that I traced, cell for cell.
2. A region is all the cells of one label that are connected, and no others. Its polygon's area is its number of cells.
3. Every piece of border is stored once, and the regions on its two sides each use it once, in opposite directions.
4. Where two labels meet in a checkerboard, at most one connects, and never the one that I ranked lower.
5. A region's parent is the nearest region that cuts it off from the outside of the grid.
6. The border that two regions share is as long as the number of cell sides between them.
