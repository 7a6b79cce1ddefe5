// What the hand-worked tests read from a simplified map.

import outlines { Outlines, Point, Simplified }

// Returns the points of each chain that lost some.
pub fn changed_in(traced: Outlines<Char>, simplified: Simplified<Char>) -> List<List<Point>> {
  var lists = List<List<Point>>()
  for id, chain in simplified.chains {
    if chain.points != traced.chains[id].points { lists.push(chain.points) }
  }

  lists
}

// Returns each polygon's label and area, in the order of the regions.
pub fn areas(simplified: Simplified<Char>) -> List<(Char, F64)> {
  simplified.polygons().map(polygon => (polygon.label, polygon.area()))
}
