// Checks a simplified map that's too large for the slow model.

import outlines { Grid, Outlines, Point, Simplified }

// Simplifies a trace with a tolerance for each label, checks the answer, and prints the time.
pub fn check(name: Str, grid: Grid<u8>, traced: Outlines<u8>, tolerances: [F64], limit: Duration) {
  started = Clock.monotonic()
  simplified = if tolerances.all(tolerance => tolerance == tolerances[0]) {
    traced.simplify(tolerances[0])
  } else {
    traced.simplify_by_label(label => tolerances[label])
  }

  taken = Clock.monotonic() - started
  traced_count = traced.chains.sum(chain => chain.points.size)
  count = simplified.chains.sum(chain => chain.points.size)
  Console.print("{name} at {tolerances}: {count} of {traced_count} points in {taken.ms()} ms")
  if taken > limit { panic("simplifying took too long") }

  areas = simplified.polygons().map(polygon => polygon.area())
  if areas.any(area => area <= 0.0) { panic("a region has no area") }
  if areas.sum() != F64(grid.cells.size) { panic("the areas don't add up") }
  for region in traced.regions {
    for side in region.outer + region.holes.flat_map(hole => hole.ring) {
      kept = simplified.chains[side.chain].points
      check_distances(traced.chains[side.chain].points, kept, tolerances[region.label])
    }
  }

  check_rows(simplified, grid.width, grid.height)
}

fn check_distances(traced: [Point], kept: [Point], tolerance: F64) {
  var next = 1
  for point in traced[1..] {
    if point == kept[next] {
      next += 1
    } else if distance(point, kept[next - 1], kept[next]) > tolerance + 1e-9 {
      panic("a dropped point is too far from its edge")
    }
  }

  if kept[0] != traced[0] or next != kept.size { panic("a chain gained a point") }
}

fn distance(point: Point, from: Point, to: Point) -> F64 {
  (dx, dy) = (F64(to.x - from.x), F64(to.y - from.y))
  (x, y) = (F64(point.x - from.x), F64(point.y - from.y))
  along = ((x * dx + y * dy) / (dx * dx + dy * dy)).clamp(0.0, 1.0)
  (x - along * dx).hypot(y - along * dy)
}

// Where an edge crosses the middle of a row, and the regions on its two sides.
type Crossing { x: F64, west: Size?, east: Size? }

// Goes along the middle of each row. Each edge has to lead out of the region that the last one led
// into, and the cells between them have to be painted with that region's label.
fn check_rows(simplified: Simplified<u8>, width: Size, height: Size) {
  painted = simplified.paint()
  for y, row in crossings(simplified, height) {
    var last = Crossing { x: -1.0, west: none, east: none }, column = 0
    for crossing in row.sorted_by(each_crossing => each_crossing.x) {
      if crossing.x == last.x or crossing.west != last.east { panic("the map has changed") }
      while F64(column) + 0.5 < crossing.x {
        region = crossing.west else panic("a cell is in no region")
        if painted.get(column, y) != simplified.regions[region].label { panic("a cell is wrong") }
        column += 1
      }

      last = crossing
    }

    if column != width or last.east is not none { panic("a row isn't filled") }
  }
}

fn crossings(simplified: Simplified<u8>, height: Size) -> List<List<Crossing>> {
  var rows = List.filled(height, List<Crossing>())
  for chain in simplified.chains {
    for at in 1..chain.points.size {
      (from, to) = (chain.points[at - 1], chain.points[at])
      for y in min(from.y, to.y)..max(from.y, to.y) {
        x = F64(from.x) + F64(to.x - from.x) * (F64(y - from.y) + 0.5) / F64(to.y - from.y)
        rows[y].push(
          if to.y < from.y {
            Crossing { x, west: chain.left, east: chain.right }
          } else {
            Crossing { x, west: chain.right, east: chain.left }
          }
        )
      }
    }
  }

  rows
}
