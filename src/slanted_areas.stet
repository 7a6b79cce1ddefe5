// The area of a polygon whose edges may slant, which is a whole number or ends in a half.
//
// It shares no arithmetic with Polygon.area, since it's tested against that.

import ./geometry { Point }
import ./polygons { after }

// Returns the area inside the outer contour, less that of the holes, as the nearest float.
pub fn of_polygon(outer: [Point], holes: [List<Point>]) -> F64 {
  var area = enclosed_area(outer)
  for hole in holes { area = area.minus(enclosed_area(hole)) }

  // Like a Polygon's area, it has to fit in an Int.
  F64(2 * i128(Int(area.wholes)) + Int(area.has_half)) / 2.0
}

// The half is kept apart, since twice a hand-made contour's area may not fit in 128 bits.
type Area { wholes: i128 = 0, has_half: Bool = false }

fn Area.minus(self, other: Area) -> Area {
  Area {
    wholes: @wholes - other.wholes - Int(other.has_half and not @has_half),
    has_half: @has_half != other.has_half,
  }
}

// Each edge adds its height times the x of its middle. With no slanted edge, the running total is
// the same as a Polygon's, so it has the same limits.
fn enclosed_area(points: [Point]) -> Area {
  var wholes: i128 = 0, halves: i128 = 0
  for at, from in points {
    to = after(points, at)
    (twice_middle, height) = (i128(from.x) + to.x, i128(to.y) - from.y)
    wholes += (twice_middle >> 1) * height
    halves += (twice_middle & 1) * height
  }

  signed = Area { wholes: wholes + (halves >> 1), has_half: (halves & 1) == 1 }
  if signed.wholes < 0 { Area {}.minus(signed) } else { signed }
}
