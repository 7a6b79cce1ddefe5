// Decides, with no rounding, whether a straight edge stays close enough to the points it replaces.

import big { Integer }

import ./geometry { Point, twice_area }

pub type ToleranceError = negative | not_finite

ToleranceError is Shown {
  fn text(self) -> Text {
    match self {
      :negative => "the tolerance is negative"
      :not_finite => "the tolerance isn't a finite number"
    }
  }
}

// The square of a distance in cells, as a fraction.
pub type Tolerance { numerator: Integer, denominator: Integer }

pub fn Tolerance.new(cells: F64) -> Tolerance fails ToleranceError {
  if not cells.is_finite() { fail :not_finite }
  if cells < 0.0 { fail :negative }

  // A float is a whole number of 53 bits, times a power of two.
  (fraction, exponent) = cells.frexp()
  whole = Integer.from_float(fraction.ldexp(53)) else panic("the fraction is finite")
  power = 2 * (exponent - 53)
  Tolerance {
    numerator: whole.mul(whole).shl(max(power, 0)),
    denominator: Integer.from_int(1).shl(max(-power, 0)),
  }
}

// Returns true if every point of a path is within the tolerance of the edge between its two ends.
pub fn Tolerance.allows_shortcut(self, path: [Point]) -> Bool {
  (from, to) = (path[0], path[path.size - 1])

  // These are the squares of the greatest distances. One that's measured across the edge is
  // multiplied by the edge's length, which makes it a whole number.
  var past_ends: i128 = 0, across: i128 = 0
  for point in path[1..path.size - 1] {
    if dot(from, to, point) <= 0 {
      past_ends = max(past_ends, dot(from, point, point))
    } else if dot(to, from, point) <= 0 {
      past_ends = max(past_ends, dot(to, point, point))
    } else {
      area = i128(twice_area(from, to, point))
      across = max(across, area * area)
    }
  }

  @is_at_least(past_ends, 1) and @is_at_least(across, dot(from, to, to))
}

fn Tolerance.is_at_least(self, numerator: i128, denominator: i128) -> Bool {
  if numerator == 0 { return true }
  distance = Integer.from_i128(numerator).mul(@denominator)
  distance.compare(Integer.from_i128(denominator).mul(@numerator)) <= 0
}

// The dot product of the ways from origin to a and to b.
fn dot(origin: Point, a: Point, b: Point) -> i128 {
  i128(a.x - origin.x) * (b.x - origin.x) + i128(a.y - origin.y) * (b.y - origin.y)
}
