// Decides, with no rounding, whether a straight edge stays close enough to the points it replaces.

part proofs/tolerances

import big { Integer }

import ./geometry { Point, twice_area }
import ./hulls { HalfPlane, is_hull_of }

pub type ToleranceError = negative | not_finite

ToleranceError is Shown {
  fn text(self) -> Text {
    match self {
      :negative => "the tolerance is negative"
      :not_finite => "the tolerance isn't a finite number"
    }
  }
}

// The square of a distance in cells, as a fraction.
pub type Tolerance { numerator: Integer, denominator: Integer }
  claim @numerator.value() >= 0 and @denominator.value() > 0

pub fn Tolerance.new(cells: F64) -> Tolerance fails ToleranceError {
  claim fails == (cells.is_nan() or cells < 0.0 or cells == F64.infinity())
  claim if fails error { is_error_for(error, cells) }

  if not cells.is_finite() { fail :not_finite }
  if cells < 0.0 { fail :negative }

  // A float is a whole number of 53 bits, times a power of two.
  (fraction, exponent) = cells.frexp()
  whole = Integer.from_float(fraction.ldexp(53)) else panic("the fraction is finite")
  power = 2 * (exponent - 53)
  Tolerance {
    numerator: whole.mul(whole).shl(max(power, 0)),
    denominator: Integer.from_int(1).shl(max(-power, 0)),
  }
}

pub fn Tolerance.min(self, other: Tolerance) -> read Tolerance {
  claim identical(result, self) or identical(result, other)
  claim result.is_at_most(self) and result.is_at_most(other)

  order = @numerator.mul(other.denominator).compare(other.numerator.mul(@denominator))
  if order <= 0 { self } else { other }
}

// Returns true if every point of a path is within the tolerance of the edge between its two ends.
pub fn Tolerance.allows_shortcut(self, path: [Point]) -> Bool {
  require path.size >= 2
  claim result == @spans(path, 0, path.size - 1)

  (from, to) = (path[0], path[path.size - 1])

  // These are the squares of the greatest distances. One that's measured across the edge is
  // multiplied by the edge's length, which makes it a whole number.
  var past_ends: i128 = 0, across: i128 = 0
  for at in 1..path.size - 1 {
    invariant (@square_is_at_least(past_ends, 1)
        and @square_is_at_least(across, exact_dot(from, to, to)))
      == every done in 1..at { @is_near(path[done], from, to) }

    point = path[at]
    if dot(from, to, point) <= 0 {
      past_ends = max(past_ends, dot(from, point, point))
    } else if dot(to, from, point) <= 0 {
      past_ends = max(past_ends, dot(to, point, point))
    } else {
      area = i128(twice_area(from, to, point))
      prove area == exact_cross(from, to, point)
      prove @is_near(point, from, to) == @square_is_at_least(area * area, exact_dot(from, to, to))
      proof greater_decides(self, across, area * area, exact_dot(from, to, to))
      across = max(across, area * area)
    }
  }

  @allows_squared_distance(past_ends, 1) and @allows_squared_distance(across, dot(from, to, to))
}

// Returns true if a distance whose square is this fraction is within the tolerance.
fn Tolerance.allows_squared_distance(self, numerator: i128, denominator: i128) -> Bool {
  proved require denominator >= 0
  claim result == @square_is_at_least(numerator, denominator)

  if numerator == 0 { return true }

  // Most products fit in 128 bits, which saves allocating them.
  if product(@denominator, numerator) is some(a) and product(@numerator, denominator) is some(b) {
    return a <= b
  }

  distance = Integer.from_i128(numerator).mul(@denominator)
  distance.compare(Integer.from_i128(denominator).mul(@numerator)) <= 0
}

fn product(a: Integer, b: i128) -> i128? { (try a.to_i128()).checked_mul(b) }

// The dot product of the ways from origin to a and to b.
fn dot(origin: Point, a: Point, b: Point) -> i128 {
  claim result == exact_dot(origin, a, b)

  i128(a.x - origin.x) * (b.x - origin.x) + i128(a.y - origin.y) * (b.y - origin.y)
}

pub spec fn is_valid(cells: F64) -> Bool { cells.is_finite() and cells >= 0.0 }

pub spec fn is_error_for(error: ToleranceError, cells: F64) -> Bool {
  match error {
    :negative => cells.is_finite() and cells < 0.0
    :not_finite => not cells.is_finite()
  }
}

pub spec fn Tolerance.is_at_most(self, other: Tolerance) -> Bool {
  other.square_is_at_least(@numerator.value(), @denominator.value())
}

// Each point between two positions of a path is near the edge that joins those two.
pub spec fn Tolerance.spans(self, path: [Point], first: Int, last: Int) -> Bool {
  0 <= first < last < path.size
    and every at in first + 1..last { @is_near(path[at], path[first], path[last]) }
}

// The point is at most the tolerance from the nearest point of an edge.
spec fn Tolerance.is_near(self, point: Point, from: Point, to: Point) -> Bool {
  if exact_dot(from, to, point) <= 0 {
    return @square_is_at_least(exact_dot(from, point, point), 1)
  }

  if exact_dot(to, from, point) <= 0 { return @square_is_at_least(exact_dot(to, point, point), 1) }
  area = exact_cross(from, to, point)
  @square_is_at_least(area * area, exact_dot(from, to, to))
}

// The tolerance's square is at least this fraction.
spec fn Tolerance.square_is_at_least(self, numerator: Int, denominator: Int) -> Bool {
  numerator * @denominator.value() <= denominator * @numerator.value()
}

spec fn exact_dot(origin: Point, a: Point, b: Point) -> Int {
  (a.x - origin.x) * (b.x - origin.x) + (a.y - origin.y) * (b.y - origin.y)
}

spec fn exact_cross(origin: Point, a: Point, b: Point) -> Int {
  (a.x - origin.x) * (b.y - origin.y) - (a.y - origin.y) * (b.x - origin.x)
}
