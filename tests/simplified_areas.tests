// The areas of simplified polygons that were made by hand.

import big { Integer }
import outlines { Contour, Point, Polygon, SimplifiedPolygon }
import random { Rng }

import ./samples { box, path }

fn area(points: [(Int, Int)]) -> F64 { SimplifiedPolygon { label: 0, outer: path(points) }.area() }

test "a simplified polygon's area only has to fit in an Int once it's added up and halved" {
  n = 1 << 32
  expect area([(0, 0), (n, 0), (n, n), (n - 1, n), (n - 1, 1), (0, 1)]) == 8_589_934_591.0
  expect area([(0, 0), (n / 2, 0), (n / 2, n / 2), (0, n / 2)]) == F64(1 << 62)
  expect area([(0, 0), (n, n - 1), (n + 1, n)]) == 0.5
}

test "a simplified polygon has the area of an ordinary one with the same points" (seed: u64) {
  var rng = random.new(seed)

  // These two boxes may each have nearly 2^127 cells, but one cancels the other as its hole.
  (left, top) = (-1 - any_size(edit rng, 63), -1 - any_size(edit rng, 62))
  (right, bottom) = (any_size(edit rng, 63), any_size(edit rng, 62))
  (frame, moved) = (box(left, top, right, bottom), box(left, top + 1, right, bottom + 1))

  // This one may have as many cells as an Int can count.
  bits = rng.below(64)
  patch = box(left, top, left + any_size(edit rng, bits), top + any_size(edit rng, 63 - bits))
  shapes: List<List<Contour>> = [[patch], [patch.reversed()], [frame, moved], [frame, moved, patch]]
  for contours in shapes {
    ordinary = Polygon { label: 0, outer: contours[0], holes: contours[1..] }
    holes = contours[1..].map(hole => copy hole[..])
    expect SimplifiedPolygon { label: 0, outer: contours[0], holes }.area() == F64(ordinary.area())
  }
}

test "slanted edges give the nearest float to the exact area" (seed: u64) {
  var rng = random.new(seed)
  contours = List.filled_by(1 + rng.below(3), _ => slanted(edit rng))
  var exact = twice_enclosed(contours[0])
  for hole in contours[1..] { exact = exact.sub(twice_enclosed(hole)) }

  polygon = SimplifiedPolygon { label: 0, outer: contours[0], holes: contours[1..] }
  expect polygon.area() * 2.0 == exact.to_float()
}

// Returns a number under 2^bits. Half of the time it's one of the largest.
fn any_size(edit rng: Rng, bits: Int) -> Int {
  number = if rng.below(2) == 0 {
    rng.below(Int.max_value())
  } else {
    Int.max_value() - rng.below(3)
  }

  number >> (63 - bits)
}

// A contour that may cross itself. It's sheared and moved far off, which leaves its area alone.
fn slanted(edit rng: Rng) -> List<Point> {
  bits = 1 + rng.below(30)
  shear = any_size(edit rng, rng.below(62 - bits))
  (left, top) = (-any_size(edit rng, rng.below(64)), any_size(edit rng, rng.below(63)))
  List.filled_by(rng.below(7), _ => {
    (x, y) = (rng.below(1 << bits), rng.below(1 << bits))
    Point { x: left + x + shear * y, y: top + x + shear * y + y }
  })
}

fn twice_enclosed(points: [Point]) -> Integer {
  var total = Integer.from_int(0)
  for at, from in points {
    to = points[(at + 1) % points.size]
    total = total.add(Integer.from_i128(i128(from.x) * to.y - i128(to.x) * from.y))
  }

  total.abs()
}
