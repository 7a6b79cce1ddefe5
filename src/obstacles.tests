import random

import ./geometry { twice_area }

const points: List<Point> = List.filled_by(20, at => Point { x: at % 5, y: at / 5 })

fn is_in(point: Point, corners: [Point; 3]) -> Bool {
  [a, b, c] = corners
  sides = [twice_area(a, b, point), twice_area(b, c, point), twice_area(c, a, point)]
  (sides.all(side => side >= 0) or sides.all(side => side <= 0))
    and corners.any(corner => (corner.x, corner.y) <= (point.x, point.y))
    and corners.any(corner => (corner.x, corner.y) >= (point.x, point.y))
}

fn obstacles_at(places: [Point], width: Size) -> Obstacles {
  var set = PointSet(width)
  for point in places { set.add(point) }
  Obstacles(set)
}

test "a point is found exactly if it's in the triangle and isn't a corner, even in a flat one" {
  point = points[each(0..20)]
  for number in 0..20 * 20 * 20 {
    corners = [points[number % 20], points[number / 20 % 20], points[number / 400]]
    var set = obstacles_at(corners[..] + [point], 4)
    is_wanted = is_in(point, corners) and not corners.has(point)
    expect set.find_in(Triangle { corners }) == if is_wanted { some(point) } else { none }
  }
}

test "a point that's removed isn't found" {
  corners = [Point { x: 0, y: 0 }, Point { x: 200, y: 0 }, Point { x: 200, y: 9 }]
  point = Point { x: 150, y: 3 }
  var set = obstacles_at([point], 200)
  expect set.find_in(Triangle { corners }) == point
  set.remove(point)
  expect set.find_in(Triangle { corners }) is none
}

test "a tall triangle that moves bit by bit finds the first point in it each time" (seed: u64) {
  var rng = random.new(seed)
  (width, height) = (4 + rng.below(100), 5 * short_rows)
  var corners = [Point { x: 0, y: 0 }; 3]
  for edit corner in corners {
    corner = Point { x: rng.below(width + 1), y: rng.below(height) }
  }

  var remaining = List
    .filled_by([5, 40, 300][rng.below(3)], _ => {
      Point { x: rng.below(width + 1), y: rng.below(height) }
    })
    .sorted_by(point => (point.y, point.x))
  var set = obstacles_at(remaining, width)

  for _ in 0..300 {
    found = set.find_in(Triangle { corners })
    expect found == remaining.first_where(point => is_in(point, corners) and not corners.has(point))
    if found is some(obstacle) {
      set.remove(obstacle)
      remaining.retain(point => point != obstacle)
    } else {
      edit corner = corners[rng.below(3)]
      corner.x = (corner.x + rng.below(3) - 1).clamp(0, width)
      corner.y = (corner.y + rng.below(21) - 10).clamp(0, height)
    }
  }
}
