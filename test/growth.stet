// Checks that the time for a repeating pattern grows in step with its length. It compares one long
// strip with many short ones, so it doesn't depend on the speed of the machine.

import outlines { Point }
import random { Rng }

import ../src/lines { Line }
import ../src/obstacles { Obstacles }
import ../src/point_sets { PointSet }
import ../src/tolerances { Tolerance }
import ./support/patterns { byte_grid, ragged, tiled }
import ./support/tracing

const few_repeats = 64
const many_repeats = 2048

// How many times as long a repeat may take in the long strip. Quadratic time would make it 32.
const allowed_ratio = 6

fn main() -> u8 {
  var rng = random.new(1), failures = 0
  for _ in 0..40 {
    path = RepeatingPath.drawn(edit rng)
    failures += Int(not is_in_step("{path}", repeats => path.time(repeats)))
  }

  for _ in 0..100 {
    strip = Strip.drawn(edit rng)
    failures += Int(not is_in_step("{strip}", repeats => strip.time(repeats)))
  }

  u8(failures > 0)
}

// A busy machine can spoil one measurement, so it has three tries.
fn is_in_step<E>(name: Str, time: fn(Size) -> Duration fails E) -> Bool fails E {
  for _ in 0..3 {
    var short = 0s
    for _ in 0..many_repeats / few_repeats { short += time(few_repeats) }
    if time(many_repeats) <= short * allowed_ratio { return true }
  }

  Console.print("the time isn't in step with the length for {name}")
  false
}

// Few tiles happen to make an edge grow a point at a time, and nobody can tell which. So this does
// it on purpose, with any repeating path, which runs any way between two copies of itself.
data RepeatingPath { period: Point, wobbles: List<Point>, growth: Growth }

type Growth = forward | backward | both_ways

fn RepeatingPath.drawn(edit rng: Rng) -> RepeatingPath {
  (x, y) = [(1, 0), (3, 0), (0, 1), (0, 3), (1, 1), (-2, 2), (3, 1), (-1, 3), (2, 3)][rng.below(9)]
  wobbles = List.filled_by(1 + rng.below(4), _ => Point { x: rng.below(3), y: rng.below(3) })
  RepeatingPath { period: Point { x, y }, wobbles, growth: Growth.all[rng.below(3)] }
}

// The copies are in lanes -1 and 1, which are just too far off to be in the path's way.
fn RepeatingPath.points(self, repeats: Size, lane: Int) -> List<Point> {
  left = 10 + max(-@period.x, 0) * repeats + 3 * lane * @period.y
  top = 10 - 3 * lane * @period.x
  List.filled_by(repeats * @wobbles.size, at => {
    (repeat, wobble) = (at / @wobbles.size, @wobbles[at % @wobbles.size])
    Point { x: left + repeat * @period.x + wobble.x, y: top + repeat * @period.y + wobble.y }
  })
}

fn RepeatingPath.time(self, repeats: Size) -> Duration {
  var copies = PointSet(@period.x.abs() * repeats + 30)
  for point in @points(repeats, -1) + @points(repeats, 1) { copies.add(point) }
  var obstacles = Obstacles(copies)

  points = @points(repeats, 0)
  tolerance = Tolerance(5.0)
  var line = Line(points, tolerance)
  start = match @growth {
    :forward => 0
    :backward => points.size
    :both_ways => points.size / 2
  }

  order = List.filled_by(points.size - 2, at => at + 1).sorted_by(at => (at - start).abs())
  started = Clock.monotonic()
  for at in order {
    if not line.can_spare(at) { panic("a point is too far from its edge") }
    if obstacles.find_in(line.triangle_at(at)) is not none { panic("a copy is in the way") }
    line.drop(at)
  }

  Clock.monotonic() - started
}

// A row of tiles, which is traced and simplified as a user would do it.
data Strip {
  tile: List<Text>,
  is_mirrored: Bool,
  is_upright: Bool,
  connects_corners: Bool,
  tolerances: List<F64>,
}

// Half of the tiles are noise. The others are known to grow an edge, but have a few cells changed.
fn Strip.drawn(edit rng: Rng) -> Strip {
  percent = [3, 100][rng.below(2)]
  tile = ragged[..5].map(row => {
    row.char_list()
      .map(cell => if rng.below(100) < percent { "{rng.below(2)}" } else { "{cell}" })
      .join("")
  })

  Strip {
    tile,
    is_mirrored: rng.below(2) == 0,
    is_upright: rng.below(2) == 0,
    connects_corners: rng.below(2) == 0,
    tolerances: List.filled_by(2, _ => [1.0, 2.5, 3.0, 4.0, 8.5, 100.0, 1e9][rng.below(7)]),
  }
}

fn Strip.time(self, repeats: Size) -> Duration {
  length = repeats * @tile[0].size
  grid = if @is_upright {
    byte_grid(@tile.size, length, (x, y) => @label(y, x, length))
  } else {
    byte_grid(length, @tile.size, (x, y) => @label(x, y, length))
  }

  traced = tracing.trace(grid, @connects_corners)
  started = Clock.monotonic()
  simplified = traced.simplify_by_label(label => @tolerances[label])
  if simplified.chains.size != traced.chains.size { panic("a chain is lost") }
  Clock.monotonic() - started
}

fn Strip.label(self, along: Int, across: Int, length: Size) -> Int {
  tiled(@tile, if @is_mirrored { length - 1 - along } else { along }, across)
}
