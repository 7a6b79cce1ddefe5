// A caller's bugs panic, rather than getting an answer that looks right.

import outlines { Grid, Polygon, SimplifiedPolygon, trace, trace_connecting_corners }
import sim
import tasks { StopReport }

import ./samples { path, picture }

fn expect_panic<R: Copy + Owned>(call: concurrent fn() -> R) {
  expect tasks.isolated(call) fails StopReport { reason: :panic, .. }
}

test "asking about a region that doesn't exist panics" {
  sim.allow_panics(6)
  traced = trace(picture("ab"))
  missing: Size = each(2, 1 << 50)
  expect_panic(() => traced.shared_length(0, missing))
  expect_panic(() => traced.shared_length(missing, 0))
  expect_panic(() => traced.children(missing))
  expect_panic(() => traced.polygon(missing))

  simplified = traced.simplify(1.0)
  expect_panic(() => simplified.children(missing))
  expect_panic(() => simplified.polygon(missing))
}

test "an area that doesn't fit in an Int panics" {
  sim.allow_panics(2)
  side = each(1 << 32, Int.max_value())
  square = Polygon { label: 0, outer: path([(0, 0), (side, 0), (side, side), (0, side)]) }
  expect_panic(() => square.area())
  expect_panic(() => SimplifiedPolygon { label: 0, outer: square.outer[..3] }.area())
}

// Shades that are one step apart count as equal, so `==` isn't transitive.
type Shade { level: Int }

Shade is Equal {
  fn equals(self, other: Shade) -> Bool { (@level - other.level).abs() <= 1 }
}

test "labels that drift apart across a region panic, rather than being painted back as one" {
  sim.allow_panics(2)
  (width, height) = each((3, 1), (1, 3))
  slope = Grid.new(width, height, [0, 1, 2].map(level => Shade { level }))
  expect_panic(() => trace(slope).regions.size)
  expect_panic(() => trace_connecting_corners(slope, shade => shade.level).regions.size)
}
