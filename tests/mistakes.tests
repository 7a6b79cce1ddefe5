// A caller's bugs panic, rather than getting an answer that looks right.

import outlines { Polygon, trace }
import sim
import tasks { StopReport }

import ./samples { path, picture }

fn expect_panic<R: Copy + Owned>(call: concurrent fn() -> R) {
  expect tasks.isolated(call) fails StopReport { reason: :panic, .. }
}

test "asking about a region that doesn't exist panics" {
  sim.allow_panics(4)
  traced = trace(picture("ab"))
  missing: Size = each(2, 1 << 50)
  expect_panic(() => traced.shared_length(0, missing))
  expect_panic(() => traced.shared_length(missing, 0))
  expect_panic(() => traced.children(missing))
  expect_panic(() => traced.polygon(missing))
}

test "an area that doesn't fit in an Int panics" {
  sim.allow_panics(1)
  side = each(1 << 32, Int.max_value())
  square = Polygon { label: 0, outer: path([(0, 0), (side, 0), (side, side), (0, side)]) }
  expect_panic(() => square.area())
}
