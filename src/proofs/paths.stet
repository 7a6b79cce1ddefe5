// The words that claims use for paths along the lines between cells. None of this is built.

import ../geometry { Heading, Point }
import ../grid { Grid }

// A move along one side of a cell, from the point (x, y).
pub spec data Step { x: Int, y: Int, heading: Heading }

// The same side of a cell, going the other way.
pub spec fn Step.back(self) -> Step {
  match @heading {
    :east => Step { x: @x + 1, y: @y, heading: :west }
    :south => Step { x: @x, y: @y + 1, heading: :north }
    :west => Step { x: @x - 1, y: @y, heading: :east }
    :north => Step { x: @x, y: @y - 1, heading: :south }
  }
}

// The region of the cell in column x of row y, or -1 if that's outside the grid.
pub spec fn id_at(ids: Grid<Size>, x: Int, y: Int) -> Int {
  opaque

  claim result >= -1 and (result >= 0) == (0 <= x < ids.width and 0 <= y < ids.height)

  if 0 <= x < ids.width and 0 <= y < ids.height { ids.cells[y * ids.width + x] } else { -1 }
}

pub spec fn Step.right(self, ids: Grid<Size>) -> Int {
  match @heading {
    :east => id_at(ids, @x, @y)
    :south => id_at(ids, @x - 1, @y)
    :west => id_at(ids, @x - 1, @y - 1)
    :north => id_at(ids, @x, @y - 1)
  }
}

pub spec fn Step.left(self, ids: Grid<Size>) -> Int {
  match @heading {
    :east => id_at(ids, @x, @y - 1)
    :south => id_at(ids, @x, @y)
    :west => id_at(ids, @x - 1, @y)
    :north => id_at(ids, @x - 1, @y - 1)
  }
}

pub spec fn Step.is_crack(self, ids: Grid<Size>) -> Bool { @left(ids) != @right(ids) }

// Three or four cracks meet at this point.
pub spec fn is_junction(ids: Grid<Size>, x: Int, y: Int) -> Bool {
  (a, b) = (id_at(ids, x - 1, y - 1), id_at(ids, x, y - 1))
  (c, d) = (id_at(ids, x - 1, y), id_at(ids, x, y))
  Int(a != b) + Int(b != d) + Int(d != c) + Int(c != a) >= 3
}

// The step is part of the straight line from one point to another.
pub spec fn Step.is_between(self, from: Point, to: Point) -> Bool {
  match @heading {
    :east => from.y == @y == to.y and from.x <= @x < to.x
    :south => from.x == @x == to.x and from.y <= @y < to.y
    :west => from.y == @y == to.y and from.x >= @x > to.x
    :north => from.x == @x == to.x and from.y >= @y > to.y
  }
}

// The first step from one point toward another that's in the same row or column.
pub spec fn step_toward(from: Point, to: Point) -> Step {
  Step { x: from.x, y: from.y, heading: from.heading_to(to) }
}

// The number of times that a path takes a step.
pub spec fn passes(path: [Point], step: Step) -> Int {
  claim result >= 0

  if path.size < 2 { return 0 }
  last = path.size - 1
  passes(path[..last], step) + Int(step.is_between(path[last - 1], path[last]))
}

// A path's length in cell sides.
pub spec fn length_of(path: [Point]) -> Int {
  if path.size < 2 { return 0 }
  last = path.size - 1
  length_of(path[..last]) + distance(path[last - 1], path[last])
}

pub spec fn distance(from: Point, to: Point) -> Int {
  (to.x - from.x).abs() + (to.y - from.y).abs()
}

// No line from one point to the next slants. A line may have no length, and there may be none.
pub spec fn is_unslanted_path(path: [Point]) -> Bool {
  every at in 1..path.size { path[at - 1].x == path[at].x or path[at - 1].y == path[at].y }
}

// The same, but there's at least one line, and each moves to a different point.
pub spec fn is_unslanted_moving_path(path: [Point]) -> Bool {
  path.size >= 2 and every at in 1..path.size {
    (path[at - 1].x == path[at].x) != (path[at - 1].y == path[at].y)
  }
}

pub spec fn is_within(path: [Point], width: Int, height: Int) -> Bool {
  path.all(point => 0 <= point.x <= width and 0 <= point.y <= height)
}

pub proof fn passes_its_lines(path: [Point], at: Int, step: Step) {
  require 0 < at < path.size, step.is_between(path[at - 1], path[at])
  claim passes(path, step) > 0

  if at < path.size - 1 { passes_its_lines(path[..path.size - 1], at, step) }
}

proof fn passes_joined(a: [Point], b: [Point], step: Step) {
  require a.size > 0, b.size > 0
  claim passes(a + b, step)
    == passes(a, step) + Int(step.is_between(a[a.size - 1], b[0])) + passes(b, step)
}

pub proof fn passes_extended(a: [Point], b: [Point], step: Step) {
  require b.size > 0
  claim passes(a + b, step) == passes(a + [b[0]], step) + passes(b, step)
}

pub proof fn passes_reversed(path: [Point], step: Step) {
  claim passes(path.reversed(), step) == passes(path, step.back())

  if path.size >= 2 {
    last = path.size - 1
    passes_reversed(path[..last], step)
    passes_joined([path[last]], path[..last].reversed(), step)
  }
}

proof fn length_joined(a: [Point], b: [Point]) {
  require a.size > 0, b.size > 0
  claim length_of(a + b) == length_of(a) + distance(a[a.size - 1], b[0]) + length_of(b)
}

pub proof fn length_reversed(path: [Point]) {
  claim length_of(path.reversed()) == length_of(path)

  if path.size >= 2 {
    last = path.size - 1
    length_reversed(path[..last])
    length_joined([path[last]], path[..last].reversed())
  }
}
