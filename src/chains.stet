// Follows the cracks between regions, and splits them into chains at junctions.
//
// A crack is the side of a cell that has different regions on its two sides, or the outside of the
// grid on one. A junction is a point where three or four cracks meet.

import ./geometry { Heading, Point }
import ./grid { Grid }
import ./regions { RegionId, region_at }
import ./proofs/paths {
  Step, distance, is_junction, is_unslanted_moving_path, is_within, length_of, passes, step_toward,
}

// A position in the list of chains.
pub type ChainId = Size

// A stretch of border from one junction to the next, or a loop that has no junction.
pub data Chain {
  // Its two ends and each turn between them. The ends are the same point if it's a loop.
  points: List<Point>,
  length: Size,  // In cell sides.
  // The regions on each hand as you follow the points. The left one has the lower id, and is none
  // along the edge of the grid.
  left: RegionId?,
  right: RegionId,
}

// The cracks that leave one point and aren't in a chain yet, with a bit for each heading.
type Exits { bits: u8 }

// Marks a junction, which stays one after its cracks have been followed.
const junction_bit: u8 = 16

fn bit(heading: Heading) -> u8 { u8(1) << Int(heading) }

fn Exits.is_junction(self) -> Bool { @bits & junction_bit != 0 }

fn Exits.has(self, heading: Heading) -> Bool { @bits & bit(heading) != 0 }

fn Exits.remove(edit self, heading: Heading) {
  claim every other: Heading { @has(other) == (other != heading and (old self).has(other)) }
  claim @is_junction() == (old self).is_junction()

  @bits &= ~bit(heading)
}

fn Exits.first(self) -> Heading? {
  claim if result is some(heading) {
    @has(heading)
  } else {
    every heading: Heading { not @has(heading) }
  }

  for heading in Heading.all {
    if @has(heading) { return heading }
  }

  none
}

// The exits of every point in reading order. There's one more of them each way than of cells.
type Cracks { columns: Size, exits: List<Exits>, ids: ProofOnly<Grid<RegionId>> }

fn Cracks.new(ids: Grid<RegionId>) -> Cracks {
  claim result.ids == ids and result.is_sound()
  claim every step: Step { result.has(step) == step.is_crack(ids) }

  var exits = List<Exits>()
  columns = ids.width + 1
  for y in 0..ids.height + 1 {
    invariant exits.size == y * columns
    invariant every at, each in exits { are_exits_of(each, ids, at % columns, at / columns) }

    for x in 0..columns { exits.push(exits_at(ids, Point { x, y })) }
  }

  prove every x in 0..columns {
    every y in 0..ids.height + 1 { are_exits_of(exits[y * columns + x], ids, x, y) }
  }

  Cracks { columns, exits, ids: proof_only(ids) }
}

fn exits_at(ids: Grid<RegionId>, point: Point) -> Exits {
  claim are_exits_of(result, ids, point.x, point.y)

  var bits: u8 = 0, count = 0
  for heading in Heading.all {
    if region_at(ids, point.cell_on_left(heading)) != region_at(ids, point.cell_on_right(heading)) {
      bits |= bit(heading)
      count += 1
    }
  }

  Exits { bits: if count >= 3 { bits | junction_bit } else { bits } }
}

fn Cracks.at(self, point: Point) -> edit Exits { @exits[point.y * @columns + point.x] }

// Removes one end of a crack, and returns the exits that are left at that point.
fn Cracks.remove(edit self, point: Point, heading: Heading) -> Exits {
  spec removed = Step { x: point.x, y: point.y, heading }
  proved require @is_marked() and removed.is_crack(@ids)
  claim @ids == old @ids and @is_marked()
  claim every step: Step { @has(step) == (step != removed and (old self).has(step)) }
  claim result.is_junction() == is_junction(@ids, point.x, point.y)
  claim every other: Heading {
    result.has(other) == @has(Step { ..removed, heading: other })
  }

  edit exits = @at(point)
  exits.remove(heading)
  exits
}

// Removes the cracks from start to the next junction or back to start, and returns how many there
// were. It sets points to the chain's points.
fn Cracks.follow(edit self, start: Point, first: Heading, edit points: List<Point>) -> Size {
  spec opening = Step { x: start.x, y: start.y, heading: first }
  proved require @is_sound() and @has(opening)
  claim @ids == old @ids and @is_sound()
  claim is_border(points, @ids, opening.left(@ids), opening.right(@ids))
  claim result == length_of(points)
  claim every step: Step {
    passes(points, step) + passes(points, step.back()) + Int(@has(step))
      == Int((old self).has(step))
  }

  points.clear()
  points.push(start)
  var point = start, heading = first, length: Size = 0
  loop {
    spec next = Step { x: point.x, y: point.y, heading }
    spec corner = points[points.size - 1]

    invariant @ids == old @ids and @is_sound() and @has(next)
    invariant is_within(points, @ids.width, @ids.height)
    invariant points.size > 0
      and points[0] == start
      and (points.size == 1 or is_unslanted_moving_path(points))
    invariant corner == point
      or (corner.x == point.x or corner.y == point.y) and corner.heading_to(point) == heading
    invariant if points.size == 1 {
      heading == first
    } else {
      step_toward(start, points[1]) == opening
    }

    invariant next == opening and length == 0 or not is_junction(@ids, point.x, point.y)
    invariant length == length_of(points) + distance(corner, point)
    invariant next.left(@ids) == opening.left(@ids) and next.right(@ids) == opening.right(@ids)
    invariant every step: Step {
      passes(points, step)
          + Int(step.is_between(corner, point))
          + passes(points, step.back())
          + Int(step.back().is_between(corner, point))
          + Int(@has(step))
        == Int((old self).has(step))
    }

    invariant every step: Step {
      if passes(points, step) > 0 or step.is_between(corner, point) {
        step.left(@ids) == opening.left(@ids)
          and step.right(@ids) == opening.right(@ids)
          and (step == opening or not is_junction(@ids, step.x, step.y))
          and not is_junction(@ids, step.back().x, step.back().y)
      }
    }

    _ = @remove(point, heading)
    spec before = point
    point = point.step(heading)
    length += 1
    prove every step: Step {
      Int(step.is_between(corner, point))
        == Int(step.is_between(corner, before)) + Int(step == next)
    }

    exits = @remove(point, heading.reversed())
    prove @is_sound()
    if exits.is_junction() { break }
    onward = exits.first() else break
    if onward != heading { points.push(point) }
    heading = onward
  }

  points.push(point)
  length
}

// Returns chains that have every crack exactly once.
pub fn follow_cracks(ids: Grid<RegionId>) -> List<Chain> {
  claim are_borders_of(result, ids)

  var chains = List<Chain>()
  if ids.cells.is_empty() { return chains }

  var cracks = Cracks(ids), points = List<Point>()

  // Once every chain that has a junction is gone, the cracks that are left are loops.
  for pass, wants_junction in [true, false] {
    invariant cracks.is_rest_of(chains, ids) and cracks.is_cleared_up_to(pass, 0, 0)

    for y in 0..ids.height + 1 {
      invariant cracks.is_rest_of(chains, ids) and cracks.is_cleared_up_to(pass, 0, y)

      for x in 0..ids.width + 1 {
        invariant cracks.is_rest_of(chains, ids) and cracks.is_cleared_up_to(pass, x, y)

        start = Point { x, y }
        if cracks.at(start).is_junction() != wants_junction { continue }
        while cracks.at(start).first() is some(heading) {
          invariant cracks.is_rest_of(chains, ids) and cracks.is_cleared_up_to(pass, x, y)

          length = cracks.follow(start, heading, edit points)
          left = region_at(ids, start.cell_on_left(heading))
          right = region_at(ids, start.cell_on_right(heading))
          chains.push(oriented(points, length, left, right))
        }
      }
    }
  }

  chains
}

// Makes a chain, turning it round if that puts the outside or the lower id on its left.
fn oriented(points: [Point], length: Size, left: RegionId?, right: RegionId?) -> Chain {
  claim every ids: Grid<RegionId> {
    if is_border(points, ids, left else -1, right else -1)
        and length == length_of(points)
        and left != right {
      result.is_border_in(ids)
    }
  }

  claim every step: Step {
    result.takes(step) == passes(points, step) + passes(points, step.back())
  }

  prove every step: Step {
    passes(points.reversed(), step) == passes(points, step.back())
  } by {
    paths.passes_reversed(points, step)
  }

  proof paths.length_reversed(points)

  match (left, right) {
    (none, some(id)) => Chain { points: copy points, length, left, right: id }
    (some(low), some(id)) if low < id => Chain { points: copy points, length, left, right: id }
    (some(id), _) => Chain { points: points.reversed(), length, left: right, right: id }
    (none, none) => panic("a crack has a region on at least one side")
  }
}

// Each chain is a border, and each crack is in exactly one chain, once.
pub spec fn are_borders_of(chains: [Chain], ids: Grid<RegionId>) -> Bool {
  chains.size <= Size.max_items()
    and chains.all(chain => chain.is_border_in(ids))
    and every step: Step {
      chains.sum(chain => chain.takes(step)) == Int(step.is_crack(ids))
    }
}

// The number of times that the chain has this side of a cell, going either way.
internal spec fn Chain.takes(self, step: Step) -> Int {
  passes(@points, step) + passes(@points, step.back())
}

pub spec fn Chain.is_border_in(self, ids: Grid<RegionId>) -> Bool {
  (@left else -1) < @right
    and @length == length_of(@points)
    and is_border(@points, ids, @left else -1, @right)
}

// All along the path, these regions are on its two hands. It doesn't go through a junction.
pub spec fn is_border(path: [Point], ids: Grid<RegionId>, left: Int, right: Int) -> Bool {
  is_unslanted_moving_path(path) and is_within(path, ids.width, ids.height) and every step: Step {
    (last, back) = (path.size - 1, step.back())
    if passes(path, step) > 0 {
      step.left(ids) == left
        and step.right(ids) == right
        and (not is_junction(ids, step.x, step.y) or step == step_toward(path[0], path[1]))
        and (not is_junction(ids, back.x, back.y)
          or back == step_toward(path[last], path[last - 1]))
    }
  }
}

spec fn are_exits_of(exits: Exits, ids: Grid<RegionId>, x: Int, y: Int) -> Bool {
  exits.is_junction() == is_junction(ids, x, y)
    and every heading: Heading { exits.has(heading) == Step { x, y, heading }.is_crack(ids) }
}

spec fn Cracks.has(self, step: Step) -> Bool {
  at = step.y * @columns + step.x
  0 <= step.x < @columns
    and 0 <= step.y <= @ids.height
    and 0 <= at < @exits.size
    and @exits[at].has(step.heading)
}

// Each point has its exits, which say whether it's a junction.
spec fn Cracks.is_marked(self) -> Bool {
  @columns == @ids.width + 1
    and @exits.size == @columns * (@ids.height + 1)
    and every x in 0..@columns {
      every y in 0..@ids.height + 1 {
        @exits[y * @columns + x].is_junction() == is_junction(@ids, x, y)
      }
    }
}

// Each exit is a crack, and is an exit of the point at its other end too.
spec fn Cracks.is_sound(self) -> Bool {
  @is_marked() and every step: Step {
    if @has(step) { step.is_crack(@ids) and @has(step.back()) }
  }
}

// These are the cracks that the chains don't have yet.
spec fn Cracks.is_rest_of(self, chains: [Chain], ids: Grid<RegionId>) -> Bool {
  @ids == ids
    and @is_sound()
    and chains.all(chain => chain.is_border_in(ids))
    and every step: Step {
      chains.sum(chain => chain.takes(step)) + Int(@has(step)) == Int(step.is_crack(ids))
    }
}

// No exit is left at a point that has had its turn, which is in pass 0 for a junction.
spec fn Cracks.is_cleared_up_to(self, pass: Int, x: Int, y: Int) -> Bool {
  every step: Step {
    its_pass = Int(not is_junction(@ids, step.x, step.y))
    if @has(step) {
      its_pass > pass or its_pass == pass and (step.y > y or step.y == y and step.x >= x)
    }
  }
}
