// Follows the cracks between regions, and splits them into chains at junctions.
//
// A crack is the side of a cell that has different regions on its two sides, or the outside of the
// grid on one. A junction is a point where three or four cracks meet.

import ./geometry { Heading, Point }
import ./grid { Grid }
import ./regions { RegionId, region_at }

// A position in the list of chains.
pub type ChainId = Size

// A stretch of border from one junction to the next, or a loop that has no junction.
pub data Chain {
  // Its two ends and each turn between them. The ends are the same point if it's a loop.
  points: List<Point>,
  length: Size,  // In cell sides.
  // The regions on each hand as you follow the points. The left one has the lower id, and is none
  // along the edge of the grid.
  left: RegionId?,
  right: RegionId,
}

// The cracks that leave one point and aren't in a chain yet, with a bit for each heading.
type Exits { bits: u8 }

// Marks a junction, which stays one after its cracks have been followed.
const junction_bit: u8 = 16

fn bit(heading: Heading) -> u8 { u8(1) << Int(heading) }

fn Exits.is_junction(self) -> Bool { @bits & junction_bit != 0 }

fn Exits.remove(edit self, heading: Heading) { @bits &= ~bit(heading) }

fn Exits.first(self) -> Heading? {
  for heading in Heading.all {
    if @bits & bit(heading) != 0 { return heading }
  }

  none
}

// The exits of every point in reading order. There's one more of them each way than of cells.
type Cracks { columns: Size, exits: List<Exits> }

fn Cracks.new(ids: Grid<RegionId>) -> Cracks {
  var exits = List<Exits>()
  for y in 0..=ids.height {
    for x in 0..=ids.width { exits.push(exits_at(ids, Point { x, y })) }
  }

  Cracks { columns: ids.width + 1, exits }
}

fn exits_at(ids: Grid<RegionId>, point: Point) -> Exits {
  var bits: u8 = 0, count = 0
  for heading in Heading.all {
    if region_at(ids, point.cell_on_left(heading)) != region_at(ids, point.cell_on_right(heading)) {
      bits |= bit(heading)
      count += 1
    }
  }

  Exits { bits: if count >= 3 { bits | junction_bit } else { bits } }
}

fn Cracks.at(self, point: Point) -> edit Exits { @exits[point.y * @columns + point.x] }

// Removes the cracks from start to the next junction or back to start, and returns how many there
// were. It sets points to the chain's points.
fn Cracks.follow(edit self, start: Point, first: Heading, edit points: List<Point>) -> Size {
  points.clear()
  points.push(start)
  var point = start, heading = first, length: Size = 0
  loop {
    @at(point).remove(heading)
    point = point.step(heading)
    length += 1

    edit exits = @at(point)
    exits.remove(heading.reversed())
    if exits.is_junction() { break }
    onward = exits.first() else break
    if onward != heading { points.push(point) }
    heading = onward
  }

  points.push(point)
  length
}

// Returns chains that have every crack exactly once.
pub fn follow_cracks(ids: Grid<RegionId>) -> List<Chain> {
  var chains = List<Chain>()
  if ids.cells.is_empty() { return chains }

  var cracks = Cracks(ids), points = List<Point>()

  // Once every chain that has a junction is gone, the cracks that are left are loops.
  for wants_junction in [true, false] {
    for y in 0..=ids.height {
      for x in 0..=ids.width {
        start = Point { x, y }
        if cracks.at(start).is_junction() != wants_junction { continue }
        while cracks.at(start).first() is some(heading) {
          length = cracks.follow(start, heading, edit points)
          left = region_at(ids, start.cell_on_left(heading))
          right = region_at(ids, start.cell_on_right(heading))
          chains.push(oriented(points, length, left, right))
        }
      }
    }
  }

  chains
}

// Makes a chain, turning it round if that puts the outside or the lower id on its left.
fn oriented(points: [Point], length: Size, left: RegionId?, right: RegionId?) -> Chain {
  match (left, right) {
    (none, some(id)) => Chain { points: copy points, length, left, right: id }
    (some(low), some(id)) if low < id => Chain { points: copy points, length, left, right: id }
    (some(id), _) => Chain { points: points.reversed(), length, left: right, right: id }
    (none, none) => panic("a crack has a region on at least one side")
  }
}
