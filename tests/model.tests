// A slow, plain version, written from the spec's words. It shares no code with the package.

import outlines { Point }

import ./samples { Sample }

pub data Model {
  width: Int,
  height: Int,
  cells: List<Point>,
  region_of: Map<Point, Int>,
  count: Int,
}

// Floods from each cell in reading order that no earlier flood has reached.
pub fn Model.new(sample: Sample) -> Model {
  (width, height) = (sample.grid.width, sample.grid.height)
  cells = List.filled_by(width * height, at => Point { x: at % width, y: at / width })
  var region_of = Map<Point, Int>(), count = 0
  for start in cells {
    if region_of.has(start) { continue }
    region_of[start] = count
    var waiting: List<Point> = [start]
    while waiting.pop() is some(cell) {
      for around in 0..9 {
        other = Point { x: cell.x + around % 3 - 1, y: cell.y + around / 3 - 1 }
        if connects(sample, cell, other) and not region_of.has(other) {
          region_of[other] = count
          waiting.push(other)
        }
      }
    }

    count += 1
  }

  Model { width, height, cells, region_of, count }
}

// Whether a cell connects directly to one of the eight around it.
fn connects(sample: Sample, cell: Point, other: Point) -> Bool {
  label = label_at(sample, cell.x, cell.y)
  if label_at(sample, other.x, other.y) != label { return false }
  if cell.x == other.x or cell.y == other.y { return true }

  ranks = sample.ranks else return false
  rival = label_at(sample, cell.x, other.y)
  rival != label_at(sample, other.x, cell.y) or ranks[label] > ranks[rival]
}

fn label_at(sample: Sample, x: Int, y: Int) -> Int {
  grid = sample.grid
  if 0 <= x < grid.width and 0 <= y < grid.height { grid.cells[y * grid.width + x] } else { -1 }
}

pub fn Model.region_at(self, x: Int, y: Int) -> Int? { try @region_of.get(Point { x, y }) }

pub fn Model.cells_of(self, region: Int) -> List<Point> {
  @cells.filter(cell => @region_of.get(cell) == region)
}

// One side of a cell, as a step from one of its corners to the next.
pub data Crack { from: Point, to: Point }

pub fn Crack.reversed(self) -> Crack { Crack { from: @to, to: @from } }

// Splits a path of horizontal and vertical lines into single steps.
pub fn steps(path: [Point]) -> List<Crack> {
  var cracks = List<Crack>()
  for at in 1..path.size {
    var from = path[at - 1]
    end = path[at]
    expect (from.x == end.x) != (from.y == end.y)
    while from != end {
      to = Point { x: from.x + (end.x - from.x).sign(), y: from.y + (end.y - from.y).sign() }
      cracks.push(Crack { from, to })
      from = to
    }
  }

  cracks
}

// Goes clockwise round each cell. For each side that faces another region or the outside, it gives
// the cell's region and then the other one.
pub fn Model.cracks(self) -> Map<Crack, (Int, Int?)> {
  var cracks = Map<Crack, (Int, Int?)>()
  for cell, region in @region_of {
    corners = [(0, 0), (1, 0), (1, 1), (0, 1), (0, 0)].map(((dx, dy)) => {
      Point { x: cell.x + dx, y: cell.y + dy }
    })

    for side, (dx, dy) in [(0, -1), (1, 0), (0, 1), (-1, 0)] {
      other = @region_at(cell.x + dx, cell.y + dy)
      if other != region {
        cracks[Crack { from: corners[side], to: corners[side + 1] }] = (region, other)
      }
    }
  }

  cracks
}

// The points where more than two cracks meet.
pub fn Model.junctions(self) -> Set<Point> {
  var ends = Map<Point, Set<Point>>(), junctions = Set<Point>()
  for crack, _ in @cracks() {
    ends.get_or_insert(crack.from, Set()).add(crack.to)
    ends.get_or_insert(crack.to, Set()).add(crack.from)
  }

  for point, others in ends {
    if others.size > 2 { junctions.add(point) }
  }

  junctions
}

// For each region, the one that cuts it off from the outside and that cuts off the fewest others.
pub fn Model.parents(self) -> List<Int?> {
  borders = Set.of(@cracks().values())
  inside = List.filled_by(@count, wall => cut_off_by(wall, borders, @count))
  regions = List.filled_by(@count, region => region)
  regions.map(region => {
    walls = regions.filter(wall => inside[wall].has(region))
    try walls.min_by(wall => inside[wall].size)
  })
}

// The regions that you can't reach from the outside, going from neighbor to neighbor, unless you
// pass through the wall.
fn cut_off_by(wall: Int, borders: Set<(Int, Int?)>, count: Int) -> Set<Int> {
  var unreached = Set.of(List.filled_by(count, region => region))
  _ = unreached.swap_remove(wall)
  loop {
    before = unreached.size
    for (region, from) in borders {
      is_open = if from is some(other) { other != wall and not unreached.has(other) } else { true }
      if is_open { _ = unreached.swap_remove(region) }
    }

    if unreached.size == before { return unreached }
  }
}
