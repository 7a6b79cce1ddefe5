// A slow, plain version, written from the spec's words. It shares no code with the package.

import outlines { Point }

import ./samples { Sample }

pub data Model {
  width: Int,
  height: Int,
  cells: List<Point>,
  region_of: Map<Point, Int>,
  count: Int,
}

// Floods from each cell in reading order that no earlier flood has reached.
pub fn Model.new(sample: Sample) -> Model {
  (width, height) = (sample.grid.width, sample.grid.height)
  cells = List.filled_by(width * height, at => Point { x: at % width, y: at / width })
  var region_of = Map<Point, Int>(), count = 0
  for start in cells {
    if region_of.has(start) { continue }
    region_of[start] = count
    var waiting: List<Point> = [start]
    while waiting.pop() is some(cell) {
      for around in 0..9 {
        other = Point { x: cell.x + around % 3 - 1, y: cell.y + around / 3 - 1 }
        if connects(sample, cell, other) and not region_of.has(other) {
          region_of[other] = count
          waiting.push(other)
        }
      }
    }

    count += 1
  }

  Model { width, height, cells, region_of, count }
}

// Whether a cell connects directly to one of the eight around it.
fn connects(sample: Sample, cell: Point, other: Point) -> Bool {
  label = label_at(sample, cell.x, cell.y)
  if label_at(sample, other.x, other.y) != label { return false }
  if cell.x == other.x or cell.y == other.y { return true }

  ranks = sample.ranks else return false
  rival = label_at(sample, cell.x, other.y)
  rival != label_at(sample, other.x, cell.y) or ranks[label] > ranks[rival]
}

fn label_at(sample: Sample, x: Int, y: Int) -> Int {
  grid = sample.grid
  if 0 <= x < grid.width and 0 <= y < grid.height { grid.cells[y * grid.width + x] } else { -1 }
}

pub fn Model.region_at(self, x: Int, y: Int) -> Int? { try @region_of.get(Point { x, y }) }

pub fn Model.cells_of(self, region: Int) -> List<Point> {
  @cells.filter(cell => @region_of.get(cell) == region)
}
