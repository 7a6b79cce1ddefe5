// Points and shapes on the lines between a grid's cells.

// The top left corner of the cell in column x of row y. x grows to the right, and y downward.
pub data Point { x: Int, y: Int }

// A way to go along the lines between cells, in clockwise order.
internal table Heading | dx: Int | dy: Int {
  east                 | 1       | 0
  south                | 0       | 1
  west                 | -1      | 0
  north                | 0       | -1
}

internal table Heading.reversed(self) -> Heading {
  :east  => :west
  :south => :north
  :west  => :east
  :north => :south
}

internal table Heading.turned_left(self) -> Heading {
  :east  => :north
  :south => :east
  :west  => :south
  :north => :west
}

internal fn Heading.turned_right(self) -> Heading { @turned_left().reversed() }

// Returns the way to another point that's in the same row or column.
internal fn Point.heading_to(self, other: Point) -> Heading {
  if other.x > @x { return :east }
  if other.x < @x { return :west }
  if other.y > @y { :south } else { :north }
}

internal fn Point.step(self, heading: Heading) -> Point {
  Point { x: @x + heading.dx, y: @y + heading.dy }
}

// Returns the cell that's on your right as you take one step from this point.
internal fn Point.cell_on_right(self, heading: Heading) -> Point {
  match heading {
    :east => self
    :south => Point { x: @x - 1, y: @y }
    :west => Point { x: @x - 1, y: @y - 1 }
    :north => Point { x: @x, y: @y - 1 }
  }
}

internal fn Point.cell_on_left(self, heading: Heading) -> Point {
  @cell_on_right(heading.turned_left())
}

// Returns twice the area of a triangle. It's positive if a, b and c run clockwise.
pub fn twice_area(a: Point, b: Point, c: Point) -> Int {
  (b.x - a.x) * (c.y - a.y) - (b.y - a.y) * (c.x - a.x)
}
