// The yard's squares, each a metre across, and the ways to move between them. North is up: the
// house is at the top of the yard, and the street is at the bottom.

pub const columns = 24
pub const rows = 16

pub const house_rows = 2
pub const street_row = rows - 1

pub type Column = Int where 0 <= it < columns
pub type Row = Int where 0 <= it < rows
pub data Spot { x: Column, y: Row }

pub table Direction | dx: Int | dy: Int {
  north             | 0       | -1
  east              | 1       | 0
  south             | 0       | 1
  west              | -1      | 0
}

// A way to go, as seen by someone who faces some direction.
pub type Turn = left | ahead | right

pub table Direction.to_right(self) -> Direction {
  :north => :east
  :east  => :south
  :south => :west
  :west  => :north
}

pub fn Direction.opposite(self) -> Direction { @to_right().to_right() }

pub fn Direction.turned(self, turn: Turn) -> Direction {
  match turn {
    :left => @opposite().to_right()
    :ahead => self
    :right => @to_right()
  }
}

// Returns none if `other` is straight behind.
pub fn Direction.turn_to(self, other: Direction) -> Turn? {
  Turn.all.filter(turn => @turned(turn) == other).first()
}

// Returns the next square that way, or none at the edge of the yard.
pub fn Spot.step(self, direction: Direction) -> Spot? {
  claim if result is some(next) { @distance(next) == 1 }
  claim every next: Spot {
    (result == next) == (next.x == @x + direction.dx and next.y == @y + direction.dy)
  }

  Spot { x: try Column.of(@x + direction.dx), y: try Row.of(@y + direction.dy) }
}

// Returns the way to a neighbouring square, or none if it isn't a neighbour.
pub fn Spot.direction_to(self, other: Spot) -> Direction? {
  for direction in Direction.all {
    if @step(direction) == other { return direction }
  }

  none
}

// In metres, along the grid.
pub fn Spot.distance(self, other: Spot) -> Int { (@x - other.x).abs() + (@y - other.y).abs() }

pub fn Spot.is_lawn(self) -> Bool { house_rows <= @y < street_row }

pub fn all_spots() -> List<Spot> {
  List.filled_by(columns * rows, i => Spot { x: i % columns, y: i / columns })
}

test "left and right are as the traveller sees them" {
  expect Direction.north.turned(:left) == :west and Direction.north.turned(:right) == :east
  expect Direction.south.turned(:left) == :east and Direction.south.turned(:right) == :west
}

test "a step can be retraced" (spot: Spot, direction: Direction) {
  next = spot.step(direction) else return
  expect next.step(direction.opposite()) == spot and spot.direction_to(next) == direction
}

expect Spot { x: 0, y: 0 }.step(:north) is none
expect Spot { x: 0, y: 0 }.step(:south) == Spot { x: 0, y: 1 }

test "the lawn is all of the yard between the house and the street" {
  lawn = all_spots().filter(spot => spot.is_lawn())
  expect lawn.first() == Spot { x: 0, y: 2 } and lawn.last() == Spot { x: 23, y: 14 }
  expect lawn.size == 24 * 13
}
