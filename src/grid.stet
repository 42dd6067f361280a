// The squares of the factory floor, and the ways between them.

pub const columns = 14
pub const rows = 7
pub const spots = columns * rows

// A square, counted along each row from the top left.
pub type Spot = Int where 0 <= it < spots

pub table Direction | across: Int | down: Int {
  north             | 0           | -1
  east              | 1           | 0
  south             | 0           | 1
  west              | -1          | 0
}

pub table Direction.right(self) -> Direction {
  :north => :east
  :east  => :south
  :south => :west
  :west  => :north
}

claim every way: Direction {
  way.right().across == -way.down and way.right().down == way.across
}

claim every way: Direction {
  way.left().across == way.down and way.left().down == -way.across
}

claim every way: Direction {
  way.opposite().across == -way.across and way.opposite().down == -way.down
}

pub fn Direction.opposite(self) -> Direction { @right().right() }
pub fn Direction.left(self) -> Direction { @opposite().right() }

pub fn at(column: Int, row: Int) -> Spot {
  require 0 <= column < columns and 0 <= row < rows

  row * columns + column
}

pub fn column_of(spot: Spot) -> Int { spot % columns }
pub fn row_of(spot: Spot) -> Int { spot / columns }

// Returns the next square in that direction, or none at a wall.
pub fn beside(spot: Spot, direction: Direction) -> Spot? {
  claim (result is not none)
    == (0 <= column_of(spot) + direction.across < columns
      and 0 <= row_of(spot) + direction.down < rows)
  claim if result is some(next) {
    column_of(next) == column_of(spot) + direction.across
      and row_of(next) == row_of(spot) + direction.down
  }

  column = column_of(spot) + direction.across
  row = row_of(spot) + direction.down
  if 0 <= column < columns and 0 <= row < rows { at(column, row) } else { none }
}

pub fn neighbors(spot: Spot) -> List<Spot> { Direction.all.filter_map(side => beside(spot, side)) }
