// The small works that a new game begins with.
import ./floor { Floor }
import ./grid { Direction }
import ./piece { Piece }
import ./rail { Rail }

// One drum, and a loop that brings back whatever is too large for the garden shop.
pub fn one_loop() -> Floor {
  var floor = Floor.new()
  lay(edit floor, 0, 1, :east, [:hopper(25), :belt, :belt, :drum(:coarse), :belt])
  lay(edit floor, 5, 1, :east, [:rail(Rail { gap: 170 }), :rail(Rail { gap: 210 }), :belt])
  lay(edit floor, 8, 1, :north, [:belt])
  lay(edit floor, 8, 0, :west, [Piece.belt; 6])
  lay(edit floor, 2, 0, :south, [:belt])
  lay(edit floor, 5, 2, :east, [:junk_chute, :bin(:gardener)])
  floor
}

// Places pieces in a line, each facing the next.
pub fn lay(edit floor: Floor, column: Int, row: Int, facing: Direction, pieces: [Piece]) {
  for step, next in pieces {
    floor.place(grid.at(column + step * facing.across, row + step * facing.down), next, facing)
  }
}
