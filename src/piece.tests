test "rails send a small marble to the side that they drop to, and a large one straight on" {
  section = Piece.rail(Rail { gap: 170, drops_to: :left })
  expect section.exit(:east, 169) == :north and section.exit(:east, 170) == :east
}

test "nothing enters by a way out, or enters a hopper" {
  section = Piece.rail(Rail { gap: 170 })
  expect Direction.all.filter(side => section.has_entrance(:east, side)) == [:north, :west]
  expect Direction.all.count(side => Piece.belt.has_entrance(:east, side)) == 3
  expect Direction.all.all(side => Piece.junk_chute.has_entrance(:east, side))
  expect not Direction.all.any(side => Piece.hopper(10).has_entrance(:east, side))
}

test "a marble only leaves by an exit" (piece: Piece, facing: Direction, width: Width) {
  if piece.exit(facing, width) is some(side) { expect piece.has_exit(facing, side) }
}
