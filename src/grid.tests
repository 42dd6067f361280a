test "a step leads to the next square, and never through a wall" {
  expect beside(at(3, 2), :south) == at(3, 3) and beside(at(3, 2), :west) == at(2, 2)
  expect beside(at(0, 2), :west) is none and beside(at(13, 2), :east) is none
  expect beside(at(5, 0), :north) is none and beside(at(5, 6), :south) is none
}

test "facing east, south is on the right" {
  expect Direction.east.right() == :south and Direction.east.left() == :north
}
