test "grinding takes off what it's asked to, until the marble crumbles" {
  var stone = Marble.new(7, 100)
  expect stone.grind(40) and stone.width == 60 and stone.grinds == 1
  expect not stone.grind(1)
}

test millimeters {
  170 => "17"
  85  => "8.5"
  3   => "0.3"
}
