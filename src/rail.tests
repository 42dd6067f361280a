test "a marble as wide as the gap rolls on" {
  section = Rail { gap: 170 }
  expect section.drops(169) and not section.drops(170)
}

test "wear opens the gap and slows the rail, up to a limit" {
  var section = Rail { gap: 170 }
  for _ in 0..29 { section = section.worn_by(1) }
  expect section.opening() == 170 and section.mending_cost() == 0
  section = section.worn_by(1)
  expect section.drops(170) and not section.drops(171) and section.mending_cost() == 1
  for _ in 0..1000 { section = section.worn_by(1) }
  expect section.opening() == 185 and section.drag() == 3 and section.mending_cost() == 8
}
