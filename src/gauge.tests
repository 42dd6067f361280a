test "a gauge knows a marble that comes back, and forgets it after a minute" {
  var gauge = Gauge.new()
  gauge.note(Marble.new(1, 250), :passed, 10)
  gauge.note(Marble.new(2, 250), :passed, 20)
  gauge.note(Marble.new(1, 220), :passed, 30)
  gauge.note_pay(9, 10)
  gauge.forget_old(309)
  expect gauge.count(:passed) == 2 and gauge.count(:again) == 1 and gauge.income() == 9
  gauge.forget_old(310)
  expect gauge.count(:passed) == 1 and gauge.income() == 0
}

test "a gauge keeps no record of the marbles that have left the floor" {
  var gauge = Gauge.new()
  for number in 0..3 { gauge.note(Marble.new(number, 250), :passed, 10) }
  gauge.forget_gone(Set.of([Size(1)]))
  expect gauge.visitors == [1]
}
