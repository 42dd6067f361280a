test "an order takes its lower size but not its upper one, and misfits cost $2" {
  var account = Account.new(:gardener)
  expect account.buy([169, 170, 209, 210, 190]) == Receipt { sold: 3, pay: 8, bonus: 0 }
  expect account.shipped == 3
}

test "a load of misfits, or an empty one, earns nothing and costs nothing" {
  var account = Account.new(:gardener)
  expect account.buy([100, 250]) == Receipt { sold: 0, pay: 0, bonus: 0 }
  expect account.buy([]) == Receipt { sold: 0, pay: 0, bonus: 0 }
}

test "a filled order pays its bonus once, and then half price until the next is taken" {
  var account = Account.new(:gardener)
  expect account.buy([180; 22]) == Receipt { sold: 22, pay: 20 * 4 + 2 * 2, bonus: 60 }
  expect account.buy([180; 3]) == Receipt { sold: 3, pay: 6, bonus: 0 }
  expect account.orders_filled() == 1 and account.has_next_order()
  account.take_next_order()
  expect account.buy([175, 180, 180]) == Receipt { sold: 2, pay: 10, bonus: 0 }
}

test "rails can be set to every order's limits, and no two customers want the same size" {
  order = book(each(Customer.all), each(0..orders_each))
  expect order.low < order.high <= marble.smallest_lump
  expect order.low % 5 == 0 and order.high % 5 == 0
  for stage in 0..orders_each {
    expect book(:jeweler, stage).high <= 130 <= book(:toymaker, stage).low
    expect book(:toymaker, stage).high <= 170 <= book(:gardener, stage).low
  }
}
