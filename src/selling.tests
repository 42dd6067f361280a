import ./audit { audit_command }
import ./fixtures { run_for }
import ./starter

test "taking the next order first sells what was made for the last one" {
  var works = Works.new(starter.one_loop(), 1)
  expect not works.take_next_order(:gardener)
  run_for(edit works, 129s)
  cash = works.cash

  // Three fit the old order, at $2 each, and worn rails have let one misfit through.
  waiting = works.floor.tiles[grid.at(6, 2)].load.map(rider => Int(rider.marble.width))
  expect waiting == [210, 205, 205, 184] and works.take_next_order(:gardener)
  expect works.cash == cash + 3 * 2 - 2 and works.account(:gardener).shipped == 0
}

test "taking one customer's next order leaves the other customers' bins alone" {
  customer = each(Customer.all)
  width = Account.new(customer).order().low
  var floor = Floor.new()
  for owner in Customer.all { put(edit floor, Int(owner), :bin(owner), :east, width) }
  put(edit floor, 3, :belt, :east, width)
  var works = Works.new(floor, 1)
  _ = works.accounts[Int(customer)].buy([width; 20])

  expect works.take_next_order(customer)
  for spot in 0..4 {
    expect works.floor.tiles[spot].load.is_empty() == (spot == Int(customer))
  }

  expect works.floor.sold == 1 and works.floor.scrapped == 0
  expect works.cash == 150 + [2, 3, 4][Int(customer)]
}

// A customer's account, once this order and those before it are filled.
fn filled_account(customer: Customer, stage: orders.Stage) -> Account {
  var account = Account.new(customer)
  for _ in 0..=stage {
    if account.is_filled() { account.take_next_order() }
    _ = account.buy(List.filled(account.order().count, account.order().low))
  }

  account
}

test "taking the garden shop's fourth order pays for each of its bins under the third" {
  var floor = Floor.new()
  fill(edit floor, 0, :bin(:gardener), :east, [180, 190, 200], :south)
  fill(edit floor, 1, :bin(:gardener), :east, [195], :south)
  var works = Works.new(floor, 1)
  works.accounts[0] = filled_account(:gardener, 2)

  expect works.take_next_order(:gardener)
  expect works.cash == 150 + 6 and works.floor.sold == 2 and works.floor.scrapped == 2
  account = works.account(:gardener)
  expect account.stage == 3 and account.shipped == 0 and account.order().count == 50
}

test "every next order pays what that customer's bins were worth, whatever they hold" (seed: u32) {
  set_time_limit(120s)
  var rng = random.new(seed)
  for customer in Customer.all {
    for stage in 0..orders.orders_each {
      account = filled_account(customer, stage)
      order = account.order()
      var floor = Floor.new()
      for spot in 0..grid.columns {
        widths =
          List.filled_by(rng.below(13), _ => Width(rng.between(order.low - 5, order.high + 5)))
        fill(edit floor, spot, :bin(Customer.all[rng.below(3)]), :east, widths, :south)
      }

      var works = Works.new(floor, 1)
      works.accounts[Int(customer)] = account
      before = copy works
      expect works.take_next_order(customer) == (stage < 3)
      audit_command(before, works, :next_order(customer), 0)
    }
  }
}

test "the game is won by the twelfth order, and not before" {
  var works = Works.new(Floor.new(), 1)
  for customer in Customer.all {
    for stage in 0..4 {
      if stage > 0 { expect works.take_next_order(customer) }
      order = works.account(customer).order()
      _ = works.accounts[Int(customer)].buy(List.filled(order.count - 1, order.low))
      expect not works.is_won() and not works.take_next_order(customer)
      _ = works.accounts[Int(customer)].buy([order.low])
    }

    expect not works.take_next_order(customer)
  }

  expect works.is_won()
}
