// Selling what's in the bins, to the cart or as a customer's next order is taken.
part of works

// A cart comes this often, and empties every bin.
pub const cart_ticks = 10 * piece.ticks_per_second

// How many marbles on this tile are in a bin, and fit its customer's order.
spec fn Works.saleable(self, tile: Tile) -> Int {
  :bin(customer) = tile.piece else return 0
  order = @account(customer).order()
  tile.load.count(rider => order.low <= rider.marble.width < order.high)
}

// Sells what fits from a bin, and scraps the rest.
fn Works.collect(edit self, spot: Spot, customer: Customer) {
  // Nobody is sold what's in another customer's bin, or what's on any other piece.
  proved require @floor.tiles[spot].piece == :bin(customer)

  claim @floor.tiles[spot] == Tile { ..(old @floor).tiles[spot], load: [] }
  claim only_changed(old @floor, @floor, spot)
  claim every other: Customer {
    other == customer or @account(other) == (old self).account(other)
  }

  // An order that's filled stays just as it is.
  claim if (old self).account(customer).is_filled() {
    @account(customer) == (old self).account(customer)
  }

  // Money comes in only for marbles that fit, and they leave the floor as they're paid for.
  claim @floor.sold - old @floor.sold == (old @floor).tiles[spot].load.count(
    rider => (old self).account(customer).order().fits(rider.marble.width)
  )
  claim if @floor.sold == old @floor.sold { @cash == old @cash }
  claim {
    order = (old self).account(customer).order()
    fills_order = @account(customer).is_filled() and not (old self).account(customer).is_filled()
    bonus = if fills_order { order.bonus } else { 0 }
    sold = @floor.sold - old @floor.sold
    bonus <= @cash - old @cash <= sold * order.price + bonus
      and @cash - old @cash
        == (old self).account(customer).owes(sold, (old @floor).tiles[spot].load.size - sold)
          + bonus
  }

  widths = @floor.tiles[spot].load.map(rider => rider.marble.width)
  receipt = @accounts[Int(customer)].buy(widths)
  order = @account(customer).order()
  for rider in @floor.tiles[spot].load {
    @gauges[spot].note(
      rider.marble,
      if order.fits(rider.marble.width) { :sold } else { :scrapped },
      @now,
    )
  }

  @gauges[spot].note_pay(receipt.pay, @now)
  @floor.clear(spot, sold: receipt.sold)
  @cash += receipt.pay + receipt.bonus
}

// What a customer owes for their own bins among these tiles, if their order is already filled.
pub spec fn Works.owed_for(self, customer: Customer, tiles: [Tile]) -> Int {
  tiles.sum(tile => if tile.piece == :bin(customer) {
    @account(customer).owes(@saleable(tile), tile.load.size - @saleable(tile))
  } else {
    0
  })
}

// Returns false if the customer has no new order yet. Their bins are collected first, since what's
// in them was made for the old one.
pub fn Works.take_next_order(edit self, customer: Customer) -> Bool {
  spec account = (old self).account(customer)
  claim result == account.has_next_order()
  claim if not result { identical(self, old self) }
  claim if result {
    @account(customer).stage == account.stage + 1 and @account(customer).shipped == 0
  }

  // It empties their bins, and touches no other square and no other customer's order.
  claim if result {
    every spot, tile in (old @floor).tiles {
      @floor.tiles[spot]
        == if tile.piece == :bin(customer) { Tile { ..tile, load: [] } } else { tile }
    }
  }

  claim every other: Customer {
    other == customer or @account(other) == (old self).account(other)
  }

  // They buy just the marbles in those bins that fit the old order.
  claim if result {
    @floor.sold - old @floor.sold
      == (old @floor).tiles.sum(tile => if tile.piece == :bin(customer) {
        (old self).saleable(tile)
      } else {
        0
      })
  }

  // They pay exactly what those bins were worth under it.
  claim if result {
    @cash - old @cash == (old self).owed_for(customer, (old @floor).tiles)
  }

  if not @account(customer).has_next_order() { return false }
  for spot in 0..grid.spots {
    invariant @account(customer) == account
    invariant @cash - old @cash == (old self).owed_for(customer, (old @floor).tiles[..spot])
    invariant every later in spot..grid.spots { @floor.tiles[later] == (old @floor).tiles[later] }
    invariant @floor.sold - old @floor.sold
      == (old @floor).tiles[..spot].sum(tile => if tile.piece == :bin(customer) {
        (old self).saleable(tile)
      } else {
        0
      })

    if @floor.tiles[spot].piece == :bin(customer) { @collect(spot, customer) }
  }

  @accounts[Int(customer)].take_next_order()
  true
}
