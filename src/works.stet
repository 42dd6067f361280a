// The running factory: its floor, its customers, its money and its clock.
part moving, building, undoing, proofs/right_of_way

import bytes { Bytes }
import random
import ./floor { Floor, Tile, none_grew, only_changed }
import ./gauge { Fate, Gauge }
import ./grid { Direction, Spot }
import ./marble { Width }
import ./orders { Account }
import ./piece { Customer, Feed, Grit, Kind, Piece }
import ./rail { Rail }
import ./rules

const starting_cash = 150

// A cart comes this often, and empties every bin.
pub const cart_ticks = 10 * piece.ticks_per_second

pub type Works {
  pub readonly floor: Floor,
  pub readonly accounts: [Account; 3],
  pub readonly cash: Size = starting_cash,
  pub readonly now: Size = 0,
  pub readonly gauges: List<Gauge> = List.filled(grid.spots, Gauge.new()),
  rng: random.Rng,
} where gauges.size == grid.spots
  // No tick and no change to the works makes a marble larger.
  claim every method { none_grew(old @floor, @floor) }

  // The player only gets richer by selling marbles.
  claim every method {
    @floor.sold >= old @floor.sold
      and (@floor.sold > old @floor.sold or @worth() <= (old self).worth())
  }

pub Works is Bytes

pub fn Works.new(take floor: Floor, seed: Int) -> Works {
  Works {
    floor,
    accounts: [Account.new(:gardener), Account.new(:toymaker), Account.new(:jeweler)],
    rng: random.new(seed),
  }
}

pub fn Works.account(self, customer: Customer) -> Account { @accounts[Int(customer)] }
pub fn Works.orders_filled(self) -> Size { @accounts.sum(account => account.orders_filled()) }
pub fn Works.is_won(self) -> Bool { @orders_filled() == orders.order_count }

// What the bins have earned in the last minute, leaving out bonuses.
pub fn Works.income(self) -> Int { @gauges.sum(meter => meter.income()) }

// How hard a piece has worked in the last minute, as a share of all that it could do.
pub fn Works.percent_load(self, spot: Spot) -> Int {
  claim 0 <= result <= 100

  tile = @floor.tiles[spot]
  if tile.piece is :bare { return 0 }

  // A marble's place stays empty for a tick after it leaves.
  turnaround = if tile.piece is :bin(_) { cart_ticks } else { tile.piece.ticks() + 1 }
  capacity = tile.piece.kind().room * piece.ticks_per_minute / turnaround

  // Rails that wear has just slowed can have carried more than they now could.
  min(100 * @gauges[spot].readings.size / capacity, 100)
}

pub fn Works.tick(edit self) {
  spec before = old @floor
  claim @now == old @now + 1

  // Every square ends up as the rules say.
  claim every spot in 0..grid.spots { rules.is_ticked(before, @now, spot, @floor.tiles[spot]) }

  // Money only comes with the cart, and running the works costs none.
  claim @cash >= old @cash
  claim if @now % 50 != 0 { @cash == old @cash and @floor.sold == before.sold }

  // A full square holds up whatever feeds it, and so does a dead end. No marble there is lost.
  claim every spot, tile in before.tiles {
    is_blocked = rules.next_square(before, spot) is not some(to) or rules.is_full(before.tiles[to])
    if is_blocked and tile.piece is not :bin(_) | :junk_chute {
      tile.load.is_prefix_of(@floor.tiles[spot].load)
    }
  }

  // A marble on rails never rolls past an opening that's wider than it, or drops through any
  // other. It stays where it is or goes to that square, unless the cart takes it from a bin there.
  claim every spot, tile in before.tiles {
    if tile.piece is :rail(section) and tile.load is [rider] {
      is_wide_enough = section.opening() > rider.marble.width
      way = if is_wide_enough { section.drop_side(tile.facing) } else { tile.facing }
      @floor.tiles[spot].load == [rider]
        or (grid.beside(spot, way) is some(to)
          and (@floor.tiles[to].load.any(arrived => arrived.marble.number == rider.marble.number)
            or (before.tiles[to].piece is :bin(_) and @now % cart_ticks == 0)))
    }
  }

  @now += 1

  // The moves are all chosen before any is made, so no corner of the floor goes first.
  feeders = List.filled_by(grid.spots, to => @next_feeder(to))
  @note_hold_ups(feeders)
  @make_moves(feeders)
  @serve_all()
  if @now % piece.ticks_per_minute == 0 { @forget_gone_marbles() }
}

fn Works.forget_gone_marbles(edit self) {
  on_floor = Set.of(@floor.tiles.flat_map(tile => tile.load.map(rider => rider.marble.number)))
  for spot in 0..grid.spots { @gauges[spot].forget_gone(on_floor) }
}

// Gives the hoppers, the cart and the junk chutes their turn.
fn Works.serve_all(edit self) {
  spec before = old @floor
  claim every spot in 0..grid.spots {
    rules.is_served(before.tiles[spot], @now, before.delivered, @floor.tiles[spot])
  }

  claim @cash >= old @cash
  claim if @now % 50 != 0 { @cash == old @cash and @floor.sold == before.sold }

  // The cart buys just the marbles that fit the order of the bin that they're in.
  claim if @now % 50 == 0 {
    @floor.sold - before.sold == before.tiles.sum(tile => (old self).saleable(tile))
  }

  for spot in 0..grid.spots {
    invariant if @now % 50 == 0 {
      @floor.sold - before.sold == before.tiles[..spot].sum(tile => (old self).saleable(tile))
    }

    invariant @floor.delivered >= before.delivered
    invariant every done in 0..spot {
      rules.is_served(before.tiles[done], @now, before.delivered, @floor.tiles[done])
    }

    invariant every later in spot..grid.spots { @floor.tiles[later] == before.tiles[later] }

    @serve(spot)
  }
}

fn Works.serve(edit self, spot: Spot) {
  claim rules.is_served((old @floor).tiles[spot], @now, old @floor.delivered, @floor.tiles[spot])
  claim @floor.sold - old @floor.sold
    == if @now % 50 == 0 { (old self).saleable((old @floor).tiles[spot]) } else { 0 }
  claim only_changed(old @floor, @floor, spot)
  claim @cash >= old @cash and (@now % 50 == 0 or @cash == old @cash)

  match @floor.tiles[spot].piece {
    :hopper(feed) => if is_lump_due(feed, @now) { @deliver(spot) }
    :bin(customer) => if @now % cart_ticks == 0 { @collect(spot, customer) }
    :junk_chute => if @is_ready(spot) { @scrap_load(spot) }
    :bare | :belt | :drum(_) | :rail(_) => {}
  }
}

// Scraps the marbles on a square. If it's in a gridlock, this empties the whole ring, since a
// hopper would soon fill one gap and lock it again.
pub fn Works.sweep(edit self, spot: Spot) {
  claim @worth() == (old self).worth()

  for each_spot in @floor.locked_ring(spot) else [spot] { @scrap_load(each_spot) }
}

fn Works.scrap_load(edit self, spot: Spot) {
  claim @floor.tiles[spot] == Tile { ..(old @floor).tiles[spot], load: [] }
  claim only_changed(old @floor, @floor, spot) and @worth() == (old self).worth()

  for rider in @floor.tiles[spot].load { @gauges[spot].note(rider.marble, :scrapped, @now) }
  @floor.clear(spot)
}

// Spreads a hopper's lumps evenly over each minute.
fn is_lump_due(feed: Feed, now: Size) -> Bool { now * feed % piece.ticks_per_minute < feed }

// A full hopper turns the lump away.
fn Works.deliver(edit self, spot: Spot) {
  _ = @floor.deliver(spot, @rng.between(marble.smallest_lump, marble.largest), @now)
}

// How many marbles on this tile are in a bin, and fit its customer's order.
spec fn Works.saleable(self, tile: Tile) -> Int {
  :bin(customer) = tile.piece else return 0
  order = @account(customer).order()
  tile.load.count(rider => order.low <= rider.marble.width < order.high)
}

// Sells what fits from a bin, and scraps the rest.
fn Works.collect(edit self, spot: Spot, customer: Customer) {
  // Nobody is sold what's in another customer's bin, or what's on any other piece.
  proved require @floor.tiles[spot].piece == :bin(customer)

  claim @floor.tiles[spot] == Tile { ..(old @floor).tiles[spot], load: [] }
  claim only_changed(old @floor, @floor, spot)
  claim every other: Customer {
    other == customer or @account(other) == (old self).account(other)
  }

  // An order that's filled stays just as it is.
  claim if (old self).account(customer).is_filled() {
    @account(customer) == (old self).account(customer)
  }

  // Money comes in only for marbles that fit, and they leave the floor as they're paid for.
  claim @floor.sold - old @floor.sold == (old @floor).tiles[spot].load.count(
    rider => (old self).account(customer).order().fits(rider.marble.width)
  )
  claim if @floor.sold == old @floor.sold { @cash == old @cash }
  claim {
    order = (old self).account(customer).order()
    fills_order = @account(customer).is_filled() and not (old self).account(customer).is_filled()
    bonus = if fills_order { order.bonus } else { 0 }
    sold = @floor.sold - old @floor.sold
    bonus <= @cash - old @cash <= sold * order.price + bonus
      and @cash - old @cash
        == (old self).account(customer).owes(sold, (old @floor).tiles[spot].load.size - sold)
          + bonus
  }

  widths = @floor.tiles[spot].load.map(rider => rider.marble.width)
  receipt = @accounts[Int(customer)].buy(widths)
  order = @account(customer).order()
  for rider in @floor.tiles[spot].load {
    @gauges[spot].note(
      rider.marble,
      if order.fits(rider.marble.width) { :sold } else { :scrapped },
      @now,
    )
  }

  @gauges[spot].note_pay(receipt.pay, @now)
  @floor.clear(spot, sold: receipt.sold)
  @cash += receipt.pay + receipt.bonus
}

// What a customer owes for their own bins among these tiles, if their order is already filled.
pub spec fn Works.owed_for(self, customer: Customer, tiles: [Tile]) -> Int {
  tiles.sum(tile => if tile.piece == :bin(customer) {
    @account(customer).owes(@saleable(tile), tile.load.size - @saleable(tile))
  } else {
    0
  })
}

// Returns false if the customer has no new order yet. Their bins are collected first, since what's
// in them was made for the old one.
pub fn Works.take_next_order(edit self, customer: Customer) -> Bool {
  spec account = (old self).account(customer)
  claim result == account.has_next_order()
  claim if not result { identical(self, old self) }
  claim if result {
    @account(customer).stage == account.stage + 1 and @account(customer).shipped == 0
  }

  // It empties their bins, and touches no other square and no other customer's order.
  claim if result {
    every spot, tile in (old @floor).tiles {
      @floor.tiles[spot]
        == if tile.piece == :bin(customer) { Tile { ..tile, load: [] } } else { tile }
    }
  }

  claim every other: Customer {
    other == customer or @account(other) == (old self).account(other)
  }

  // They buy just the marbles in those bins that fit the old order.
  claim if result {
    @floor.sold - old @floor.sold
      == (old @floor).tiles.sum(tile => if tile.piece == :bin(customer) {
        (old self).saleable(tile)
      } else {
        0
      })
  }

  // They pay exactly what those bins were worth under it.
  claim if result {
    @cash - old @cash == (old self).owed_for(customer, (old @floor).tiles)
  }

  if not @account(customer).has_next_order() { return false }
  for spot in 0..grid.spots {
    invariant @account(customer) == account
    invariant @cash - old @cash == (old self).owed_for(customer, (old @floor).tiles[..spot])
    invariant every later in spot..grid.spots { @floor.tiles[later] == (old @floor).tiles[later] }
    invariant @floor.sold - old @floor.sold
      == (old @floor).tiles[..spot].sum(tile => if tile.piece == :bin(customer) {
        (old self).saleable(tile)
      } else {
        0
      })

    if @floor.tiles[spot].piece == :bin(customer) { @collect(spot, customer) }
  }

  @accounts[Int(customer)].take_next_order()
  true
}
