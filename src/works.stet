// The running works: its floor, its customers, its money and its clock. A tick is the steps in
// moving.stet and then those in serving.stet.
part moving, serving, selling, building, undoing, proofs/right_of_way

import bytes { Bytes }
import random
import ./floor { Floor, Tile, none_grew, only_changed }
import ./gauge { Fate, Gauge }
import ./grid { Direction, Spot }
import ./marble { Width }
import ./orders { Account }
import ./piece { Customer, Feed, Grit, Kind, Piece }
import ./rail { Rail }
import ./rules

const starting_cash = 150

pub type Works {
  pub readonly floor: Floor,
  pub readonly accounts: [Account; 3],
  pub readonly cash: Size = starting_cash,
  pub readonly now: Size = 0,
  pub readonly gauges: List<Gauge> = List.filled(grid.spots, Gauge.new()),
  rng: random.Rng,
} where gauges.size == grid.spots
  // No tick and no change to the works makes a marble larger.
  claim every method { none_grew(old @floor, @floor) }

  // The player only gets richer by selling marbles.
  claim every method {
    @floor.sold >= old @floor.sold
      and (@floor.sold > old @floor.sold or @worth() <= (old self).worth())
  }

pub Works is Bytes

pub fn Works.new(take floor: Floor, seed: Int) -> Works {
  Works {
    floor,
    accounts: [Account.new(:gardener), Account.new(:toymaker), Account.new(:jeweler)],
    rng: random.new(seed),
  }
}

pub fn Works.account(self, customer: Customer) -> Account { @accounts[Int(customer)] }
pub fn Works.orders_filled(self) -> Size { @accounts.sum(account => account.orders_filled()) }
pub fn Works.is_won(self) -> Bool { @orders_filled() == orders.order_count }

// What the bins have earned in the last minute, leaving out bonuses.
pub fn Works.income(self) -> Int { @gauges.sum(meter => meter.income()) }

// How hard a piece has worked in the last minute, as a share of all that it could do.
pub fn Works.percent_load(self, spot: Spot) -> Int {
  claim 0 <= result <= 100

  tile = @floor.tiles[spot]
  if tile.piece is :bare { return 0 }

  // A marble's place stays empty for a tick after it leaves.
  turnaround = if tile.piece is :bin(_) { cart_ticks } else { tile.piece.ticks() + 1 }
  capacity = tile.piece.kind().room * piece.ticks_per_minute / turnaround

  // Rails that wear has just slowed can have carried more than they now could.
  min(100 * @gauges[spot].readings.size / capacity, 100)
}

pub fn Works.tick(edit self) {
  spec before = old @floor
  claim @now == old @now + 1

  // Every square ends up as the rules say.
  claim every spot in 0..grid.spots { rules.is_ticked(before, @now, spot, @floor.tiles[spot]) }

  // Money only comes with the cart, and running the works costs none.
  claim @cash >= old @cash
  claim if not rules.is_cart_due(@now) { @cash == old @cash and @floor.sold == before.sold }

  // A full square holds up whatever feeds it, and so does a dead end. No marble there is lost.
  claim every spot, tile in before.tiles {
    is_blocked = rules.next_square(before, spot) is not some(to) or rules.is_full(before.tiles[to])
    if is_blocked and tile.piece is not :bin(_) | :junk_chute {
      tile.load.is_prefix_of(@floor.tiles[spot].load)
    }
  }

  // A marble on rails never rolls past an opening that's wider than it, or drops through any
  // other. It stays where it is or goes to that square, unless the cart takes it from a bin there.
  claim every spot, tile in before.tiles {
    if tile.piece is :rail(section) and tile.load is [rider] {
      is_wide_enough = section.opening() > rider.marble.width
      way = if is_wide_enough { section.drop_side(tile.facing) } else { tile.facing }
      @floor.tiles[spot].load == [rider]
        or (grid.beside(spot, way) is some(to)
          and (@floor.tiles[to].load.any(arrived => arrived.marble.number == rider.marble.number)
            or (before.tiles[to].piece is :bin(_) and rules.is_cart_due(@now))))
    }
  }

  @now += 1

  // The moves are all chosen before any is made, so no corner of the floor goes first.
  feeders = List.filled_by(grid.spots, to => @next_feeder(to))
  @note_hold_ups(feeders)
  @make_moves(feeders)
  @serve_all()
  if @now % piece.ticks_per_minute == 0 { @forget_gone_marbles() }
}

fn Works.forget_gone_marbles(edit self) {
  on_floor = Set.of(@floor.tiles.flat_map(tile => tile.load.map(rider => rider.marble.number)))
  for spot in 0..grid.spots { @gauges[spot].forget_gone(on_floor) }
}
