// The rest of a tick, once the marbles have moved: new lumps arrive, and the cart and the junk
// chutes take marbles away. The player can scrap some by hand too.
part of works

// Gives the hoppers, the cart and the junk chutes their turn.
fn Works.serve_all(edit self) {
  spec before = old @floor
  claim every spot in 0..grid.spots {
    rules.is_served(before.tiles[spot], @now, before.delivered, @floor.tiles[spot])
  }

  claim @cash >= old @cash
  claim if not rules.is_cart_due(@now) { @cash == old @cash and @floor.sold == before.sold }

  // The cart buys just the marbles that fit the order of the bin that they're in.
  claim if rules.is_cart_due(@now) {
    @floor.sold - before.sold == before.tiles.sum(tile => (old self).saleable(tile))
  }

  for spot in 0..grid.spots {
    invariant if rules.is_cart_due(@now) {
      @floor.sold - before.sold == before.tiles[..spot].sum(tile => (old self).saleable(tile))
    }

    invariant @floor.delivered >= before.delivered
    invariant every done in 0..spot {
      rules.is_served(before.tiles[done], @now, before.delivered, @floor.tiles[done])
    }

    invariant every later in spot..grid.spots { @floor.tiles[later] == before.tiles[later] }

    @serve(spot)
  }
}

fn Works.serve(edit self, spot: Spot) {
  claim rules.is_served((old @floor).tiles[spot], @now, old @floor.delivered, @floor.tiles[spot])
  claim @floor.sold - old @floor.sold
    == if rules.is_cart_due(@now) { (old self).saleable((old @floor).tiles[spot]) } else { 0 }
  claim only_changed(old @floor, @floor, spot)
  claim @cash >= old @cash and (rules.is_cart_due(@now) or @cash == old @cash)

  match @floor.tiles[spot].piece {
    :hopper(feed) => if is_lump_due(feed, @now) { @deliver(spot) }
    :bin(customer) => if @now % cart_ticks == 0 { @collect(spot, customer) }
    :junk_chute => if @is_ready(spot) { @scrap_load(spot) }
    :bare | :belt | :drum(_) | :rail(_) => {}
  }
}

// Spreads a hopper's lumps evenly over each minute.
fn is_lump_due(feed: Feed, now: Size) -> Bool { now * feed % piece.ticks_per_minute < feed }

// A full hopper turns the lump away.
fn Works.deliver(edit self, spot: Spot) {
  _ = @floor.deliver(spot, @rng.between(marble.smallest_lump, marble.largest), @now)
}

// Scraps the marbles on a square. If it's in a gridlock, this empties the whole ring, since a
// hopper would soon fill one gap and lock it again.
pub fn Works.sweep(edit self, spot: Spot) {
  claim @worth() == (old self).worth()

  for each_spot in @floor.locked_ring(spot) else [spot] { @scrap_load(each_spot) }
}

fn Works.scrap_load(edit self, spot: Spot) {
  claim @floor.tiles[spot] == Tile { ..(old @floor).tiles[spot], load: [] }
  claim only_changed(old @floor, @floor, spot) and @worth() == (old self).worth()

  for rider in @floor.tiles[spot].load { @gauges[spot].note(rider.marble, :scrapped, @now) }
  @floor.clear(spot)
}
