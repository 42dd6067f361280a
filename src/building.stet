// Changing the works as it runs. Every change of a piece goes through `refit`, unless it's an undo.
part of works

pub type Refusal =
  | too_dear(Size)
  | nothing_to_adjust
  | at_limit
  | would_narrow
  | not_rails
  | not_worn

// A new section of rails is this much wider than the one before it.
const flare = 20
const first_gap = 130
const first_feed = 20

// What a piece would fetch if it were removed: its price, less the cost of mending it.
pub fn resale(what: Piece) -> Int {
  what.kind().price - if what is :rail(section) { section.mending_cost() } else { 0 }
}

spec fn Works.worth(self) -> Int { @cash + @floor.tiles.sum(tile => resale(tile.piece)) }

// How many marbles have worn this piece, if it's rails.
spec fn carried_by(what: Piece) -> Int? {
  if what is :rail(section) { section.carried } else { none }
}

// Swaps one piece for another, and settles the difference in their values.
fn Works.refit(edit self, spot: Spot, what: Piece, facing: Direction) {
  claim @worth() == (old self).worth()
  claim fails == (resale(what) - resale((old @floor).tiles[spot].piece) > old @cash)
  claim if fails { identical(self, old self) }

  // Only the marbles that the new piece has no room for are lost.
  claim if succeeds {
    @floor.tiles[spot].load == (old @floor).tiles[spot].load.first_items(what.kind().room)
  }

  claim every other in 0..grid.spots {
    other == spot or @floor.tiles[other].load == (old @floor).tiles[other].load
  }

  // The rails that it pushes open are just as worn as they were.
  claim if succeeds {
    every other in 0..grid.spots {
      placed = if other == spot { what } else { (old @floor).tiles[other].piece }
      carried_by(@floor.tiles[other].piece) == carried_by(placed)
    }
  }

  charge(edit @cash, resale(what) - resale(@floor.tiles[spot].piece))
  install(edit @floor, edit @gauges[spot], spot, what, facing)
  @widen_run_from(spot)
}

// A cost that's negative is a refund. This and `install` aren't methods of Works, since either
// alone could make the player richer, which no method may do without a sale.
fn charge(edit cash: Size, cost: Int) {
  if cost > cash { fail Refusal.too_dear(cost) }
  cash -= cost
}

// Puts a piece on a square. If it's of another kind, that square's chart starts again.
fn install(edit floor: Floor, edit meter: Gauge, spot: Spot, what: Piece, facing: Direction) {
  if what.kind() != floor.tiles[spot].piece.kind() { meter = Gauge.new() }
  floor.place(spot, what, facing)
}

// The section that comes just before this square in a straight run of rails.
pub fn Works.rail_behind(self, spot: Spot, facing: Direction) -> Rail? {
  tile = @floor.tiles[try grid.beside(spot, facing.opposite())]
  if tile.facing == facing and tile.piece is :rail(section) { section } else { none }
}

// Opens any section from here on that's set narrower than the one before it.
fn Works.widen_run_from(edit self, start: Spot) {
  claim @worth() == (old self).worth()
  claim every other in 0..grid.spots {
    carried_by(@floor.tiles[other].piece) == carried_by((old @floor).tiles[other].piece)
  }

  claim every other in 0..grid.spots { @floor.tiles[other].load == (old @floor).tiles[other].load }

  facing = @floor.tiles[start].facing
  var spot = start
  while @floor.tiles[spot].facing == facing and @floor.tiles[spot].piece is :rail(section) {
    if @rail_behind(spot, facing) is some(before) and before.gap > section.gap {
      @floor.place(spot, :rail(Rail { ..section, gap: before.gap }), facing)
    }

    spot = grid.beside(spot, facing) else return
  }
}

// Buys a piece, and sells whatever it replaces. To remove one, build bare floor. If that kind of
// piece is there already, it's only turned.
pub fn Works.build(edit self, spot: Spot, kind: Kind, facing: Direction) {
  claim @worth() == (old self).worth()
  claim keeps_wear(old @floor, @floor, none)
  claim if fails {
    identical(self, old self)
  } else {
    every other, tile in (old @floor).tiles {
      @floor.tiles[other].load
        == if other == spot { tile.load.first_items(kind.room) } else { tile.load }
    }
  }

  present = @floor.tiles[spot].piece
  @refit(
    spot,
    if present.kind() == kind { present } else { @new_piece(spot, kind, facing) },
    facing,
  )
}

fn Works.new_piece(self, spot: Spot, kind: Kind, facing: Direction) -> Piece {
  match kind {
    :bare => :bare
    :hopper => :hopper(first_feed)
    :belt => :belt
    :drum => :drum(:medium)
    :rail => {
      before = @rail_behind(spot, facing) else return :rail(Rail { gap: first_gap })
      :rail(Rail { gap: min(before.gap + flare, rail.widest), drops_to: before.drops_to })
    }
    :bin => :bin(:gardener)
    :junk_chute => :junk_chute
  }
}

// Turns a piece's setting up or down by some notches.
pub fn Works.adjust(edit self, spot: Spot, notches: i8) {
  claim @worth() == (old self).worth()
  claim keeps_wear(old @floor, @floor, none)

  tile = @floor.tiles[spot]
  adjusted: Piece = match tile.piece {
    :hopper(feed) =>
      :hopper(Feed.of(feed + Int(notches) * piece.feed_notch) else fail Refusal.at_limit)
    :drum(grit) => :drum(Grit.all.get(Int(grit) + notches) else fail Refusal.at_limit)
    :bin(customer) => :bin(Customer.all[(Int(customer) + notches).floor_mod(Customer.all.size)])
    :rail(section) => {
      gap = rail.Gap.of(section.gap + Int(notches) * rail.notch) else fail Refusal.at_limit
      if @rail_behind(spot, tile.facing) is some(before) and gap < before.gap {
        fail Refusal.would_narrow
      }

      :rail(Rail { ..section, gap })
    }
    :bare | :belt | :junk_chute => fail Refusal.nothing_to_adjust
  }

  @refit(spot, adjusted, tile.facing)
}

// Makes rails drop their marbles to the other side.
pub fn Works.flip(edit self, spot: Spot) {
  claim @worth() == (old self).worth()
  claim keeps_wear(old @floor, @floor, none)

  tile = @floor.tiles[spot]
  :rail(section) = tile.piece else fail Refusal.not_rails
  drops_to: rail.Hand = if section.drops_to is :left { :right } else { :left }
  @refit(spot, :rail(Rail { ..section, drops_to }), tile.facing)
}

pub fn Works.mend(edit self, spot: Spot) {
  claim @worth() == (old self).worth()
  claim if fails {
    identical(self, old self)
  } else {
    keeps_wear(old @floor, @floor, spot)
      and (old @floor).tiles[spot].piece is :rail(section)
      and old @cash - @cash == section.mending_cost()
  }

  tile = @floor.tiles[spot]
  :rail(section) = tile.piece else fail Refusal.not_rails
  if section.wear() == 0 { fail Refusal.not_worn }
  @refit(spot, :rail(Rail { ..section, carried: 0 }), tile.facing)
}
