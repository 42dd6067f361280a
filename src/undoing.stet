// Recording a change to the floor, and taking it back.
part of works

// What stands on each square, leaving out the marbles.
pub data Fitting { piece: Piece, facing: Direction }
pub type Layout = List<Fitting> where it.size == grid.spots

// A change that was made at `spot`. It may have pushed open rails on other squares too.
pub data Change { spot: Spot, before: Layout, is_mending: Bool }

pub fn Works.layout(self) -> Layout {
  @floor.tiles.map(tile => Fitting { piece: tile.piece, facing: tile.facing })
}

// The changes that the player can make to a square, and so can undo.
pub type Alteration = build(Kind, Direction) | remove | adjust(i8) | flip | mend

// Returns the change, for `undo`, or none if every piece is as it was.
pub fn Works.alter(edit self, spot: Spot, alteration: Alteration) -> Change? {
  claim if succeeds and result is some(change) {
    change.spot == spot and change.leads(old self, self) and @layout() != change.before
  } else {
    @layout() == (old self).layout()
  }

  change = Change { spot, before: @layout(), is_mending: alteration is :mend }
  match alteration {
    :build(kind, facing) => @build(spot, kind, facing)
    :remove => @build(spot, :bare, @floor.tiles[spot].facing)
    :adjust(notches) => @adjust(spot, notches)
    :flip => @flip(spot)
    :mend => @mend(spot)
  }

  if @layout() == change.before { none } else { change }
}

// The piece that an undo leaves on a square that now has `present`. Rails that have stood there all
// along keep the wear that they've gained since.
fn Change.restored(self, spot: Spot, present: Piece) -> Piece {
  was = @before[spot].piece
  (:rail(earlier), :rail(section)) = (was, present) else return was
  mended = if @is_mending and spot == @spot { earlier.carried } else { 0 }
  :rail(Rail { ..earlier, carried: section.carried }.worn_by(mended))
}

// Whether all the rails that are on both floors are just as worn, apart from any on `mended`, which
// are as new.
pub spec fn keeps_wear(before: Floor, after: Floor, mended: Spot?) -> Bool {
  every spot in 0..grid.spots {
    if before.tiles[spot].piece is :rail(earlier) and after.tiles[spot].piece is :rail(section) {
      section.carried == if mended == spot { 0 } else { earlier.carried }
    }
  }
}

// What holds of the works just before and just after this change.
pub spec fn Change.leads(self, before: Works, after: Works) -> Bool {
  @before == before.layout()
    and after.worth() == before.worth()
    and keeps_wear(before.floor, after.floor, if @is_mending { @spot } else { none })
    and if @is_mending {
      before.floor.tiles[@spot].piece is :rail(section)
        and before.cash - after.cash == section.mending_cost()
    }
}

// Puts the pieces back as they were before a change, and settles the difference in their values.
// Every later change has to have been undone already.
pub fn Works.undo(edit self, change: Change) {
  spec before = old self
  claim if fails { identical(self, before) }
  claim @now == before.now and @accounts == before.accounts and @floor.sold == before.floor.sold

  // Only the marbles that a piece has no room for are lost.
  claim if succeeds {
    every spot, tile in @floor.tiles {
      tile.piece == change.restored(spot, before.floor.tiles[spot].piece)
        and tile.facing == change.before[spot].facing
        and tile.load == before.floor.tiles[spot].load.first_items(tile.piece.kind().room)
    }
  }

  // If nothing has happened since the change, every piece and the cash are just as they were.
  claim every earlier: Works {
    if change.leads(earlier, before) {
      succeeds and @layout() == earlier.layout() and @cash == earlier.cash
    }
  }

  // An undo is no way to mend rails, or to make money.
  claim every spot, tile in @floor.tiles {
    if before.floor.tiles[spot].piece is :rail(earlier) and tile.piece is :rail(section) {
      section.carried >= earlier.carried
    }
  }

  claim if change.is_mending and change.before[change.spot].piece is :rail(section) {
    @worth() <= before.worth() and @cash - before.cash <= section.mending_cost()
  } else {
    @worth() == before.worth()
  }

  pieces = List.filled_by(grid.spots, spot => change.restored(spot, @floor.tiles[spot].piece))
  var cost = pieces.sum(what => resale(what)) - @floor.tiles.sum(tile => resale(tile.piece))

  // Wear is priced in whole dollars, so the old and the new can come to more together than apart.
  if change.is_mending and change.before[change.spot].piece is :rail(section) {
    cost = max(cost, -section.mending_cost())
  }

  charge(edit @cash, cost)
  for spot, what in pieces {
    invariant every done in 0..spot {
      tile = @floor.tiles[done]
      tile.piece == pieces[done]
        and tile.facing == change.before[done].facing
        and tile.load == before.floor.tiles[done].load.first_items(tile.piece.kind().room)
    }

    invariant every later in spot..grid.spots { @floor.tiles[later] == before.floor.tiles[later] }
    invariant @floor.tiles.sum(tile => resale(tile.piece))
      == pieces[..spot].sum(placed => resale(placed))
        + before.floor.tiles[spot..].sum(tile => resale(tile.piece))

    install(edit @floor, edit @gauges[spot], spot, what, change.before[spot].facing)
  }
}
