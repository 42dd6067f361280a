// Taking back a change to the floor.
part of works

// What stands on each square, leaving out the marbles.
pub data Fitting { piece: Piece, facing: Direction }
pub type Layout = List<Fitting> where it.size == grid.spots

// A change that was made at `spot`. It may have pushed open rails on other squares too.
pub data Change { spot: Spot, before: Layout, is_mending: Bool }

pub fn Works.layout(self) -> Layout {
  @floor.tiles.map(tile => Fitting { piece: tile.piece, facing: tile.facing })
}

// Whether every piece stands as it does in this layout. Bare floor isn't a piece, so it doesn't
// matter which way that faces.
pub fn Works.has_layout(self, layout: Layout) -> Bool {
  every spot, tile in @floor.tiles {
    tile.piece == layout[spot].piece and (tile.piece is :bare or tile.facing == layout[spot].facing)
  }
}

// The piece that an undo leaves on a square that now has `present`. Rails that have stood there all
// along keep the wear that they've gained since.
fn Change.restored(self, spot: Spot, present: Piece) -> Piece {
  was = @before[spot].piece
  (:rail(earlier), :rail(section)) = (was, present) else return was
  mended = if @is_mending and spot == @spot { earlier.carried } else { 0 }
  :rail(Rail { ..earlier, carried: section.carried }.worn_by(mended))
}

// Puts the pieces back as they were before a change, and settles the difference in their values.
// Every later change has to have been undone already.
pub fn Works.undo(edit self, change: Change) {
  pieces = List.filled_by(grid.spots, spot => change.restored(spot, @floor.tiles[spot].piece))
  var cost = pieces.sum(what => resale(what)) - @floor.tiles.sum(tile => resale(tile.piece))

  // Wear is priced in whole dollars, so the old and the new can come to more together than apart.
  if change.is_mending and change.before[change.spot].piece is :rail(section) {
    cost = max(cost, -section.mending_cost())
  }

  if cost > @cash { fail Refusal.too_dear(cost) }
  @cash -= cost
  for spot, what in pieces {
    if what.kind() != @floor.tiles[spot].piece.kind() { @gauges[spot] = Gauge.new() }
    @floor.place(spot, what, change.before[spot].facing)
  }
}
