// Nothing calls this. It's here to be proved.
part of works

// The way that a bin or a junk chute was laid or turned never changes which marble enters it, or
// any other square.
pub proof fn hidden_facings_are_ignored(one: Works, other: Works, to: Spot) {
  require one.now == other.now
  require every spot, tile in one.floor.tiles {
    twin = other.floor.tiles[spot]
    twin.piece == tile.piece
      and twin.load == tile.load
      and (twin.facing == tile.facing or tile.piece is :bin(_) | :junk_chute)
  }

  claim one.next_feeder(to) == other.next_feeder(to)

  prove every from in 0..grid.spots {
    rules.next_step(one.floor.tiles[from]) == rules.next_step(other.floor.tiles[from])
  }

  prove every from in 0..grid.spots {
    rules.wants(one.floor, one.now, from, to) == rules.wants(other.floor, other.now, from, to)
  }

  prove every from in 0..grid.spots {
    rules.moves(one.floor, one.now, from, to) == rules.moves(other.floor, other.now, from, to)
  }
}
