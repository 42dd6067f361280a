// Choosing which marbles move in a tick, and moving them.
part of works

// Whether the next marble here has stayed as long as it has to.
pub fn Works.is_ready(self, spot: Spot) -> Bool {
  claim result == rules.is_ready(@floor.tiles[spot], @now)

  tile = @floor.tiles[spot]
  tile.load.first() is some(rider) and @now - rider.since >= tile.piece.ticks()
}

// Chooses the neighbor whose marble enters this square next. One that comes from straight behind
// has the right of way, and after it the one that has been on its own square longest. A tie goes to
// the first side, clockwise from the north.
fn Works.next_feeder(self, to: Spot) -> Spot? {
  claim every from in 0..grid.spots { (result == from) == rules.moves(@floor, @now, from, to) }
  claim result == rules.feeder(@floor, @now, to)

  tile = @floor.tiles[to]
  if not tile.has_room() { return none }

  feeders = grid.neighbors(to).filter(from => @is_ready(from) and @floor.destination(from) == to)

  // Bins and junk chutes take from all four sides alike.
  behind = if tile.piece is :bin(_) | :junk_chute {
    none
  } else {
    grid.beside(to, tile.facing.opposite())
  }

  prove every from in 0..grid.spots { feeders.has(from) == rules.wants(@floor, @now, from, to) }
  prove every from in feeders {
    (behind == from)
      == (tile.piece is not :bin(_) | :junk_chute
        and rules.next_step(@floor.tiles[from]) == tile.facing)
  }

  prove every side: Direction {
    if grid.beside(to, side) is some(from) and rules.wants(@floor, @now, from, to) {
      rules.next_step(@floor.tiles[from]) == side.opposite()
    }
  }

  feeders.min_by(from => (behind != from, @floor.tiles[from].load[0].since))
}

fn Works.note_hold_ups(edit self, feeders: [Spot?]) {
  var is_moving = [false; grid.spots]
  for feeder in feeders {
    if feeder is some(from) { is_moving[from] = true }
  }

  for spot in 0..grid.spots {
    @gauges[spot].forget_old(@now)
    is_waiting = @is_ready(spot) and @floor.tiles[spot].exit() is not none
    if is_waiting and not is_moving[spot] {
      queuing_for = if @floor.is_stopped(spot) { none } else { @floor.destination(spot) }
      @gauges[spot].note_hold_up(queuing_for, @now)
    }
  }
}

// `feeders` has, for each square, the one whose marble moves to it.
fn Works.make_moves(edit self, feeders: [Spot?]) {
  proved require feeders.size == grid.spots
  proved require every to in 0..grid.spots { feeders[to] == rules.feeder(@floor, @now, to) }

  claim every spot in 0..grid.spots {
    rules.is_moved(old @floor, @now, spot, @floor.tiles[spot], grid.spots)
  }

  for to in 0..grid.spots {
    invariant every spot in 0..grid.spots {
      rules.is_moved(old @floor, @now, spot, @floor.tiles[spot], to)
    }

    if feeders[to] is some(from) { @move_on(from, to) }
  }
}

fn Works.move_on(edit self, from: Spot, to: Spot) {
  proved require rules.next_square(@floor, from) == to and not rules.is_full(@floor.tiles[to])

  spec source = (old @floor).tiles[from]
  spec target = (old @floor).tiles[to]
  claim @floor.tiles[from].load == source.load[1..] and @floor.tiles[from].facing == source.facing
  claim rules.has_carried_one(source.piece, @floor.tiles[from].piece)
  claim @floor.tiles[to].piece == target.piece and @floor.tiles[to].facing == target.facing
  claim target.load.is_prefix_of(@floor.tiles[to].load)
    and rules.came_from(source, @floor.tiles[to].load[target.load.size..], @now)
  claim every other in 0..grid.spots {
    other == from or other == to or @floor.tiles[other] == (old @floor).tiles[other]
  }

  if @floor.tiles[from].piece is :drum(grit) {
    rough = @floor.tiles[from].load[0].marble
    if not @floor.grind(from, @rng.between(grit.least, grit.most)) {
      return @gauges[from].note(rough, :scrapped, @now)
    }
  }

  stone = @floor.tiles[from].load[0].marble
  @gauges[from].note(stone, fate_on(@floor.tiles[from].piece, stone.width), @now)
  arrival = @floor.pass(from, @now)
  prove arrival == to  // So the panic can't happen.
  if arrival != to {
    panic("a square is promised to one marble, and has room for it")
  }
}

fn fate_on(what: Piece, width: Width) -> Fate {
  :rail(section) = what else return :passed
  if not section.drops(width) { :passed } else if width < section.gap { :dropped } else { :slipped }
}
