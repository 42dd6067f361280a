// What a tick has to do, for the claims in works.stet and its parts. This is written from NOTES.md
// and README.md, with its own numbers, and mustn't call the code that chooses or makes moves: one
// slip would then change both.
import ./floor { Floor, Rider, Tile }
import ./grid { Direction, Spot }
import ./piece { Piece }

pub spec fn is_full(tile: Tile) -> Bool {
  tile.load.size >= match tile.piece {
    :bare => 0
    :hopper(_) | :belt | :rail(_) | :junk_chute => 1
    :drum(_) => 4
    :bin(_) => 12
  }
}

// Whether the first marble here has stayed its time. Rails take a tick longer for each 0.5 mm of
// wear, which is 150 marbles.
pub spec fn is_ready(tile: Tile, now: Size) -> Bool {
  stay = match tile.piece {
    :drum(_) => 15
    :rail(section) => 2 + section.carried / 150
    :bare | :hopper(_) | :belt | :bin(_) | :junk_chute => 2
  }

  tile.load.size > 0 and tile.load[0].since + stay <= now
}

// The side by which a marble of this width leaves. It drops if the opening is wider than it.
pub spec fn way_out(tile: Tile, width: Int) -> Direction? {
  match tile.piece {
    :rail(section) if section.gap + section.carried / 30 > width => if section.drops_to is :left {
      tile.facing.left()
    } else {
      tile.facing.right()
    }
    :hopper(_) | :belt | :drum(_) | :rail(_) => tile.facing
    :bare | :bin(_) | :junk_chute => none
  }
}

// Bare floor and hoppers take nothing, and nothing enters by a way out.
spec fn takes_from(tile: Tile, side: Direction) -> Bool {
  tile.piece is not :bare | :hopper(_) and way_out(tile, 0) != side and way_out(tile, 1000) != side
}

// The way that the first marble here has to go.
pub spec fn next_step(tile: Tile) -> Direction? {
  way_out(tile, (try tile.load.first()).marble.width)
}

// The square that the first marble here has to go to next, whether or not there's room.
pub spec fn next_square(floor: Floor, from: Spot) -> Spot? {
  way = try next_step(floor.tiles[from])
  to = try grid.beside(from, way)
  if takes_from(floor.tiles[to], way.opposite()) { to } else { none }
}

// Whether one tile's marble goes before its rival's, into `target`. The one from straight behind
// goes first, except into a bin or a junk chute. Then comes the one that has been on its tile
// longest, and then the one whose side comes first, clockwise from the north.
spec fn goes_before(tile: Tile, rival: Tile, target: Tile) -> Bool {
  way = next_step(tile) else return false
  rival_way = next_step(rival) else return true
  if target.piece is not :bin(_) | :junk_chute
      and (way == target.facing or rival_way == target.facing) {
    return way == target.facing
  }

  if tile.load[0].since != rival.load[0].since { return tile.load[0].since < rival.load[0].since }
  Int(way.opposite()) < Int(rival_way.opposite())
}

pub spec fn wants(floor: Floor, now: Size, from: Spot, to: Spot) -> Bool {
  is_ready(floor.tiles[from], now) and next_square(floor, from) == to
}

// Whether the first marble on `from` moves to `to` in the tick `now`, which starts with this floor.
pub spec fn moves(floor: Floor, now: Size, from: Spot, to: Spot) -> Bool {
  wants(floor, now, from, to) and not is_full(floor.tiles[to]) and every rival in 0..grid.spots {
    if rival != from and wants(floor, now, rival, to) {
      goes_before(floor.tiles[from], floor.tiles[rival], floor.tiles[to])
    }
  }
}

// Whether the first marble here has left, once the marbles that go to the first `done` squares
// have moved.
pub spec fn has_left(floor: Floor, now: Size, from: Spot, done: Int) -> Bool {
  next_square(floor, from) is some(to) and to < done and moves(floor, now, from, to)
}

// Whether a piece is as it was, but for the wear from carrying one more marble.
pub spec fn has_carried_one(was: Piece, what: Piece) -> Bool {
  :rail(section) = was else return what == was
  what is :rail(worn)
    and worn.gap == section.gap
    and worn.drops_to == section.drops_to
    and worn.carried == min(section.carried + 1, 450)
}

// The least and the most that a piece shaves off a marble.
pub spec fn shaves(what: Piece) -> (Int, Int) {
  match what {
    :drum(:fine) => (2, 10)
    :drum(:medium) => (8, 30)
    :drum(:coarse) => (20, 60)
    :bare | :hopper(_) | :belt | :rail(_) | :bin(_) | :junk_chute => (0, 0)
  }
}

// Whether `arrived` is what came of the first marble on `source`: the same marble, less what was
// shaved off, or nothing if that could have left it under 6 mm.
pub spec fn came_from(source: Tile, arrived: [Rider], now: Size) -> Bool {
  was = source.load.first() else return false
  (least, most) = shaves(source.piece)
  if arrived.size == 0 { return was.marble.width - most < 60 }
  arrived.size == 1
    and arrived[0].since == now
    and arrived[0].marble.number == was.marble.number
    and least <= was.marble.width - arrived[0].marble.width <= most
}

// Whether `tile` is what the moves into the first `done` squares make of this square. It loses
// its first marble if that moves, and keeps the rest. Behind them comes the one that moves here.
pub spec fn is_moved(floor: Floor, now: Size, spot: Spot, tile: Tile, done: Int) -> Bool {
  was = floor.tiles[spot]
  is_vacated = has_left(floor, now, spot, done)
  stayed = if is_vacated { was.load[1..] } else { was.load }
  tile.facing == was.facing
    and (if is_vacated { has_carried_one(was.piece, tile.piece) } else { tile.piece == was.piece })
    and stayed.is_prefix_of(tile.load)
    and if spot < done and feeder(floor, now, spot) is some(from) {
      came_from(floor.tiles[from], tile.load[stayed.size..], now)
    } else {
      tile.load.size == stayed.size
    }
}

// The square whose marble moves to this one.
pub spec fn feeder(floor: Floor, now: Size, to: Spot) -> Spot? {
  opaque

  claim every from in 0..grid.spots { (result == from) == moves(floor, now, from, to) }

  for from in 0..grid.spots {
    if moves(floor, now, from, to) { return from }
  }

  none
}

// The cart comes every ten seconds. Claims ask this, and not the code's `cart_ticks`, so that a
// slip in that number can't change them too.
pub spec fn is_cart_due(now: Size) -> Bool { now % 50 == 0 }

// The cart empties every bin, and a junk chute swallows a marble that has crossed it.
pub spec fn is_emptied(tile: Tile, now: Size) -> Bool {
  (tile.piece is :bin(_) and is_cart_due(now))
    or (tile.piece is :junk_chute and is_ready(tile, now))
}

// Whether `tile` is what's left of `was` once the hoppers, the cart and the junk chutes have had
// their turn. New lumps are numbered from `delivered`.
pub spec fn is_served(was: Tile, now: Size, delivered: Size, tile: Tile) -> Bool {
  tile.piece == was.piece
    and tile.facing == was.facing
    and if is_emptied(was, now) {
      tile.load.size == 0
    } else if was.piece is :hopper(feed) and was.load.size == 0 and now * feed % 300 < feed {
      tile.load is [lump]
        and lump.marble.number >= delivered
        and lump.marble.width >= 220
        and lump.since == now
    } else {
      tile.load == was.load
    }
}

// Whether `tile` is what the tick `now` makes of this square.
pub spec fn is_ticked(floor: Floor, now: Size, spot: Spot, tile: Tile) -> Bool {
  was = floor.tiles[spot]
  if was.piece is :hopper(_) and has_left(floor, now, spot, grid.spots) {
    is_served(Tile { ..was, load: [] }, now, floor.delivered, tile)
  } else if was.piece is :hopper(_) or is_emptied(was, now) {
    is_served(was, now, floor.delivered, tile)
  } else {
    is_moved(floor, now, spot, tile, grid.spots)
  }
}
