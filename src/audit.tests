// An auditor who looks at the floor before and after a change, and follows each marble by its
// number. It's written from the rules in NOTES.md, and uses none of the code that moves marbles.
import ./floor { Floor }
import ./grid { Direction }
import ./piece { Piece }
import ./works { Works }

data Sighting { spot: Int, width: Int }

fn census(floor: Floor) -> Map<Int, Sighting> {
  var found = Map<Int, Sighting>()
  for spot, tile in floor.tiles {
    expect tile.load.size <= room(tile.piece)
    for rider in tile.load {
      expect not found.has(rider.marble.number) and rider.marble.number < floor.delivered
      found[rider.marble.number] = Sighting { spot, width: rider.marble.width }
    }
  }

  expect floor.delivered == found.size + floor.sold + floor.scrapped
  found
}

table room(what: Piece) -> Int {
  :bare    => 0
  :drum(_) => 4
  :bin(_)  => 12
  else     => 1
}

table step(direction: Direction) -> (Int, Int) {
  :north => (0, -1)
  :east  => (1, 0)
  :south => (0, 1)
  :west  => (-1, 0)
}

// Nothing but a tick moves or shaves a marble.
pub fn audit_command(before: Works, after: Works) {
  earlier = census(before.floor)
  for number, sighting in census(after.floor) { expect earlier.get(number) == sighting }
}

pub fn audit_tick(before: Works, after: Works) {
  (earlier, later) = (census(before.floor), census(after.floor))
  for number, now in later {
    if earlier.get(number) is some(was) {
      audit_move(before.floor, was, now)
    } else {
      expect number >= before.floor.delivered and after.floor.tiles[now.spot].piece is :hopper(_)
    }
  }

  // A marble can only leave the floor from a bin, a junk chute or, as crumbs, a drum. The cart's
  // tick is left out, since it also takes marbles that have only just reached their bins.
  for number, was in earlier {
    if not later.has(number) and after.now % works.cart_ticks != 0 {
      what = before.floor.tiles[was.spot].piece
      expect what is :scrap or (what is :drum(_) and was.width < 120)
    }
  }

  expect after.cash >= before.cash
  if after.floor.sold == before.floor.sold { expect after.cash == before.cash }
}

fn audit_move(floor: Floor, was: Sighting, now: Sighting) {
  if now.spot == was.spot {
    expect now.width == was.width
    return
  }

  tile = floor.tiles[was.spot]
  expect if tile.piece is :drum(_) { now.width < was.width } else { now.width == was.width }
  expect floor.tiles[now.spot].load.size < room(floor.tiles[now.spot].piece)

  (across, down) = step(tile.facing)
  moved = (now.spot % 14 - was.spot % 14, now.spot / 14 - was.spot / 14)
  if tile.piece is :rail(section) and was.width < section.gap + section.carried / 30 {
    expect moved == if section.chute is :right { (-down, across) } else { (down, -across) }
  } else {
    expect moved == (across, down) and tile.piece is not :bin(_) | :scrap
  }
}

// Each straight run of rails is set to widen.
pub fn audit_rails(floor: Floor) {
  for spot, tile in floor.tiles {
    (across, down) = step(tile.facing)
    (column, row) = (spot % 14 + across, spot / 14 + down)
    if tile.piece is :rail(section) and 0 <= column < 14 and 0 <= row < 7 {
      next = floor.tiles[row * 14 + column]
      if next.facing == tile.facing and next.piece is :rail(following) {
        expect following.gap >= section.gap
      }
    }
  }
}
