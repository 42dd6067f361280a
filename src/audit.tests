// An auditor who looks at the floor before and after a change, and follows each marble by its
// number. It's written from the rules in NOTES.md, and uses none of the code that moves marbles.
import ./app { Command }
import ./floor { Floor, Tile }
import ./grid { Direction }
import ./marble { Marble }
import ./piece { Customer, Piece }
import ./rail { Rail }
import ./works { Works }

data Sighting { spot: Int, width: Int }

fn census(floor: Floor) -> Map<Int, Sighting> {
  var found = Map<Int, Sighting>()
  for spot, tile in floor.tiles {
    expect tile.load.size <= room(tile.piece)
    for rider in tile.load {
      expect not found.has(rider.marble.number) and rider.marble.number < floor.delivered
      found[rider.marble.number] = Sighting { spot, width: rider.marble.width }
    }
  }

  expect floor.delivered == found.size + floor.sold + floor.scrapped
  found
}

table room(what: Piece) -> Int {
  :bare    => 0
  :drum(_) => 4
  :bin(_)  => 12
  else     => 1
}

table step(direction: Direction) -> (Int, Int) {
  :north => (0, -1)
  :east  => (1, 0)
  :south => (0, 1)
  :west  => (-1, 0)
}

// Nothing but a tick moves or shaves a marble, and a command takes away just those that it should.
pub fn audit_command(before: Works, after: Works, command: Command, cursor: Int) {
  earlier = census(before.floor)
  for number, sighting in census(after.floor) { expect earlier.get(number) == sighting }

  swept = if command is :sweep { ring_or_square(before.floor, cursor) } else { [] }
  for spot, was in before.floor.tiles {
    tile = after.floor.tiles[spot]
    is_collected = command is :next_order(customer)
      and was.piece == :bin(customer)
      and after.account(customer).stage > before.account(customer).stage
    kept = if swept.has(spot) or is_collected { 0 } else { room(tile.piece) }
    expect tile.load == was.load.first_items(kept)
    expect spot == cursor or (tile.piece.kind() == was.piece.kind() and tile.facing == was.facing)
  }

  if command is :next_order(customer)
      and after.account(customer).stage > before.account(customer).stage {
    expect after.cash == before.cash + surplus_pay(before, customer)
  } else {
    // `audit_undo` works out an undo's money.
    expect (command is :undo or worth(after) == worth(before))
      and after.floor.sold == before.floor.sold
  }
}

// The works just before and just after a command that was given at `spot`.
pub data Deed { spot: Int, before: Works, after: Works }

fn is_same_piece(one: Tile, other: Tile) -> Bool {
  one.piece == other.piece and (one.facing == other.facing or one.piece is :bare)
}

pub fn Deed.is_change(self) -> Bool {
  any spot in 0..98 {
    not is_same_piece(@before.floor.tiles[spot], @after.floor.tiles[spot])
  }
}

// Takes back just what `change` altered, and expects `undo` to have done the same. Returns false if
// that's too dear, and then expects it to have done nothing.
pub fn audit_undo(change: Deed, undo: Deed) -> Bool {
  var tiles = copy undo.before.floor.tiles, refund = 0
  for spot, was in change.before.floor.tiles {
    (left, present) = (change.after.floor.tiles[spot], tiles[spot].piece)
    if is_same_piece(was, left) { continue }
    tiles[spot].facing = was.facing
    tiles[spot].piece = match (was.piece, left.piece, present) {
      (:rail(first), :rail(second), :rail(third)) =>
        :rail(Rail { ..first, carried: min(first.carried + third.carried - second.carried, 450) })
      else => was.piece
    }

    refund += value(present) - value(tiles[spot].piece)
  }

  cash = undo.before.cash + min(refund, change.before.cash - change.after.cash)
  if cash < 0 {
    expect undo.after.floor == undo.before.floor and undo.after.cash == undo.before.cash
    return false
  }

  expect undo.after.cash == cash and worth(undo.after) <= worth(undo.before)
  for spot, tile in tiles { expect is_same_piece(undo.after.floor.tiles[spot], tile) }
  true
}

// What a customer whose order is filled pays for all their bins.
fn surplus_pay(works: Works, customer: Customer) -> Int {
  order = works.account(customer).order()
  var total = 0
  for tile in works.floor.tiles.filter(tile => tile.piece == :bin(customer)) {
    fits = tile.load.count(rider => order.low <= rider.marble.width < order.high)
    total += max(fits * (order.price / 2) - 2 * (tile.load.size - fits), 0)
  }

  total
}

// The locked loop that a square is in, or else just that square.
fn ring_or_square(floor: Floor, start: Int) -> List<Int> {
  var ring: List<Int> = [start]
  for _ in 0..98 {
    next = next_square(floor, ring[ring.size - 1]) else break
    if floor.tiles[next].load.size < room(floor.tiles[next].piece) { break }
    if next == start { return ring }
    ring.push(next)
  }

  [start]
}

// The player's cash, and what their pieces would fetch.
fn worth(works: Works) -> Int {
  works.cash + works.floor.tiles.sum(tile => value(tile.piece))
}

fn value(what: Piece) -> Int {
  match what {
    :bare => 0
    :hopper(_) => 150
    :belt => 2
    :drum(_) => 60
    :rail(section) => 15 - (section.carried / 30 + 1) / 2
    :bin(_) => 25
    :junk_chute => 5
  }
}

pub fn audit_tick(before: Works, after: Works) {
  (earlier, later) = (census(before.floor), census(after.floor))
  for number, now in later {
    if earlier.get(number) is some(was) {
      audit_move(before.floor, was, now)
    } else {
      expect number >= before.floor.delivered and after.floor.tiles[now.spot].piece is :hopper(_)
    }
  }

  audit_fates(before, after, later)
  for spot in 0..98 { audit_square(before, after, spot) }

  expect after.cash >= before.cash
  if after.floor.sold == before.floor.sold { expect after.cash == before.cash }
}

// The sides of a square, in the order that settles a tie.
const clockwise: [Direction; 4] = [:north, :east, :south, :west]

fn neighbor(spot: Int, offset: (Int, Int)) -> Int? {
  (column, row) = (spot % 14 + offset.0, spot / 14 + offset.1)
  if 0 <= column < 14 and 0 <= row < 7 { row * 14 + column } else { none }
}

// The way ahead and the way down, for the pieces that have them.
fn ways_out(tile: Tile) -> List<(Int, Int)> {
  (across, down) = step(tile.facing)
  match tile.piece {
    :rail(section) => [
      (across, down),
      if section.drops_to is :right { (-down, across) } else { (down, -across) },
    ]
    :hopper(_) | :belt | :drum(_) => [(across, down)]
    :bare | :bin(_) | :junk_chute => []
  }
}

fn is_ready(tile: Tile, now: Int) -> Bool {
  stay = match tile.piece {
    :drum(_) => 15
    :rail(section) => 2 + section.carried / 150
    else => 2
  }

  tile.load.first() is some(rider) and rider.since + stay <= now
}

// The square that the first marble here has to go to, if it has a way in.
fn next_square(floor: Floor, from: Int) -> Int? {
  tile = floor.tiles[from]
  width = (try tile.load.first()).marble.width
  drops = tile.piece is :rail(section) and width < section.gap + section.carried / 30
  way = try ways_out(tile).get(if drops { 1 } else { 0 })
  to = try neighbor(from, way)
  next = floor.tiles[to]
  if next.piece is :bare | :hopper(_) or ways_out(next).has((-way.0, -way.1)) { none } else { to }
}

// The same, if the marble is ready and the square has room.
fn wanted_square(floor: Floor, from: Int, now: Int) -> Int? {
  to = try next_square(floor, from)
  has_room = floor.tiles[to].load.size < room(floor.tiles[to].piece)
  if has_room and is_ready(floor.tiles[from], now) { to } else { none }
}

// The square whose marble has the right of way into this one.
fn feeder(floor: Floor, to: Int, now: Int) -> Int? {
  (across, down) = step(floor.tiles[to].facing)
  has_behind = floor.tiles[to].piece is not :bin(_) | :junk_chute
  var best: Int? = none
  for side in clockwise {
    from = neighbor(to, step(side)) else continue
    if wanted_square(floor, from, now) != to { continue }
    if has_behind and step(side) == (-across, -down) { return from }
    if best is some(rival) and floor.tiles[rival].load[0].since <= floor.tiles[from].load[0].since {
      continue
    }

    best = from
  }

  best
}

// The square that the first marble here moves to on this tick, if it moves.
fn move_from(floor: Floor, from: Int, now: Int) -> Int? {
  to = try wanted_square(floor, from, now)
  if feeder(floor, to, now) == from { to } else { none }
}

// The square that the first marble here waits for on this tick, if it's ready and can't move.
pub fn awaited_square(floor: Floor, from: Int, now: Int) -> Int? {
  is_waiting = is_ready(floor.tiles[from], now) and move_from(floor, from, now) is none
  if is_waiting { next_square(floor, from) } else { none }
}

// The squares whose marbles will never move unless the player steps in. It starts from every
// square that has a marble to pass on, and strikes out those that have a way forward.
pub fn stopped_squares(floor: Floor) -> List<Int> {
  var stopped = List.filled_by(98, spot => spot)
  stopped.retain(spot => floor.tiles[spot].piece is not :bin(_) | :junk_chute)
  stopped.retain(spot => not floor.tiles[spot].load.is_empty())
  loop {
    left = stopped.filter(
      spot => next_square(floor, spot) is not some(to)
        or (stopped.has(to) and floor.tiles[to].load.size == room(floor.tiles[to].piece))
    )
    if left == stopped { return stopped }
    stopped = left
  }
}

table shaves(what: Piece) -> (Int, Int) {
  :drum(:fine)   => (2, 10)
  :drum(:medium) => (8, 30)
  :drum(:coarse) => (20, 60)
  else           => (0, 0)
}

// The width of a marble that has just left this square, or none if it crumbled. A drum's shave is
// random, and the cart may have taken the marble already, so that's read from the drum's chart.
fn width_on_leaving(after: Works, spot: Int, stone: Marble) -> Int? {
  what = after.floor.tiles[spot].piece
  if what is not :drum(_) { return stone.width }

  (least, most) = shaves(what)
  reading = after.gauges[spot].readings.last() else panic("the drum's chart missed a marble")
  expect reading.at == after.now and reading.number == stone.number
  if reading.fate is :scrapped {
    expect stone.width - most < 60
    return none
  }

  expect least <= stone.width - reading.width <= most
  reading.width
}

// Works out where each marble has to be after the tick, and which of those that left were sold.
fn audit_fates(before: Works, after: Works, later: Map<Int, Sighting>) {
  (floor, now) = (before.floor, before.now + 1)
  var loads = List.filled(98, Load {})
  for spot, tile in floor.tiles {
    for place, rider in tile.load {
      found = later.get(rider.marble.number)
      to = if place == 0 { move_from(floor, spot, now) else spot } else { spot }
      left: Int? = if to == spot {
        rider.marble.width
      } else {
        width_on_leaving(after, spot, rider.marble)
      }

      width = left else {
        expect found is none
        continue
      }

      if floor.tiles[to].piece is :bin(customer) and now % 50 == 0 {
        expect found is none
        order = before.account(customer).order()
        loads[to].size += 1
        if order.low <= width < order.high { loads[to].fits += 1 }
      } else if tile.piece is :junk_chute and is_ready(tile, now) {
        expect found is none
      } else {
        expect found == Sighting { spot: to, width }
      }
    }
  }

  expect after.now == now and after.floor.sold - floor.sold == loads.sum(load => load.fits)
  audit_pay(before, after, loads)
}

// What the cart took from one square.
data Load { size: Int = 0, fits: Int = 0 }

// Pays for the loads a marble at a time, and expects the same cash and the same progress.
fn audit_pay(before: Works, after: Works, loads: [Load]) {
  var cash = Int(before.cash), shipped = before.accounts.map(account => Int(account.shipped))
  for spot, load in loads {
    :bin(customer) = before.floor.tiles[spot].piece else continue
    order = before.account(customer).order()
    var pay = -2 * (load.size - load.fits)
    for _ in 0..load.fits {
      if shipped[Int(customer)] == order.count {
        pay += order.price / 2
      } else {
        pay += order.price
        shipped[Int(customer)] += 1
        if shipped[Int(customer)] == order.count { cash += order.bonus }
      }
    }

    cash += max(pay, 0)
  }

  expect after.cash == cash and after.accounts.map(account => Int(account.shipped)) == shipped
  expect after.accounts.map(account => account.stage)
    == before.accounts.map(account => account.stage)
}

// Checks a square's piece, its queue and any new lump.
fn audit_square(before: Works, after: Works, spot: Int) {
  (was, tile) = (before.floor.tiles[spot], after.floor.tiles[spot])
  has_moved = move_from(before.floor, spot, after.now) is not none
  expect tile.facing == was.facing
  expect tile.piece == match was.piece {
    :rail(section) if has_moved => :rail(Rail { ..section, carried: min(section.carried + 1, 450) })
    else => was.piece
  }

  // Those that stay keep their order and their times, and one that arrives goes last.
  stayed = was.load[if has_moved { 1 } else { 0 }..]
  if tile.load.is_empty() and tile.piece is :bin(_) | :junk_chute { return }
  expect tile.load.first_items(stayed.size) == stayed
  arrived = tile.load[stayed.size..]
  expect arrived.all(rider => rider.since == after.now)

  if tile.piece is :hopper(feed) {
    is_due = after.now * feed / 300 > before.now * feed / 300
    expect arrived.size == if is_due and stayed.is_empty() { 1 } else { 0 }
    expect arrived.all(rider => rider.marble.width >= 220)
  }
}

fn audit_move(floor: Floor, was: Sighting, now: Sighting) {
  if now.spot == was.spot {
    expect now.width == was.width
    return
  }

  tile = floor.tiles[was.spot]
  expect if tile.piece is :drum(_) { now.width < was.width } else { now.width == was.width }
  expect floor.tiles[now.spot].load.size < room(floor.tiles[now.spot].piece)

  (across, down) = step(tile.facing)
  moved = (now.spot % 14 - was.spot % 14, now.spot / 14 - was.spot / 14)
  if tile.piece is :rail(section) and was.width < section.gap + section.carried / 30 {
    expect moved == if section.drops_to is :right { (-down, across) } else { (down, -across) }
  } else {
    expect moved == (across, down) and tile.piece is not :bin(_) | :junk_chute
  }
}

// Each straight run of rails is set to widen.
pub fn audit_rails(floor: Floor) {
  for spot, tile in floor.tiles {
    (across, down) = step(tile.facing)
    (column, row) = (spot % 14 + across, spot / 14 + down)
    if tile.piece is :rail(section) and 0 <= column < 14 and 0 <= row < 7 {
      next = floor.tiles[row * 14 + column]
      if next.facing == tile.facing and next.piece is :rail(following) {
        expect following.gap >= section.gap
      }
    }
  }
}
