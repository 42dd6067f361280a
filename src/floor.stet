// Where every piece and every marble is. Only this module can move a marble, so the rules that are
// claimed here hold whatever the rest of the program does.
part proofs/floor_bytes

import bytes { Bytes }
import ./grid { Direction, Spot }
import ./marble { Marble, Width }
import ./piece { Kind, Piece }
import ./rules

// A marble on a tile. It arrived at the tick `since`, by a step in the direction `last_step`.
pub data Rider { marble: Marble, since: Size, last_step: Direction? = none }

// Saves know that by its first name.
pub Rider is Bytes { last_step as "heading" }

// The first marble of the load is the next to leave.
pub data Tile { piece: Piece = :bare, facing: Direction = :east, load: List<Rider> = [] }

pub fn Tile.has_room(self) -> Bool { @load.size < @piece.kind().room }

// The way that the next marble has to leave.
pub fn Tile.exit(self) -> Direction? { @piece.exit(@facing, (try @load.first()).marble.width) }

pub type Floor {
  pub readonly tiles: List<Tile>,
  pub readonly delivered: Size = 0,
  pub readonly sold: Size = 0,
  pub readonly scrapped: Size = 0,
} where tiles.size == grid.spots
  // Every lump delivered is on a tile, sold or scrapped.
  claim @delivered == @tiles.sum(tile => tile.load.size) + @sold + @scrapped

  // Nothing holds more than it has room for, and bare floor holds nothing.
  claim every tile in @tiles { tile.load.size <= tile.piece.kind().room }

  // Each lump gets its own number, and no marble is in two places.
  claim every number: Size {
    @copies_of(number) <= if number < @delivered { 1 } else { 0 }
  }

  // No marble ever grows, or comes back once it has left.
  claim every method { none_grew(old self, self) }

pub spec fn Floor.copies_of(self, number: Size) -> Int { copies_among(@tiles, number) }

spec fn copies_among(tiles: [Tile], number: Size) -> Int {
  tiles.sum(tile => tile.load.count(rider => rider.marble.number == number))
}

// The width of the marble with this number, wherever it is, or 0 if it isn't on the floor.
pub spec fn Floor.width_of(self, number: Size) -> Int {
  @tiles.sum(tile => tile.load.sum(rider => if rider.marble.number == number {
    rider.marble.width
  } else {
    0
  }))
}

pub spec fn none_grew(before: Floor, after: Floor) -> Bool {
  after.delivered >= before.delivered
    and every number in 0..before.delivered { after.width_of(number) <= before.width_of(number) }
}

// Whether every square but this one is just as it was.
pub spec fn only_changed(before: Floor, after: Floor, spot: Spot) -> Bool {
  every other in 0..grid.spots { other == spot or after.tiles[other] == before.tiles[other] }
}

pub fn Floor.new() -> Floor { Floor { tiles: List.filled(grid.spots, Tile {}) } }

// A floor as a save describes it, which may break any of the claims above.
pub data Inventory { tiles: List<Tile>, delivered: Size, sold: Size, scrapped: Size }

Inventory is Bytes
pub Floor is Bytes

pub Floor is StandIn {
  is_lossless = true

  fn stand_in(self) -> Inventory {
    Inventory { tiles: @tiles, delivered: @delivered, sold: @sold, scrapped: @scrapped }
  }

  fn from_stand_in(take inventory: Inventory) -> Floor? {
    Inventory { tiles, delivered, sold, scrapped } = take inventory
    if tiles.size != grid.spots { return none }
    if tiles.any(tile => tile.load.size > tile.piece.kind().room) { return none }
    if delivered != tiles.sum(tile => tile.load.size) + sold + scrapped { return none }
    if not has_distinct_marbles(tiles, delivered) { return none }
    Floor { tiles, delivered, sold, scrapped }
  }
}

// Whether each marble is one that was delivered, and is in just one place.
fn has_distinct_marbles(tiles: [Tile], delivered: Size) -> Bool {
  claim result == every number: Size {
    copies_among(tiles, number) <= if number < delivered { 1 } else { 0 }
  }

  var seen = Set<Size>()
  for spot, tile in tiles {
    for place, rider in tile.load {
      invariant every number: Size {
        copies_among(tiles[..spot], number)
            + tile.load[..place].count(earlier => earlier.marble.number == number)
          == if seen.has(number) { 1 } else { 0 }
      }

      if rider.marble.number >= delivered or not seen.add(rider.marble.number) { return false }
    }
  }

  true
}

// Where the lumps are, as the player is told.
pub data Tally { on_belts: Int, in_machines: Int, in_bins: Int, sold: Int, scrapped: Int }

pub fn Floor.tally(self) -> Tally {
  // Every lump delivered is in just one of the five counts.
  claim @delivered
    == result.on_belts + result.in_machines + result.in_bins + result.sold + result.scrapped
  claim result.on_belts == @tiles.sum(tile => if tile.piece is :belt { tile.load.size } else { 0 })
  claim result.in_bins == @tiles.sum(tile => if tile.piece is :bin(_) { tile.load.size } else { 0 })
  claim result.sold == @sold and result.scrapped == @scrapped

  Tally {
    on_belts: @held_by([:belt]),
    in_machines: @held_by([:hopper, :drum, :rail, :junk_chute]),
    in_bins: @held_by([:bin]),
    sold: @sold,
    scrapped: @scrapped,
  }
}

fn Floor.held_by(self, kinds: [Kind]) -> Int {
  @tiles.sum(tile => if kinds.has(tile.piece.kind()) { tile.load.size } else { 0 })
}

// Puts a piece in place of whatever was there. Marbles that it has no room for are scrapped.
pub fn Floor.place(edit self, spot: Spot, piece: Piece, facing: Direction) {
  claim @tiles[spot].piece == piece and @tiles[spot].facing == facing
  claim @tiles[spot].load == (old @tiles)[spot].load.first_items(piece.kind().room)
  claim only_changed(old self, self, spot)

  edit tile = @tiles[spot]
  room = piece.kind().room
  @scrapped += max(tile.load.size - room, 0)
  tile.load.truncate(room)
  tile.piece = piece
  tile.facing = facing
}

// Puts a new lump in a hopper. Returns false if there's no hopper there, or it's full.
pub fn Floor.deliver(edit self, spot: Spot, width: Width, now: Size) -> Bool {
  claim result == ((old @tiles)[spot].piece is :hopper(_) and (old @tiles)[spot].load.is_empty())
  claim @delivered == old @delivered + if result { 1 } else { 0 }
  claim if not result { self == old self }

  // The lump has the next number, and nothing else changes.
  claim if result {
    lump = Rider { marble: Marble.new(old @delivered, width), since: now }
    @tiles[spot] == Tile { ..(old @tiles)[spot], load: [lump] }
  }

  claim only_changed(old self, self, spot) and @sold == old @sold and @scrapped == old @scrapped

  if @tiles[spot].piece is not :hopper(_) or not @tiles[spot].has_room() { return false }
  @tiles[spot].load.push(Rider { marble: Marble.new(@delivered, width), since: now })
  @delivered += 1
  true
}

// The square that a marble leaving by this side would enter, if the piece there takes it.
pub fn Floor.outlet(self, from: Spot, side: Direction) -> Spot? {
  to = try grid.beside(from, side)
  if @tiles[to].piece.has_entrance(@tiles[to].facing, side.opposite()) { to } else { none }
}

// The square that the next marble here has to go to, whether or not there's room.
pub fn Floor.destination(self, from: Spot) -> Spot? {
  claim result == rules.next_square(self, from)

  @outlet(from, try @tiles[from].exit())
}

// The ring of full squares that this one is in, each waiting for the next, if it's in one.
pub fn Floor.locked_ring(self, start: Spot) -> List<Spot>? {
  var ring = List<Spot>(), spot = start
  while not ring.has(spot) {
    if @tiles[spot].has_room() { return none }
    ring.push(spot)
    spot = try @destination(spot)
  }

  if spot == start { ring } else { none }
}

// Whether the next marble here can never move, because full squares lead from it to a dead end or
// round a ring.
pub fn Floor.is_stopped(self, start: Spot) -> Bool {
  var spot = start
  for _ in 0..grid.spots {
    if @tiles[spot].exit() is none { return false }
    spot = @destination(spot) else return true
    if @tiles[spot].has_room() { return false }
  }

  true
}

// Moves the next marble on by one square, and returns that square. Returns none if it has to wait.
pub fn Floor.pass(edit self, from: Spot, now: Size) -> Spot? {
  // It moves just when there's somewhere to go that isn't full, and otherwise nothing changes.
  claim (result is not none)
    == ((old self).destination(from) is some(to) and (old @tiles)[to].has_room())
  claim if result is none { self == old self }

  // The same marble arrives, behind any that were there, and no other moves.
  claim if result is some(to) {
    @tiles[from].load == (old @tiles)[from].load[1..]
      and @tiles[to].load.size == (old @tiles)[to].load.size + 1
      and @tiles[to].load[..@tiles[to].load.size - 1] == (old @tiles)[to].load
      and @tiles[to].load[@tiles[to].load.size - 1].marble == (old @tiles)[from].load[0].marble
      and every other in 0..grid.spots {
        other == from or other == to or @tiles[other] == (old @tiles)[other]
      }
  }

  // On rails, it drops if the opening is wider than it is, and otherwise rolls straight on.
  claim if result is some(to) and (old @tiles)[from].piece is :rail(section) {
    facing = (old @tiles)[from].facing
    is_wide_enough = section.opening() > (old @tiles)[from].load[0].marble.width
    grid.beside(from, if is_wide_enough { section.drop_side(facing) } else { facing }) == to
  }

  way = try @tiles[from].exit()
  to = try @outlet(from, way)
  if not @tiles[to].has_room() { return none }

  rider = @tiles[from].load.remove(0)
  @tiles[to].load.push(Rider { marble: rider.marble, since: now, last_step: way })
  if edit @tiles[from].piece is :rail(section) { section = section.worn_by(1) }
  to
}

// Shaves the next marble here. Returns false if it crumbled, and so was scrapped.
pub fn Floor.grind(edit self, spot: Spot, shave: Size) -> Bool {
  require not @tiles[spot].load.is_empty()

  spec was = (old @tiles)[spot]
  claim result == (was.load[0].marble.width - shave >= marble.smallest)
  claim if result {
    @tiles[spot].load[0].marble.width == was.load[0].marble.width - shave
      and @tiles[spot].load[0].marble.number == was.load[0].marble.number
      and @tiles[spot].load[1..] == was.load[1..]
      and @scrapped == old @scrapped
  } else {
    @tiles[spot].load == was.load[1..] and @scrapped == old @scrapped + 1
  }

  // No other marble changes, and no piece does.
  claim only_changed(old self, self, spot) and @sold == old @sold
  claim @tiles[spot].piece == was.piece and @tiles[spot].facing == was.facing

  if @tiles[spot].load[0].marble.grind(shave) { return true }
  _ = @tiles[spot].load.remove(0)
  @scrapped += 1
  false
}

// Empties a tile. `sold` of its marbles are counted as sold, and the rest as scrap.
pub fn Floor.clear(edit self, spot: Spot, sold: Size = 0) {
  require sold <= @tiles[spot].load.size

  claim @tiles[spot] == Tile { ..(old @tiles)[spot], load: [] } and @sold == old @sold + sold
  claim @delivered == old @delivered
  claim only_changed(old self, self, spot)

  @sold += sold
  @scrapped += @tiles[spot].load.size - sold
  @tiles[spot].load.clear()
}
