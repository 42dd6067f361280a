import ./fixtures { line, run_for }
import ./starter { lay }

test "a full belt holds up the drum that feeds it, and that holds up the hopper" {
  var works = line([:hopper(60), :belt, :drum(:fine), :belt, :belt])
  run_for(edit works, 60s)
  expect works.floor.tiles[..6].map(tile => tile.load.size) == [1, 1, 4, 1, 1, 0]
  expect works.floor.delivered == 8 and works.floor.scrapped == 0
}

test "a marble waits for a full bin until the cart has been, anywhere on the floor" {
  for spot in 0..grid.spots {
    for facing in Direction.all {
      bin = grid.beside(spot, facing) else continue
      var floor = Floor.new()
      fill(edit floor, bin, :bin(:gardener), :east, [180; 12], facing.opposite())
      put(edit floor, spot, :belt, facing, 190)
      var works = Works { ..Works.new(floor, 1), now: cart_ticks - 2 }
      for _ in 0..2 { works.tick() }
      expect works.floor.tiles[spot].load.size == 1 and works.floor.sold == 12
      works.tick()
      expect works.floor.tiles[bin].load.size == 1 and works.floor.scrapped == 0
    }
  }
}

// The ticks that a marble spends on a piece, when nothing holds it up.
fn ticks_to_cross(what: Piece) -> Size {
  var floor = Floor.new()
  put(edit floor, 0, what, :east, 250)
  floor.place(1, :belt, :east)
  var works = Works.new(floor, 1)
  while works.floor.tiles[1].load.is_empty() and works.now < 100 { works.tick() }
  works.now
}

test ticks_to_cross {
  :hopper(0)                             => 2
  :belt                                  => 2
  :drum(:fine)                           => 15
  :drum(:coarse)                         => 15
  :rail(Rail { gap: 170 })               => 2
  :rail(Rail { gap: 170, carried: 149 }) => 2
  :rail(Rail { gap: 170, carried: 150 }) => 3
  :rail(Rail { gap: 170, carried: 299 }) => 3
  :rail(Rail { gap: 170, carried: 300 }) => 4
  :rail(Rail { gap: 170, carried: 449 }) => 4
  :rail(Rail { gap: 170, carried: 450 }) => 5
}

test "a marble's time on a square carries over to a drum that's built there" {
  (waited, leaves_at) = each((10, 15), (40, 41))
  var floor = Floor.new()
  put(edit floor, 0, :belt, :east, 250)
  var works = Works { ..Works.new(floor, 1), now: waited }
  works.build(0, :drum, :east)
  works.build(1, :belt, :east)
  run_for(edit works, 4s)
  expect works.floor.tiles[1].load is [rider]
    and rider.since == leaves_at
    and rider.marble.width < 250
}

test "a place that's vacated stays empty for a tick, except in a hopper" {
  var floor = Floor.new()
  put(edit floor, 0, :hopper(60), :east, 250)
  put(edit floor, 1, :belt, :east, 250, since: 2)
  floor.place(2, :bin(:gardener), :east)
  var works = Works.new(floor, 1)
  for _ in 0..4 { works.tick() }
  expect works.floor.tiles[..3].map(tile => tile.load.size) == [1, 0, 1]

  // The hopper's next lump is due on the tick that its first one leaves.
  works.tick()
  expect works.floor.tiles[..3].map(tile => tile.load.size) == [1, 1, 1]
}

test "a marble has slipped if only the wear let it drop" {
  worn = Piece.rail(Rail { gap: 170, carried: 60 })
  expect [169, 170, 171, 172].map(width => fate_on(worn, width))
    == [:dropped, :slipped, :slipped, :passed]
}

// ## Grinding

test "a drum shaves off uneven amounts, within its grit's range" {
  grit = each(piece.Grit.all)
  var works = line([:hopper(60), :drum(grit), :belt, :junk_chute]), shaves = Set<Int>()
  for _ in 0..400 {
    before = works.floor.tiles[1].load.first()?.marble
    works.tick()
    if before is some(rough) and works.floor.tiles[2].load.first() is some(rider) {
      if rider.marble.number == rough.number { shaves.add(rough.width - rider.marble.width) }
    }
  }

  expect shaves.size > 5 and shaves.all(shave => grit.least <= shave <= grit.most)
}

test "a marble that goes round for ever crumbles to scrap" {
  var floor = Floor.new()
  lay(edit floor, 0, 0, :east, [:hopper(5), :drum(:coarse)])
  lay(edit floor, 2, 0, :south, [:belt])
  lay(edit floor, 2, 1, :west, [:belt])
  lay(edit floor, 1, 1, :north, [:belt])
  var works = Works.new(floor, 1)
  run_for(edit works, 120s)
  expect works.floor.scrapped >= 7
}

test "a marble that crumbles is charted as scrap on its drum, and doesn't reach the belt" {
  var floor = Floor.new()
  put(edit floor, 0, :drum(:fine), :east, 61)
  floor.place(1, :belt, :east)
  var works = Works.new(floor, 1)
  run_for(edit works, 3s)
  expect works.gauges[0].readings.map(reading => reading.fate) == [:scrapped]
  expect works.floor.scrapped == 1 and works.floor.tiles[1].load.is_empty()
}

// ## The right of way

test "when three marbles want one belt, the one from behind goes first and none is lost" {
  var floor = Floor.new()
  lay(edit floor, 0, 1, :east, [:hopper(5), :belt, :bin(:gardener)])
  lay(edit floor, 1, 0, :south, [:hopper(5)])
  lay(edit floor, 1, 2, :north, [:hopper(5)])
  var works = Works.new(floor, 1)
  run_for(edit works, 15s)
  expect works.floor.tiles[grid.at(2, 1)].load.map(rider => rider.marble.number) == [1, 0, 2]
}

// A piece on one side of a square, whose marble has been on it for `ticks`.
data Rival { side: Direction, what: Piece = :belt, ticks: Size }

// The side whose marble gets the square in the middle.
fn winner(middle: Piece, facing: Direction, rivals: [Rival]) -> Direction? {
  (spot, now) = (grid.at(5, 3), 101)
  var floor = Floor.new()
  floor.place(spot, middle, facing)
  for rival in rivals {
    from = grid.at(5 + rival.side.across, 3 + rival.side.down)
    put(edit floor, from, rival.what, rival.side.opposite(), 250, since: now - rival.ticks)
  }

  var works = Works { ..Works.new(floor, 1), now: now - 1 }
  works.tick()
  rivals[(try works.floor.tiles[spot].load.first()).marble.number].side
}

test "a marble from straight behind goes first, however long another has waited" {
  (what, facing) = (each(Piece.belt, :drum(:fine)), each(Direction.all))
  beside = Rival { side: each(facing.left(), facing.right()), ticks: 90 }
  behind = facing.opposite()
  expect winner(what, facing, [beside, Rival { side: behind, ticks: 2 }]) == behind

  // It doesn't keep the square until it's ready for it.
  expect winner(what, facing, [beside, Rival { side: behind, ticks: 1 }]) == beside.side
}

test "from the sides, the marble that has been on its own square longest goes first" {
  side = each(Direction.north, :south)
  rivals = [Rival { side, ticks: 21 }, Rival { side: side.opposite(), ticks: 20 }]
  expect winner(:belt, :east, rivals) == side
}

test "the time that a marble tumbled in a drum counts toward its turn" {
  // The drum's marble has been held up for 39 ticks, after tumbling for 15.
  drum = Rival { side: each(Direction.north, :south), what: :drum(:fine), ticks: 15 + 39 }
  belt = drum.side.opposite()
  expect winner(:belt, :east, [drum, Rival { side: belt, ticks: 2 + 51 }]) == drum.side
  expect winner(:belt, :east, [drum, Rival { side: belt, ticks: 2 + 52 }]) == :north
  expect winner(:belt, :east, [drum, Rival { side: belt, ticks: 2 + 53 }]) == belt
}

test "a tie goes to the first side, clockwise from the top" {
  (facing, sides) = each(
    (Direction.east, [Direction.south, :east, :north]),
    (Direction.north, [Direction.west, :east, :north]),
    (Direction.south, [Direction.west, :south, :east]),
  )
  rivals = sides.map(side => Rival { side, ticks: 9 })
  expect winner(:bin(:jeweler), facing, rivals) == sides[2]
  expect winner(:bin(:jeweler), facing, rivals[..2]) == sides[1]
}

test "a junk chute shares itself between a belt and a hopper, whichever way it was laid" {
  var floor = Floor.new()
  lay(edit floor, 0, 1, :east, [:hopper(60), :belt])
  lay(edit floor, 1, 2, :north, [:hopper(60)])
  lay(edit floor, 2, 0, :south, [:hopper(60)])
  lay(edit floor, 2, 1, each(Direction.all), [:junk_chute])
  var works = Works.new(floor, 1)
  run_for(edit works, 120s)
  (belt, hopper) = (works.gauges[grid.at(1, 1)], works.gauges[grid.at(2, 0)])
  expect (belt.count(:passed), hopper.count(:passed)) == (50, 50)
}

test "marbles enter a bin by how long they've waited and then clockwise, however it was laid" {
  (head_start, expected) =
    each((0, [Direction.north, :east, :south, :west]), (1, [Direction.south, :north, :east, :west]))
  var floor = Floor.new()
  floor.place(grid.at(5, 3), :bin(:gardener), each(Direction.all))
  for side in Direction.all {
    since = if side is :south { 1 - head_start } else { 1 }
    put(edit floor, grid.at(5 + side.across, 3 + side.down), :belt, side.opposite(), 180, since)
  }

  var works = Works { ..Works.new(floor, 1), now: 5 }
  run_for(edit works, 1s)
  entered = works.floor.tiles[grid.at(5, 3)].load
  expect entered.map(rider => Direction.all[rider.marble.number]) == expected
}
