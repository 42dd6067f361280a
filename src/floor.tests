import ./rail { Rail }

// A hopper feeds rails that open to 13, 17 and 21 mm, each above a bin, and then a belt.
fn sorter() -> Floor {
  var floor = Floor.new()
  floor.place(grid.at(0, 0), :hopper(10), :east)
  for index, gap in [130, 170, 210] {
    floor.place(grid.at(index + 1, 0), :rail(Rail { gap }), :east)
    floor.place(grid.at(index + 1, 1), :bin(:gardener), :east)
  }

  floor.place(grid.at(4, 0), :belt, :east)
  floor
}

// Delivers a marble, passes it on as far as it will go, and returns where it stops.
fn roll(edit floor: Floor, width: Width) -> Spot {
  var spot = grid.at(0, 0)
  expect floor.deliver(spot, width, 0)
  while floor.pass(spot, 0) is some(next) { spot = next }
  spot
}

test "every size of marble drops at the first opening that's wider than it" {
  for width in marble.smallest..=marble.largest {
    var floor = sorter()
    expect roll(edit floor, width) == match width {
      0..=129 => grid.at(1, 1)
      130..=169 => grid.at(2, 1)
      170..=209 => grid.at(3, 1)
      else => grid.at(4, 0)
    }
  }
}

test "a marble waits in its opening above a full bin, and holds up those behind" {
  var floor = sorter()
  for _ in 0..12 { expect roll(edit floor, 150) == grid.at(2, 1) }
  expect roll(edit floor, 150) == grid.at(2, 0)
  expect roll(edit floor, 200) == grid.at(1, 0)
  expect roll(edit floor, 100) == grid.at(0, 0)
  expect not floor.deliver(grid.at(0, 0), 250, 0) and floor.delivered == 15
}

test "a marble waits in an opening that has nothing under it" {
  var floor = sorter()
  floor.place(grid.at(1, 1), :bare, :east)
  expect roll(edit floor, 100) == grid.at(1, 0)
}

test "rails that have carried 30 marbles drop one that was just too wide" {
  var floor = sorter()
  for _ in 0..30 {
    expect roll(edit floor, 170) == grid.at(3, 1)
    floor.clear(grid.at(3, 1))
  }

  expect roll(edit floor, 170) == grid.at(2, 1)
}

test "a marble that crumbles, or whose piece is taken away, is counted as scrap" {
  var floor = sorter()
  bin = roll(edit floor, 100)
  for _ in 0..3 { _ = roll(edit floor, 100) }
  expect not floor.grind(bin, 41) and floor.scrapped == 1
  floor.place(bin, :belt, :south)
  expect floor.scrapped == 3 and floor.tiles[bin].load.size == 1
  floor.place(bin, :bare, :south)
  expect floor.scrapped == 4 and floor.delivered == 4 and floor.sold == 0
}

// Has a marble in each of two bins and on the belt, and has sold one and scrapped one.
fn stocked_sorter() -> Floor {
  var floor = sorter()
  for width in [100, 100, 150, 200, 250] { _ = roll(edit floor, width) }
  floor.clear(grid.at(1, 1), sold: 1)
  floor
}

fn read_back(inventory: Inventory) -> Floor? { bytes.try_decode<Floor>(bytes.encode(inventory)) }

test "a floor is read back as it was written" {
  floor = stocked_sorter()
  expect bytes.try_decode<Floor>(bytes.encode(floor)) == floor
  expect read_back(floor.stand_in()) == floor
}

type Forgery = extra_lump | extra_sale | crowded_belt | on_bare_floor | twin | undelivered | short

test "a floor that breaks a rule isn't read" {
  var forged = stocked_sorter().stand_in()
  (belt, bin) = (grid.at(4, 0), grid.at(2, 1))
  match each(Forgery.all) {
    :extra_lump => forged.delivered += 1
    :extra_sale => forged.sold += 1
    :crowded_belt => {
      rider = forged.tiles[bin].load.remove(0)
      forged.tiles[belt].load.push(rider)
    }
    :on_bare_floor => forged.tiles[belt].piece = :bare
    :twin => forged.tiles[bin].load = forged.tiles[belt].load
    :undelivered => forged.tiles[belt].load[0].marble = Marble.new(forged.delivered, 250)
    :short => _ = forged.tiles.pop()
  }

  expect read_back(forged) is none
}
