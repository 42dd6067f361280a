// The tests of each part of the works are beside it, and can use the two helpers here.
import ./audit { audit_tick }
import ./fixtures { line, run_for }
import ./starter { lay }

// Builds a piece with one marble on it, which has been there since the tick `since`.
fn put(
  edit floor: Floor,
  spot: Spot,
  what: Piece,
  facing: Direction,
  width: Width,
  since: Size = 0,
) {
  floor.place(spot, :hopper(0), facing)
  expect floor.deliver(spot, width, since)
  floor.place(spot, what, facing)
}

// Builds a piece with marbles of these widths on it. They come by way of a hopper on one side,
// which is then taken away.
fn fill(
  edit floor: Floor,
  spot: Spot,
  what: Piece,
  facing: Direction,
  widths: [Width],
  side: Direction,
) {
  hopper = grid.beside(spot, side) else panic("that side is a wall")
  floor.place(spot, :bin(:gardener), facing)
  floor.place(hopper, :hopper(0), side.opposite())
  for width in widths {
    expect floor.deliver(hopper, width, 0) and floor.pass(hopper, 0) == spot
  }

  floor.place(hopper, :bare, :east)
  floor.place(spot, what, facing)
}

test "the starter sends large marbles round again, and fills its first order by itself" {
  var works = Works.new(starter.one_loop(), each(1, 2, 3))
  run_for(edit works, 48s)
  in_bin = works.floor.tiles[grid.at(6, 2)].load
  expect in_bin.all(rider => 170 <= rider.marble.width < 210)
  expect works.floor.tiles.any(tile => tile.load.any(rider => rider.marble.grinds > 1))
  run_for(edit works, 72s)
  expect works.orders_filled() == 1 and works.cash >= 150 + 20 * 4 + 60
}

// ## The gauges

test "the gauges show how hard a drum works, and the queue behind a blockage" {
  var works = line([:hopper(60), :belt, :drum(:fine), :belt, :junk_chute])
  run_for(edit works, 90s)
  expect works.percent_load(2) == 80 and works.gauges[1].percent_held_up() == 0
  works.build(4, :bare, :east)
  run_for(edit works, 20s)
  expect works.gauges[..4].all(meter => meter.percent_held_up() == 100)
}

test "the gauges account for every marble sold or scrapped, and every dollar" {
  var works = Works.new(starter.one_loop(), each(1, 2, 3))
  run_for(edit works, 60s)
  expect works.gauges.sum(meter => meter.count(:sold)) == works.floor.sold
  expect works.gauges.sum(meter => meter.count(:scrapped)) == works.floor.scrapped
  expect works.income() == works.cash - 150 and works.gauges[grid.at(3, 1)].count(:again) > 0
}

test "a marble that takes over a minute to come round is still charted as coming again" {
  var floor = Floor.new()
  put(edit floor, 0, :belt, :east, 299)
  lay(edit floor, 1, 0, :east, [Piece.drum(:fine); 11])
  lay(edit floor, 12, 0, :south, [:belt])
  lay(edit floor, 12, 1, :west, [Piece.drum(:fine); 12])
  lay(edit floor, 0, 1, :north, [:belt])
  var works = Works.new(floor, 1)
  run_for(edit works, 80s)
  expect works.gauges[0].readings.map(reading => reading.fate) == [:again]
}

// ## Audits of random floors

// A floor that's covered with pieces, most of which face east or south so that marbles get about.
fn tangle(edit rng: random.Rng) -> Floor {
  var floor = Floor.new()
  for spot in 0..grid.spots {
    what: Piece = match rng.below(20) {
      0..=2 => :hopper(60)
      3..=7 => :drum(Grit.all[rng.below(3)])
      8..=11 => :rail(Rail {
        gap: rng.between(150, 300),
        drops_to: rail.Hand.all[rng.below(2)],
        carried: rng.below(451),
      })
      12 => :bin(Customer.all[rng.below(3)])
      13 => :junk_chute
      else => :belt
    }

    floor.place(
      spot,
      what,
      if rng.chance(0.7) {
        [Direction.east, :south][rng.below(2)]
      } else {
        Direction.all[rng.below(4)]
      },
    )
  }

  floor
}

test "the rules hold at every tick, on a floor that's covered at random" (seed: u32) {
  set_time_limit(120s)
  var rng = random.new(seed)
  var works = Works.new(tangle(edit rng), seed)
  for _ in 0..150 {
    before = copy works
    works.tick()
    audit_tick(before, works)
  }
}

// A tangle whose pieces already hold marbles of every size, with more bins, most of them full.
fn crowded_tangle(edit rng: random.Rng) -> Floor {
  plan = tangle(edit rng)
  var floor = Floor.new()
  for spot in 0..grid.spots - 1 {
    what: Piece = if rng.chance(0.15) {
      :bin(Customer.all[rng.below(3)])
    } else {
      plan.tiles[spot].piece
    }

    room = what.kind().room
    count = if rng.chance(0.6) { room } else { rng.below(room + 1) }
    widths = List.filled_by(count, _ => Width(rng.between(marble.smallest, marble.largest)))
    side: Direction = if grid.row_of(spot) < grid.rows - 1 { :south } else { :east }
    fill(edit floor, spot, what, plan.tiles[spot].facing, widths, side)
  }

  floor
}

test "the rules hold on a crowded floor, as the cart comes" (seed: u32) {
  set_time_limit(120s)
  audit_crowded_floor(seed)
}

test "a marble that crumbles on its way into a bin isn't charged as a misfit" {
  // On this floor, the drum on square 71 crumbles one on the cart's tick.
  audit_crowded_floor(1798571769)
}

fn audit_crowded_floor(seed: u32) {
  var rng = random.new(seed)
  var works = Works {
    ..Works.new(crowded_tangle(edit rng), seed),
    now: cart_ticks - rng.between(1, 8),
  }

  // Some orders are about to be filled, and some already are.
  for edit account in works.accounts {
    _ = account.buy(List.filled(rng.below(21), account.order().low))
  }

  for _ in 0..25 {
    before = copy works
    works.tick()
    audit_tick(before, works)
  }
}
