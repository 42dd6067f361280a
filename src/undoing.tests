import ./fixtures { run_for }
import ./starter

const first_rails = grid.at(5, 1)

// Call this just before the change is made.
fn Works.change_at(self, spot: Spot, is_mending: Bool = false) -> Change {
  Change { spot, before: @layout(), is_mending }
}

fn Works.section(self, spot: Spot) -> Rail {
  :rail(section) = @floor.tiles[spot].piece else panic("there are no rails there")
  section
}

fn Works.run_until_carried(edit self, spot: Spot, marbles: Size) {
  while @section(spot).carried < marbles { @tick() }
}

// A hopper feeds rails that let every lump roll on to a junk chute, so nothing is ever sold.
fn junk_line(carried: rail.Carried) -> Works {
  var floor = Floor.new()
  section = Rail { gap: 170, carried }
  starter.lay(edit floor, 4, 1, :east, [:hopper(60), :rail(section), :scrap])
  Works.new(floor, 1)
}

test "undoing a setting closes the rails that it pushed open, and leaves their wear and charts" {
  var works = Works.new(starter.one_loop(), 1)
  change = works.change_at(first_rails)
  works.adjust(first_rails, 9)
  run_for(edit works, 120s)
  before = copy works
  works.undo(change)
  for (spot, gap) in [(first_rails, 170), (first_rails + 1, 210)] {
    expect before.section(spot).gap == 215 and before.section(spot).carried > 0
    expect works.section(spot) == Rail { ..before.section(spot), gap }
  }

  expect works.cash == before.cash and works.gauges == before.gauges
}

test "undoing a mend adds the old wear to the new, and never pays back more than it cost" {
  (mended, since, carried, cash) = each(
    (95, 0, 95, 150),
    (95, 40, 135, 149),
    (89, 1, 90, 150),  // The mend cost $1, though the rails now lose $2 of their value.
    (450, 450, 450, 142),
  )
  var works = junk_line(mended)
  change = works.change_at(first_rails, is_mending: true)
  works.mend(first_rails)
  works.run_until_carried(first_rails, since)
  works.undo(change)
  expect works.section(first_rails).carried == carried and works.cash == cash
}

test "rails that were removed come back as worn as they were, for what they fetched" {
  var works = junk_line(95)
  change = works.change_at(first_rails)
  works.build(first_rails, :bare, :east)
  run_for(edit works, 30s)
  expect works.cash == 163
  works.undo(change)
  expect works.section(first_rails) == Rail { gap: 170, carried: 95 } and works.cash == 150
}

test "rails that have worn since they were built fetch less, so an undo can be too dear" {
  var works = junk_line(0)
  works.build(first_rails, :hopper, :east)
  works.build(0, :rail, :east)
  expect works.cash == 0
  change = works.change_at(first_rails)
  works.build(first_rails, :rail, :east)
  works.run_until_carried(first_rails, 30)
  before = copy works
  expect works.undo(change) fails :too_dear(136)
  expect works.cash == 135 and works.floor == before.floor
}

test "a piece that's put back keeps the marbles that it has room for, and starts a new chart" {
  var works = junk_line(0)
  change = works.change_at(first_rails)
  works.build(first_rails, :drum, :east)
  run_for(edit works, 30s)
  (load, scrapped) = (copy works.floor.tiles[first_rails].load, works.floor.scrapped)
  expect load.size > 1 and not works.gauges[first_rails].readings.is_empty()
  works.undo(change)
  expect works.floor.tiles[first_rails].load == load[..1]
  expect works.floor.scrapped == scrapped + load.size - 1
  expect works.gauges[first_rails].readings.is_empty()
}
