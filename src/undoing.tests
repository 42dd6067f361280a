import ./app
import ./fixtures { gaps, run_for }
import ./player { Player, count_after, paused_player }
import ./starter
import ./typing { enter, escape }

const first_rails = grid.at(5, 1)

// Call this just before the change is made.
fn Works.change_at(self, spot: Spot, is_mending: Bool = false) -> Change {
  Change { spot, before: @layout(), is_mending }
}

fn Works.section(self, spot: Spot) -> Rail {
  :rail(section) = @floor.tiles[spot].piece else panic("there are no rails there")
  section
}

fn Works.run_until_carried(edit self, spot: Spot, marbles: Size) {
  while @section(spot).carried < marbles { @tick() }
}

// A hopper feeds rails that let every lump roll on to a junk chute, so nothing is ever sold.
fn junk_line(carried: rail.Carried) -> Works {
  var floor = Floor.new()
  section = Rail { gap: 170, carried }
  starter.lay(edit floor, 4, 1, :east, [:hopper(60), :rail(section), :junk_chute])
  Works.new(floor, 1)
}

test "undoing a setting closes the rails that it pushed open, and leaves their wear and charts" {
  var works = Works.new(starter.one_loop(), 1)
  change = works.change_at(first_rails)
  works.adjust(first_rails, 9)
  run_for(edit works, 120s)
  before = copy works
  works.undo(change)
  for (spot, gap) in [(first_rails, 170), (first_rails + 1, 210)] {
    expect before.section(spot).gap == 215 and before.section(spot).carried > 0
    expect works.section(spot) == Rail { ..before.section(spot), gap }
  }

  expect works.cash == before.cash and works.gauges == before.gauges
}

test "undoing a mend adds the old wear to the new, and never pays back more than it cost" {
  (mended, since, carried, cash) = each(
    (95, 0, 95, 150),
    (95, 40, 135, 149),
    (89, 1, 90, 150),  // The mend cost $1, though the rails now lose $2 of their value.
    (450, 450, 450, 142),
  )
  var works = junk_line(mended)
  change = works.change_at(first_rails, is_mending: true)
  works.mend(first_rails)
  works.run_until_carried(first_rails, since)
  works.undo(change)
  expect works.section(first_rails).carried == carried and works.cash == cash
}

test "rails that were removed come back as worn as they were, for what they fetched" {
  var works = junk_line(95)
  change = works.change_at(first_rails)
  works.build(first_rails, :bare, :east)
  run_for(edit works, 30s)
  expect works.cash == 163
  works.undo(change)
  expect works.section(first_rails) == Rail { gap: 170, carried: 95 } and works.cash == 150
}

test "rails that have worn since they were built fetch less, so an undo can be too dear" {
  var works = junk_line(0)
  works.build(first_rails, :hopper, :east)
  works.build(0, :rail, :east)
  expect works.cash == 0
  change = works.change_at(first_rails)
  works.build(first_rails, :rail, :east)
  works.run_until_carried(first_rails, 30)
  before = copy works
  expect works.undo(change) fails :too_dear(136)
  expect works.cash == 135 and works.floor == before.floor
}

test "a piece that's put back keeps the marbles that it has room for, and starts a new chart" {
  var works = junk_line(0)
  change = works.change_at(first_rails)
  works.build(first_rails, :drum, :east)
  run_for(edit works, 30s)
  (load, scrapped) = (copy works.floor.tiles[first_rails].load, works.floor.scrapped)
  expect load.size > 1 and not works.gauges[first_rails].readings.is_empty()
  works.undo(change)
  expect works.floor.tiles[first_rails].load == load[..1]
  expect works.floor.scrapped == scrapped + load.size - 1
  expect works.gauges[first_rails].readings.is_empty()
}

// ## By the key

// Presses u, and expects it to leave this much cash.
fn expect_undo(edit player: Player, cash: Int) {
  player.press("u")
  expect player.reply() == "Undone." and player.screen().contains("THE MARBLE WORKS   ${cash} ")
}

fn expect_nothing_to_undo(edit player: Player) {
  before = player.screen()
  player.press("u")
  expect player.reply() == "Nothing to undo."
    and player.screen().lines()[..21] == before.lines()[..21]
}

test "u puts back rails that were removed" {
  var player = paused_player()
  player.press("x")
  expect player.game.works.cash == 165
  expect_undo(edit player, 150)
  expect player.square(grid.at(5, 1)) == ["═══→", "▼17 "]
  expect_nothing_to_undo(edit player)
}

test "u closes the rails that a change pushed open, as far back as ten changes" {
  var player = paused_player()
  player.press("+".repeat(11))
  expect gaps(player.game.works) == [225, 225]
  for (presses, expected) in [(1, [220, 220]), (2, [210, 210]), (7, [175, 210])] {
    for _ in 0..presses { expect_undo(edit player, 150) }
    expect gaps(player.game.works) == expected
  }

  expect_nothing_to_undo(edit player)
  expect gaps(player.game.works) == [175, 210]
}

test "u goes back to the square, and brings back a replaced piece with its setting" {
  var player = paused_player()
  player.press("<<b+>>>")
  expect player.game.works.cash == 185
  expect_undo(edit player, 185)
  expect player.game.cursor == grid.at(3, 1) and player.screen().contains("Bin for A")
  expect_undo(edit player, 150)
  expect player.game.tile().piece == :drum(:coarse) and player.game.tile().facing == :east
}

test "u takes up belts one at a time, passes over a refusal, and leaves the next facing alone" {
  var player = paused_player()
  player.press("vvvddsah")
  expect player.game.works.cash == 142 and player.reply().starts_with("That costs $150")
  for (cash, column, row) in [(144, 7, 5), (146, 7, 4), (148, 6, 4), (150, 5, 4)] {
    expect_undo(edit player, cash)
    expect player.game.cursor == grid.at(column, row) and player.game.tile().piece is :bare
  }

  player.press("g")
  expect player.game.tile().piece is :drum(_) and player.game.tile().facing == :west
}

test "a belt that's laid twice against a wall is one change" {
  var player = paused_player()
  player.press("vvvvvss")
  expect player.game.cursor == grid.at(5, 6) and player.game.tile().piece is :belt
  expect player.game.works.cash == 148
  expect_undo(edit player, 150)
  expect_nothing_to_undo(edit player)
}

test "keys that change no piece aren't undone, and don't stand in the way" {
  var player = paused_player()
  player.press("f>>de1m")
  expect_undo(edit player, 150)
  expect player.game.cursor == grid.at(5, 1) and player.square(grid.at(5, 1))[1] == "▼17 "
  expect_nothing_to_undo(edit player)
}

test "u undoes a mend, and changes from long ago, but not the clock or the orders" {
  var player = paused_player()
  player.press("vb+")
  player.skip(74s)
  expect player.game.works.cash == 294
  player.press("^m")
  expect player.game.works.cash == 293 and player.screen().contains("Not worn")
  expect_undo(edit player, 294)
  expect player.screen().contains("Worn 0.1 ")
  expect_undo(edit player, 294)
  expect player.screen().contains("Bin for A") and player.game.cursor == grid.at(5, 2)
  expect_undo(edit player, 314)
  screen = player.screen()
  for text in ["Junk chute", "1:14   PAUSED", "Filled! Next: key 1", " 4/20"] {
    expect screen.contains(text)
  }

  expect count_after(screen, "  sold") == 24
}

test "u goes from the charts back to the floor, unless there's nothing to undo" {
  var player = paused_player()
  player.press("\t")
  expect_nothing_to_undo(edit player)
  player.press("+?u{enter}")
  expect player.game.shows_charts and player.screen().contains("Rails, 17.5 mm")
  expect_undo(edit player, 150)
  expect player.game.cursor == grid.at(5, 1) and player.screen().contains("▼17 ▼21")
}

test "u does nothing under a dialog, or in a window that's too small" {
  var player = paused_player()
  player.press("x")
  if each(true, false) {
    player.game.obey(:open(each(app.Dialog.all)))
    _ = player.screen()
    player.press("u{escape}")
  } else {
    player.resize(each((79, 24), (80, 23)))
    player.press("u")
    player.resize((80, 24))
  }

  expect player.game.works.cash == 165
  expect_undo(edit player, 150)
}

test "u works as the works runs, and says what it scrapped" {
  var player = Player.new()
  player.press("<b")
  player.skip(19s)
  expect player.game.tile().load.size == 4  // A belt has room for one of them.
  player.press("u")
  expect player.reply() == "Undone. Scrapped 3 marbles." and player.game.tile().piece is :belt
  player.watch(1s)
  expect player.game.works.now == 100
}
