import ./fixtures { gaps, line, run_for }
import ./player { Player, count_after, paused_player }
import ./starter

test "a piece costs its price, and removing it pays that back" {
  var works = Works.new(Floor.new(), 1)
  works.build(0, :drum, :east)
  works.build(1, :drum, :east)
  expect works.cash == 30
  expect works.build(2, :drum, :east) fails :too_dear(60)
  expect works.floor.tiles[2].piece is :bare
  works.build(1, :belt, :east)
  expect works.cash == 88
  works.build(0, :bare, :east)
  expect works.cash == 148
}

test "turning a piece is free, and keeps its setting" {
  var works = Works.new(Floor.new(), 1)
  works.build(0, :hopper, :east)
  works.adjust(0, 1)
  works.build(0, :hopper, :south)
  expect works.cash == 0 and works.floor.tiles[0].piece == :hopper(25)
  expect works.floor.tiles[0].facing == :south
}

test "a run of rails widens as it's laid, and can't be made to narrow" {
  var works = Works.new(Floor.new(), 1)
  for spot in 0..3 { works.build(spot, :rail, :east) }
  expect gaps(works) == [130, 150, 170]
  works.adjust(0, 5)
  expect gaps(works) == [155, 155, 170]
  expect works.adjust(1, -1) fails :would_narrow
  works.build(4, :rail, :east)
  works.build(3, :rail, :east)
  expect gaps(works) == [155, 155, 170, 190, 190]
}

test "flipping, turning and widening rails each keep the rest of their setting, and their wear" {
  worn = Rail { gap: 150, drops_to: :left, carried: 95 }
  var works = line([:rail(worn), :rail(worn)])

  works.adjust(0, 1)
  widened = Piece.rail(Rail { ..worn, gap: 155 })
  expect works.floor.tiles[..2].map(tile => tile.piece) == [widened, widened]
  works.flip(0)
  expect works.floor.tiles[0].piece == :rail(Rail { ..worn, gap: 155, drops_to: :right })
  works.flip(0)
  works.build(0, :rail, :south)
  expect works.floor.tiles[0].piece == widened and works.cash == 150

  // A new section drops to the same side as the one before it, and isn't worn.
  works.build(2, :rail, :east)
  expect works.floor.tiles[2].piece == :rail(Rail { gap: 175, drops_to: :left })
}

test "a piece keeps its chart when it's adjusted, and another kind of piece starts a new one" {
  spot = grid.at(3, 1)
  var works = Works.new(starter.one_loop(), 1)
  run_for(edit works, 30s)
  readings = copy works.gauges[spot].readings
  works.adjust(spot, -1)
  expect works.gauges[spot].readings == readings and not readings.is_empty()
  works.build(spot, :belt, :east)
  expect works.gauges[spot].readings.is_empty()
}

test "settings stop at their limits, apart from a bin's customer, which goes round" {
  var works = Works.new(starter.one_loop(), 1)
  expect works.adjust(grid.at(3, 1), 1) fails :at_limit
  works.adjust(grid.at(0, 1), -5)
  expect works.adjust(grid.at(0, 1), -1) fails :at_limit
  works.adjust(grid.at(5, 1), -21)
  expect works.adjust(grid.at(5, 1), -1) fails :at_limit
  works.adjust(grid.at(6, 2), -1)
  expect works.floor.tiles[grid.at(6, 2)].piece == :bin(:jeweler)
  expect works.adjust(grid.at(1, 1), 1) fails :nothing_to_adjust
}

test "mending worn rails costs as much as replacing them" {
  spot = grid.at(5, 1)
  var works = Works.new(starter.one_loop(), 1)
  expect works.mend(spot) fails :not_worn
  run_for(edit works, 180s)
  cash = works.cash
  var replaced = copy works
  replaced.build(spot, :bare, :east)
  replaced.build(spot, :rail, :east)
  works.mend(spot)
  expect works.cash == cash - 2 and replaced.cash == works.cash
  expect works.floor.tiles[spot].piece == :rail(Rail { gap: 170 })
}

// ## By the keys

test "a line is built with a few keys, and paid for" {
  var player = Player.new()
  player.press("vvvddg-drdr++fdj")
  screen = player.screen()
  expect screen.contains("→───→──○ 0→═══→═══→░░░░") and screen.contains("fine▼13 ▲16 junk")
  expect player.game.works.cash == 150 - 2 * 2 - 60 - 2 * 15 - 5
}

test "a setting that can't be made is refused with the reason" {
  (keys, reply) = each(
    ("<f", "That only works on rails."),
    ("<+", "Only hoppers, drums, rails and bins have a setting."),
    ("<<+", "That's as far as it goes."),
  )
  var player = paused_player()
  player.press(keys)
  expect player.reply() == reply
}

test "rails can be narrowed as far as the section before them, and no further" {
  var player = paused_player()
  player.press(">" + "-".repeat(9))
  expect player.reply() == "Rails have to widen. Narrow the section before this one first."
  expect gaps(player.game.works) == [170, 170]
}

test "= does what + does" {
  var player = paused_player()
  player.press(each("=", "+"))
  expect player.screen().contains("Rails, 17.5 mm") and player.square(grid.at(5, 1))[1] == "▼17½"
}

test "a hopper that's turned right down is off, and delivers nothing" {
  var player = paused_player()
  player.press("<<<<<-----")
  player.skip(30s)
  expect player.square(grid.at(0, 1))[1] == "off " and player.screen().contains("Hopper, 0/min")
  expect count_after(player.screen(), "Lumps delivered") == 0
  player.press("-")
  expect player.reply() == "That's as far as it goes."
}
