import ./app { Command }
import ./piece { Kind }
import ./player { Player }

test "the cursor is highlighted, and stops at the walls" {
  var player = Player.new()
  player.press("<<<<<<<<^^^v")
  expect player.highlighted().contains("25/m")
}

// ## The mark on a troubled square

test "a bin of misfits still shows whose it is, and what it earns" {
  var player = Player.new()
  player.press(each("v>+", "v>+v"))
  player.skip(74s)
  square = player.square(grid.at(6, 2))
  expect square[0].contains("!") and square[0].contains("B") and square[1] == "$0  "
}

test "troubled rails that face left still show their arrow, their lump and their gap" {
  var player = Player.new()
  player.press("<<<<<xvvv>>>har")
  player.skip(10s)
  lump = player.game.tile().load[0].marble
  expect player.square(player.game.cursor) == ["←!{lump.width / 10}", "▲13 "]
}

// What a player has to be able to read on a square, even when it's marked.
fn essentials(game: App, spot: grid.Spot) -> List<Text> {
  tile = game.works.floor.tiles[spot]
  arrow: Text = ["↑", "→", "↓", "←"][Int(tile.facing)]
  size_or_arrow = if tile.load is [rider] { "{rider.marble.width / 10}" } else { copy arrow }
  match tile.piece {
    :bare | :junk_chute => []
    :belt => [size_or_arrow]
    :hopper(feed) => [arrow, "{feed}/m"]
    :drum(grit) => [arrow, "{tile.load.size}", ["fine", "med", "crse"][Int(grit)]]
    :rail(section) => [
      size_or_arrow,
      // A marble itself covers the arrow of rails that face any other way.
      if tile.facing is :west { arrow } else { size_or_arrow },
      ["▲", "►", "▼", "◄"][Int(section.drop_side(tile.facing))],
      "{section.gap / 10}" + if section.gap % 10 == 0 { "" } else { "½" },
    ]
    // Earnings can grow to fill their row.
    :bin(customer) => [customer.letter, "${game.works.gauges[spot].income()}".pad_end(4)]
  }
}

test "every kind of piece shows its mark, and all that's needed to mend it, whichever way it faces" {
  set_time_limit(120s)
  (kind, facing) = (each(Kind.all.filter(kind => kind != :bare)), each(grid.Direction.all))
  var player = Player.new()

  // Sell the starter's hopper and drum, and lay a hopper and a coarse drum that feed the piece.
  player.press("<<x<<<xvvv" + ">".repeat(10) + "h++++++++")
  for command in [Command.lay(facing), :build(:drum), :turn_up, :lay(facing), :build(kind)] {
    player.game.obey(command)
  }

  player.press(each("", "+f"))
  troubled = player.game.cursor
  player.skip(61s)
  expect player.game.tile().piece.kind() == kind and player.game.tile().facing == facing
  expect advice.trouble_at(player.game.works, troubled) is not none

  // Pause, so that every marble is at rest, and look with the cursor on the piece and then off it.
  for keys in [" ", "<"] {
    player.press(keys)
    for spot in grid.neighbors(troubled) + [troubled] {
      square = player.square(spot).join("\n")
      expect square.contains("!") == (advice.trouble_at(player.game.works, spot) is not none)
      for text in essentials(player.game, spot) { expect square.contains(text) }
    }
  }
}
