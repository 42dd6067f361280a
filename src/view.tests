import ./advice { crowd, crowded_spot }
import ./grid
import ./save_file { forged_progress }
import ./player { Player, count_after, paused_player }
import ./rail
import ./works { Works }

test "a new game shows the works and the orders" {
  var player = Player.new()
  screen = player.screen()
  expect screen.contains("\\_/→─→───→──○ 0→─→──═══→═══→─→───↑")
  expect screen.contains("▼17 ▼21") and screen.contains("17–21 mm") and screen.contains("$150")
}

test "the works runs by the clock, until it's paused" {
  var player = Player.new()
  player.press("tt")
  player.watch(1s)
  expect player.game.works.now == 20
  player.press(" ")
  player.watch(1s)
  expect player.game.works.now == 20 and player.screen().contains("0:04   PAUSED")
  expect player.screen().contains("Lumps delivered      1")
}

test "the five counts on the screen say where every lump is" {
  var player = Player.new(), kinds_seen = Set<piece.Kind>()
  for _ in 0..200 {
    player.skip(200ms)
    floor = player.game.works.floor
    var (on_belts, in_machines, in_bins) = (0, 0, 0)
    for tile in floor.tiles {
      if not tile.load.is_empty() { kinds_seen.add(tile.piece.kind()) }
      match tile.piece {
        :belt => on_belts += tile.load.size
        :bin(_) => in_bins += tile.load.size
        else => in_machines += tile.load.size
      }
    }

    // A chart's legend can say "sold" too, but with only one space before it.
    screen = player.screen()
    counts = ["on belts", "in machines", "in bins", "  sold", "  scrapped"].filter_map(
      words => count_after(screen, words)
    )
    expect counts == [on_belts, in_machines, in_bins, floor.sold, floor.scrapped]
    expect count_after(screen, "Lumps delivered") == counts.sum()
  }

  // Every kind of piece has held a marble, apart from bare floor.
  expect kinds_seen.size == piece.Kind.all.size - 1
}

test "the screen shows the cash, each order's terms and progress, and each bin's own earnings" {
  var player = Player.new()
  player.press("vb+")  // A $25 bin in place of a $5 junk chute leaves $130.
  player.skip(50s)
  factory = player.game.works
  screen = player.screen()
  expect screen.contains("THE MARBLE WORKS   ${factory.cash}  +${factory.cash - 130}/min")
  expect screen.contains("17–21 mm       $4 ea") and screen.contains("13–17 mm       $6 ea")

  (a, b) = (factory.account(:gardener).shipped, factory.account(:toymaker).shipped)
  expect 0 < b < a < 20
  expect screen.contains("{a}/20".pad_end(7) + "+$60")
    and screen.contains("{b}/20".pad_end(7) + "+$80")
  expect screen.contains("${6 * b}".pad_end(4) + "${4 * a} ")

  player.skip(1m)
  expect player.screen().contains("17–21 mm       $2 ea")
    and player.screen().contains("Filled! Next: key 1")
}

test "the cash on the screen falls as it's spent" {
  var player = Player.new()
  player.press("vvvg")
  expect player.screen().contains("THE MARBLE WORKS   $90 ")
}

test "the speed doubles up to eight times, and then starts again" {
  var player = Player.new()
  for ticks in [10, 20, 40, 5] {
    before = player.game.works.now
    player.press("t")
    player.watch(1s)
    expect player.game.works.now - before == ticks
  }
}

test "a refusal is explained, for a few seconds" {
  var player = Player.new()
  player.press(" vvg>h")
  expect player.screen().contains("That costs $150, which is more than you have.")
  player.watch(5s)
  expect not player.screen().contains("That costs")
}

test "the cursor is highlighted, and stops at the walls" {
  var player = Player.new()
  player.press("<<<<<<<<^^^v")
  expect player.highlighted().contains("25/m")
}

test "the chart and the details follow the cursor" {
  var player = Player.new()
  player.skip(2m)
  rails = player.screen()
  expect rails.contains("Rails, 17 mm")
    and rails.contains("Worn 0.2")
    and rails.contains(" dropped")
  player.press("v>")
  bin = player.screen()
  expect bin.contains("Earns ${player.game.works.income()} a minute") and bin.contains(" sold")
  player.press("v")
  expect player.screen().contains("Every marble in the works now")
}

test "trouble is announced, and n takes the cursor to it" {
  var player = Player.new()
  player.press("<x^^")
  player.skip(20s)
  expect player.screen().contains("Dead end: Nothing takes") and player.screen().contains("n: go")
  player.press("n")
  expect player.game.cursor == grid.at(3, 1) and not player.screen().contains("n: go")
}

test "a bin of misfits still shows whose it is, and what it earns" {
  var player = Player.new()
  player.press(each("v>+", "v>+v"))
  player.skip(74s)
  square = player.square(grid.at(6, 2))
  expect square[0].contains("!") and square[0].contains("B") and square[1] == "$0  "
}

test "troubled rails that face left still show their arrow, their lump and their gap" {
  var player = Player.new()
  player.press("<<<<<xvvv>>>har")
  player.skip(10s)
  lump = player.game.tile().load[0].marble
  expect player.square(player.game.cursor) == ["←!{lump.width / 10}", "▲13 "]
}

// What a player has to be able to read on a square, even when it's marked.
fn essentials(game: App, spot: grid.Spot) -> List<Text> {
  tile = game.works.floor.tiles[spot]
  arrow: Text = ["↑", "→", "↓", "←"][Int(tile.facing)]
  size_or_arrow = if tile.load is [rider] { "{rider.marble.width / 10}" } else { copy arrow }
  match tile.piece {
    :bare | :scrap => []
    :belt => [size_or_arrow]
    :hopper(feed) => [arrow, "{feed}/m"]
    :drum(grit) => [arrow, "{tile.load.size}", ["fine", "med", "crse"][Int(grit)]]
    :rail(section) => [
      size_or_arrow,
      // A marble itself covers the arrow of rails that face any other way.
      if tile.facing is :west { arrow } else { size_or_arrow },
      ["▲", "►", "▼", "◄"][Int(section.chute_side(tile.facing))],
      "{section.gap / 10}" + if section.gap % 10 == 0 { "" } else { "½" },
    ]
    // Earnings can grow to fill their row.
    :bin(customer) => [customer.letter, "${game.works.gauges[spot].income()}".pad_end(4)]
  }
}

test "every kind of piece shows its mark, and all that's needed to mend it, whichever way it faces" {
  set_time_limit(120s)
  (kind, facing) = (each(Kind.all.filter(kind => kind != :bare)), each(grid.Direction.all))
  var player = Player.new()

  // Sell the starter's hopper and drum, and lay a hopper and a coarse drum that feed the piece.
  player.press("<<x<<<xvvv" + ">".repeat(10) + "h++++++++")
  for command in [Command.lay(facing), :build(:drum), :turn_up, :lay(facing), :build(kind)] {
    player.game.obey(command)
  }

  player.press(each("", "+f"))
  troubled = player.game.cursor
  player.skip(61s)
  expect player.game.tile().piece.kind() == kind and player.game.tile().facing == facing
  expect advice.trouble_at(player.game.works, troubled) is not none

  // Pause, so that every marble is at rest, and look with the cursor on the piece and then off it.
  for keys in [" ", "<"] {
    player.press(keys)
    for spot in grid.neighbors(troubled) + [troubled] {
      square = player.square(spot).join("\n")
      expect square.contains("!") == (advice.trouble_at(player.game.works, spot) is not none)
      for text in essentials(player.game, spot) { expect square.contains(text) }
    }
  }
}

test "a locked loop still shows which way it runs, and n and e clear it" {
  var player = Player.new()
  player.press("<<<<<+++++++")
  player.skip(1m)
  expect player.screen()
    .contains("Gridlock: Feed less, then press e on the loop to scrap its load.")
  player.press("n")
  expect player.screen().contains("Belt                 ↓")
  player.press("e")
  expect player.screen().contains("Scrapped 17 marbles.")
}

test "the report charts every machine, and they can be adjusted from it" {
  var player = Player.new()
  player.skip(2m)
  player.press("\t")
  report = player.screen()
  for words in [
    "Hopper, 25/min", "Drum, coarse", "load ", "opens 17.2 mm", "Bin for A", "Junk chute",
  ] {
    expect report.contains(words)
  }

  player.press("^-x")
  expect player.screen().contains("Drum, medium") and player.screen().contains("Press Tab")
}

test "a long report turns its pages with the cursor" {
  var player = Player.new()
  player.press("vv" + "j<".repeat(6) + "\t")
  expect player.screen().contains("1–9 of 12")
  player.press("vvvvvv")
  expect player.screen().contains("10–12 of 12")
}

test "the game waits in a window that's too small, and goes on when it's enlarged" {
  var player = Player.new(each((79, 24), (80, 23), (1, 1), (0, 0)))
  player.watch(1s)
  expect player.game.works.now == 0
  player.session.resize((200, 60))
  expect player.screen().contains("THE MARBLE WORKS")
  player.watch(1s)
  expect player.game.works.now == 5
}

test "any keys can be pressed, and the screen still draws" (choices: List<u8>) {
  set_time_limit(120s)
  var player = Player.new()
  player.skip(20s)
  for choice in choices {
    events = player.session.active_events()
    player.session.send_event(events[choice % events.size])
    player.skip(400ms)
    expect player.screen().contains("THE MARBLE WORKS")
  }
}

test "a refusal that's repeated is shown for its full time again" {
  var player = Player.new()
  player.press(" vvg>h")
  player.watch(3900ms)
  player.press("h")
  player.watch(1s)
  expect player.screen().contains("That costs $150")
}

test "every reply stays for four seconds, whatever came before it" {
  var player = Player.new()
  player.press(" vvg>")
  player.press(each("h", "f", "1"))
  player.session.advance(each(0s, 1s, 3900ms, 5s))
  _ = player.screen()

  player.press(each("h", "f", "1"))
  player.session.advance(3900ms)
  _ = player.screen()
  expect not player.game.notice.is_empty()
  player.watch(200ms)
  expect player.game.notice.is_empty()
}

test "Not saved is in the top line under any dialog, in the report and in a small window" {
  var player = Player.new(each((80, 24), (200, 60), (60, 20), (20, 2)))
  player.press(each("", "\t"))
  if each(false, true) { player.game.obey(:open(each(app.Dialog.all))) }
  player.save_failure = "it broke"
  expect player.screen().lines()[0].contains("Not saved")
  player.save_failure = none
  expect not player.screen().contains("Not saved")
}

test "Not saved hides nothing, even beside a fortune and a long clock" {
  (cash, minutes) = each((294, 1), (99_999, 100), (99_999_999, 9_999))
  var player = Player.new()
  player.game = App.reopen(forged_progress(cash, minutes * piece.ticks_per_minute), "main")
  before = player.screen()
  player.save_failure = "it broke"
  after = player.screen()
  expect after.lines()[1..] == before.lines()[1..]
  expect after.lines()[0].words().list().join(" ")
    == before.lines()[0].words().list().join(" ").replace("/min", "/min Not saved")
}

test "a reopened game welcomes the player back by its name, until the first command" {
  var player = Player.new()
  expect not player.screen().contains("Welcome")
  name = each("main", "a".repeat(20))
  player.game = App.reopen(player.game.progress(), name)
  player.watch(10s)
  expect player.screen().contains("Welcome back to {name}. Press Space to carry on.")
  expect player.game.works.now == 0
  player.press(" ")
  player.watch(1s)
  expect not player.screen().contains("Welcome") and player.screen().contains("wasd belt $2")
  expect player.game.works.now == 5
}

// The starter is fed so hard, for eight minutes, that its worn rails hold up the line.
fn player_on_worn_rails() -> Player {
  var player = paused_player()
  player.press("<<<<<+++++++>>>>>>>sj^<<")
  player.skip(8m)
  player
}

test "worn rails that hold up the line say to mend them, on the floor and in the charts" {
  var player = player_on_worn_rails()
  expect player.game.cursor == grid.at(5, 1) and player.square(grid.at(5, 1))[0].contains("!")
  expect player.reply() == "Worn 1.5 mm: These rails drop oversized marbles. Mend them with m."
  player.press("\t")
  lines = player.screen().lines()
  row = lines.find_where(line => line.starts_with("Rails, 17 mm")) else panic("it isn't charted")
  expect lines[row - 1].trim().ends_with("Worn 1.5 mm")
}

test "a bin or a junk chute that two hoppers fill gets advice that suits it" {
  (key, warning) = each(
    ("b", "Misfits: 72 a minute are the wrong size for their bin."),
    ("j", "Overloaded: This can't keep up. Feed less, or add another junk chute."),
  )
  var player = paused_player()
  player.press("<<x>>xvx>x^x<<<<<<+++++++>{key}>a>h++++++++<")
  player.skip(1m)
  expect player.reply().starts_with(warning)
}

test "Overloaded says to add a piece that would share the load, and all of that fits the line" {
  (target, cure) = each(
    (piece.Piece.bin(:gardener), "bin"),
    (:scrap, "junk chute"),
    (:belt, "drum"),
    (:drum(:fine), "drum"),
    (:rail(rail.Rail { gap: 130, carried: 90 }), "drum"),
  )
  var player = Player.new()
  works = Works.new(crowd(target), 1)
  player.game = App.reopen(app.Progress { ..player.game.progress(), works }, "main")
  while advice.trouble_at(player.game.works, crowded_spot) is none {
    expect player.game.works.now < piece.ticks_per_minute
    player.skip(200ms)
  }

  warning = "Overloaded: This can't keep up. Feed less, or add another {cure}."
  expect player.reply().starts_with(warning) and player.reply().ends_with(" n: go")
  player.press("n")
  expect player.game.cursor == crowded_spot and player.reply() == warning
}

test "after a look at the charts, the next piece is built where the cursor was left" {
  var player = paused_player()
  player.press("vvv\t\tg")
  expect player.game.cursor == grid.at(5, 4) and player.game.tile().piece is :drum(_)
  expect player.screen().contains("25/m") and player.game.works.cash == 90
}

test "the cursor comes back on a machine that was moved to or changed in the charts" {
  (key, machine) = each(("v", "Drum, coarse"), ("+", "Hopper, 30/min"), ("v^", "Hopper, 25/min"))
  var player = paused_player()
  player.press("vvv\t{key}\t")
  expect not player.game.shows_report and player.screen().contains(machine)
}

test "the charts highlight the first machine, with its warning, and n goes on from that one" {
  var player = paused_player()
  player.press("<<<<xvvvh")  // Neither the starter's hopper nor a new one has anything to feed.
  player.skip(10s)
  player.press("vv\t")
  expect player.highlighted().contains("Hopper, 25/min")
  expect player.reply() == "Dead end: Nothing takes the marble that's waiting to go on."
  player.press("n")
  expect player.game.cursor == grid.at(1, 4) and not player.game.shows_report
}

test "worn rails that have carried more than they now can show a load of 100%" {
  var player = player_on_worn_rails()
  expect player.screen().contains("Load ━━━━━━━━ 100%")
}
