import ./grid
import ./save_file { forged_progress }
import ./player { Player, player_on_worn_rails, count_after, paused_player }

test "a new game shows the works and the orders" {
  var player = Player.new()
  screen = player.screen()
  expect screen.contains("\\_/→─→───→──○ 0→─→──═══→═══→─→───↑")
  expect screen.contains("▼17 ▼21") and screen.contains("17–21 mm") and screen.contains("$150")
}

test "the works runs by the clock, until it's paused" {
  var player = Player.new()
  player.press("tt")
  player.watch(1s)
  expect player.game.works.now == 20
  player.press(" ")
  player.watch(1s)
  expect player.game.works.now == 20 and player.screen().contains("0:04   PAUSED")
  expect player.screen().contains("Lumps delivered      1")
}

test "the five counts on the screen say where every lump is" {
  var player = Player.new(), kinds_seen = Set<piece.Kind>()
  for _ in 0..200 {
    player.skip(200ms)
    floor = player.game.works.floor
    var (on_belts, in_machines, in_bins) = (0, 0, 0)
    for tile in floor.tiles {
      if not tile.load.is_empty() { kinds_seen.add(tile.piece.kind()) }
      match tile.piece {
        :belt => on_belts += tile.load.size
        :bin(_) => in_bins += tile.load.size
        else => in_machines += tile.load.size
      }
    }

    // A chart's legend can say "sold" too, but with only one space before it.
    screen = player.screen()
    counts = ["on belts", "in machines", "in bins", "  sold", "  scrapped"].filter_map(
      words => count_after(screen, words)
    )
    expect counts == [on_belts, in_machines, in_bins, floor.sold, floor.scrapped]
    expect count_after(screen, "Lumps delivered") == counts.sum()
  }

  // Every kind of piece has held a marble, apart from bare floor.
  expect kinds_seen.size == piece.Kind.all.size - 1
}

test "the screen shows the cash, each order's terms and progress, and each bin's own earnings" {
  var player = Player.new()
  player.press("vb+")  // A $25 bin in place of a $5 junk chute leaves $130.
  player.skip(50s)
  factory = player.game.works
  screen = player.screen()
  expect screen.contains("THE MARBLE WORKS   ${factory.cash}  +${factory.cash - 130}/min")
  expect screen.contains("17–21 mm       $4 ea") and screen.contains("13–17 mm       $6 ea")

  (a, b) = (factory.account(:gardener).shipped, factory.account(:toymaker).shipped)
  expect 0 < b < a < 20
  expect screen.contains("{a}/20".pad_end(7) + "+$60")
    and screen.contains("{b}/20".pad_end(7) + "+$80")
  expect screen.contains("${6 * b}".pad_end(4) + "${4 * a} ")

  player.skip(1m)
  expect player.screen().contains("17–21 mm       $2 ea")
    and player.screen().contains("Filled! Next: key 1")
}

test "the cash on the screen falls as it's spent" {
  var player = Player.new()
  player.press("vvvg")
  expect player.screen().contains("THE MARBLE WORKS   $90 ")
}

test "the speed doubles up to eight times, and then starts again" {
  var player = Player.new()
  for ticks in [10, 20, 40, 5] {
    before = player.game.works.now
    player.press("t")
    player.watch(1s)
    expect player.game.works.now - before == ticks
  }
}

test "a refusal is explained, for a few seconds" {
  var player = Player.new()
  player.press(" vvg>h")
  expect player.screen().contains("That costs $150, which is more than you have.")
  player.watch(5s)
  expect not player.screen().contains("That costs")
}

test "the chart and the details follow the cursor" {
  var player = Player.new()
  player.skip(2m)
  rails = player.screen()
  expect rails.contains("Rails, 17 mm")
    and rails.contains("Worn 0.2")
    and rails.contains(" dropped")
  player.press("v>")
  bin = player.screen()
  expect bin.contains("Earns ${player.game.works.income()} a minute") and bin.contains(" sold")
  player.press("v")
  expect player.screen().contains("Every marble in the works now")
}

test "the report charts every machine, and they can be adjusted from it" {
  var player = Player.new()
  player.skip(2m)
  player.press("\t")
  report = player.screen()
  for words in [
    "Hopper, 25/min", "Drum, coarse", "load ", "opens 17.2 mm", "Bin for A", "Junk chute",
  ] {
    expect report.contains(words)
  }

  player.press("^-x")
  expect player.screen().contains("Drum, medium") and player.screen().contains("Press Tab")
}

test "a long report turns its pages with the cursor" {
  var player = Player.new()
  player.press("vv" + "j<".repeat(6) + "\t")
  expect player.screen().contains("1–9 of 12")
  player.press("vvvvvv")
  expect player.screen().contains("10–12 of 12")
}

test "the game waits in a window that's too small, and goes on when it's enlarged" {
  var player = Player.new(each((79, 24), (80, 23), (1, 1), (0, 0)))
  player.watch(1s)
  expect player.game.works.now == 0
  player.session.resize((200, 60))
  expect player.screen().contains("THE MARBLE WORKS")
  player.watch(1s)
  expect player.game.works.now == 5
}

test "any keys can be pressed, and the screen still draws" (choices: List<u8>) {
  set_time_limit(120s)
  var player = Player.new()
  player.skip(20s)
  for choice in choices {
    events = player.session.active_events()
    player.session.send_event(events[choice % events.size])
    player.skip(400ms)
    expect player.screen().contains("THE MARBLE WORKS")
  }
}

test "a refusal that's repeated is shown for its full time again" {
  var player = Player.new()
  player.press(" vvg>h")
  player.watch(3900ms)
  player.press("h")
  player.watch(1s)
  expect player.screen().contains("That costs $150")
}

test "every reply stays for four seconds, whatever came before it" {
  var player = Player.new()
  player.press(" vvg>")
  player.press(each("h", "f", "1"))
  player.session.advance(each(0s, 1s, 3900ms, 5s))
  _ = player.screen()

  player.press(each("h", "f", "1"))
  player.session.advance(3900ms)
  _ = player.screen()
  expect not player.game.notice.is_empty()
  player.watch(200ms)
  expect player.game.notice.is_empty()
}

test "Not saved is in the top line under any dialog, in the report and in a small window" {
  var player = Player.new(each((80, 24), (200, 60), (60, 20), (20, 2)))
  player.press(each("", "\t"))
  if each(false, true) { player.game.obey(:open(each(app.Dialog.all))) }
  player.save_failure = "it broke"
  expect player.screen().lines()[0].contains("Not saved")
  player.save_failure = none
  expect not player.screen().contains("Not saved")
}

test "Not saved hides nothing, even beside a fortune and a long clock" {
  (cash, minutes) = each((294, 1), (99_999, 100), (99_999_999, 9_999))
  var player = Player.new()
  player.game = App.reopen(forged_progress(cash, minutes * piece.ticks_per_minute), "main")
  before = player.screen()
  player.save_failure = "it broke"
  after = player.screen()
  expect after.lines()[1..] == before.lines()[1..]
  expect after.lines()[0].words().list().join(" ")
    == before.lines()[0].words().list().join(" ").replace("/min", "/min Not saved")
}

test "a reopened game welcomes the player back by its name, until the first command" {
  var player = Player.new()
  expect not player.screen().contains("Welcome")
  name = each("main", "a".repeat(20))
  player.game = App.reopen(player.game.progress(), name)
  player.watch(10s)
  expect player.screen().contains("Welcome back to {name}. Press Space to carry on.")
  expect player.game.works.now == 0
  player.press(" ")
  player.watch(1s)
  expect not player.screen().contains("Welcome") and player.screen().contains("wasd belt $2")
  expect player.game.works.now == 5
}

test "after a look at the charts, the next piece is built where the cursor was left" {
  var player = paused_player()
  player.press("vvv\t\tg")
  expect player.game.cursor == grid.at(5, 4) and player.game.tile().piece is :drum(_)
  expect player.screen().contains("25/m") and player.game.works.cash == 90
}

test "the cursor comes back on a machine that was moved to or changed in the charts" {
  (key, machine) = each(("v", "Drum, coarse"), ("+", "Hopper, 30/min"), ("v^", "Hopper, 25/min"))
  var player = paused_player()
  player.press("vvv\t{key}\t")
  expect not player.game.shows_report and player.screen().contains(machine)
}

test "the charts highlight the first machine, with its warning, and n goes on from that one" {
  var player = paused_player()
  player.press("<<<<xvvvh")  // Neither the starter's hopper nor a new one has anything to feed.
  player.skip(10s)
  player.press("vv\t")
  expect player.highlighted().contains("Hopper, 25/min")
  expect player.reply() == "Dead end: Nothing takes the marble that's waiting to go on."
  player.press("n")
  expect player.game.cursor == grid.at(1, 4) and not player.game.shows_report
}

test "worn rails that have carried more than they now can show a load of 100%" {
  var player = player_on_worn_rails()
  expect player.screen().contains("Load ━━━━━━━━ 100%")
}
