import ./player { Player, paused_player }

test "the charts show every machine, and they can be adjusted from there" {
  var player = Player.new()
  player.skip(2m)
  player.press("\t")
  charts = player.screen()
  for words in [
    "Hopper, 25/min", "Drum, coarse", "load ", "opens 17.2 mm", "Bin for A", "Junk chute",
  ] {
    expect charts.contains(words)
  }

  player.press("^-x")
  expect player.screen().contains("Drum, medium") and player.screen().contains("Press Tab")
}

test "with many machines, the charts turn their pages with the cursor" {
  var player = Player.new()
  player.press("vv" + "j<".repeat(6) + "\t")
  expect player.screen().contains("1–9 of 12")
  player.press("vvvvvv")
  expect player.screen().contains("10–12 of 12")
}

test "with no machines, the charts have just a legend and a scale, and keys stay at the cursor" {
  var player = paused_player()
  player.press("x>xvx<x^<<x<<<x")
  expect player.game.works.cash == 420
  player.press("\t")
  lines = player.screen().lines()
  expect lines[1].starts_with("Last minute") and lines[2].trim().ends_with("─ mm")
  expect lines[3..21].all(line => line.is_blank())
  player.press("+")
  expect player.reply() == "Only hoppers, drums, rails and bins have a setting."
  player.press("v\tg")
  expect player.game.cursor == grid.at(0, 1) and player.game.tile().piece is :drum(_)
  expect player.game.works.cash == 360
}

test "after a look at the charts, the next piece is built where the cursor was left" {
  var player = paused_player()
  player.press("vvv\t\tg")
  expect player.game.cursor == grid.at(5, 4) and player.game.tile().piece is :drum(_)
  expect player.screen().contains("25/m") and player.game.works.cash == 90
}

test "the cursor comes back on a machine that was moved to or changed in the charts" {
  (key, machine) = each(("v", "Drum, coarse"), ("+", "Hopper, 30/min"), ("v^", "Hopper, 25/min"))
  var player = paused_player()
  player.press("vvv\t{key}\t")
  expect not player.game.shows_charts and player.screen().contains(machine)
}

test "the charts highlight the first machine, with its warning, and n goes on from that one" {
  var player = paused_player()
  player.press("<<<<xvvvh")  // Neither the starter's hopper nor a new one has anything to feed.
  player.skip(10s)
  player.press("vv\t")
  expect player.highlighted().contains("Hopper, 25/min")
  expect player.reply() == "Dead end: Nothing takes the marble that's waiting to go on."
  player.press("n")
  expect player.game.cursor == grid.at(1, 4) and not player.game.shows_charts
}
