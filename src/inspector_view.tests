import ./player { Player, player_on_worn_rails }

test "the chart and the details follow the cursor" {
  var player = Player.new()
  player.skip(2m)
  rails = player.screen()
  expect rails.contains("Rails, 17 mm")
    and rails.contains("Worn 0.2")
    and rails.contains(" dropped")
  player.press("v>")
  bin = player.screen()
  expect bin.contains("Earns ${player.game.works.income()} a minute") and bin.contains(" sold")
  player.press("v")
  expect player.screen().contains("Every marble in the works now")
}

test "worn rails that have carried more than they now can show a load of 100%" {
  var player = player_on_worn_rails()
  expect player.screen().contains("Load ━━━━━━━━ 100%")
}
