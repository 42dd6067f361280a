test "the player is told when a change scraps marbles" {
  var game = App.new(1)
  while game.works.floor.tiles[grid.at(3, 1)].load.size < 2 { game.next_frame() }
  for command in [Command.move(:west), :move(:west), :build(:bare)] { game.obey(command) }
  expect game.notice == "Scrapped 2 marbles." and game.works.floor.scrapped == 2
}

test "a belt that can't be paid for isn't stepped over" {
  var game = App.new(1)
  for command in [
    Command.move(:south),
    :move(:south),
    :build(:hopper),
    :lay(:south),
    :lay(:south),
  ] {
    game.obey(command)
  }

  expect game.cursor == grid.at(5, 4) and game.tile().piece is :bare and game.works.cash == 0
}
