import ./audit { audit_command, audit_rails, audit_tick }
import ./soundness { is_sound }

test "the player is told when a change scraps marbles" {
  var game = App.new(1)
  while game.works.floor.tiles[grid.at(3, 1)].load.size < 2 { game.next_frame() }
  for command in [Command.move(:west), :move(:west), :build(:bare)] { game.obey(command) }
  expect game.notice == "Scrapped 2 marbles." and game.works.floor.scrapped == 2
}

test "a belt that can't be paid for isn't stepped over" {
  var game = App.new(1)
  for command in [
    Command.move(:south),
    :move(:south),
    :build(:hopper),
    :lay(:south),
    :lay(:south),
  ] {
    game.obey(command)
  }

  expect game.cursor == grid.at(5, 4) and game.tile().piece is :bare and game.works.cash == 0
}

test "the rules hold while the player rebuilds the works as it runs" (commands: List<Command>) {
  set_time_limit(120s)
  var game = App.new(1)
  for _ in 0..60 * frames_per_tick { game.next_frame() }
  play_audited(edit game, commands)
}

test "the rules hold while the player rebuilds a locked loop, with worn rails and an order filled" (
  commands: List<Command>,
) {
  set_time_limit(120s)
  var game = locked_game()
  expect game.works.account(:gardener).has_next_order() and game.alert()?.trouble == :gridlock
  play_audited(edit game, commands)
}

// The starter has run for two minutes, and then been overfed.
fn locked_game() -> App {
  var game = App.new(1)
  for _ in 0..600 { game.works.tick() }
  game.works.adjust(grid.at(0, 1), 7)
  for _ in 0..600 { game.works.tick() }
  game
}

fn play_audited(edit game: App, commands: [Command]) {
  for command in commands {
    var before = copy game.works
    cursor = game.cursor
    game.obey(command)
    audit_command(before, game.works, command, cursor)
    audit_rails(game.works.floor)
    expect is_sound(game.progress())
    for _ in 0..3 {
      before = game.works
      game.works.tick()
      audit_tick(before, game.works)
    }
  }
}

test "sweeping empties a locked loop from any of its squares, and elsewhere just one square" {
  locked = locked_game()
  for spot in 0..grid.spots {
    var game = App { ..locked, cursor: spot }
    play_audited(edit game, [:sweep])
  }
}

type RailWork = section | ahead | back | step_back | wider | narrower | remove

test "rails widen along their run, however they're laid, turned and set" (steps: List<RailWork>) {
  var game = App.new(1)
  for step in steps {
    game.obey(match step {
      :section => :build(:rail)
      :ahead => :lay(:east)
      :back => :lay(:west)
      :step_back => :move(:west)
      :wider => :turn_up
      :narrower => :turn_down
      :remove => :build(:bare)
    })

    audit_rails(game.works.floor)
    expect is_sound(game.progress())
  }
}

test "a new order is announced even if the last load had a misfit" {
  var game = App.new(1)
  for _ in 0..129 * piece.ticks_per_second * frames_per_tick { game.next_frame() }
  game.obey(:next_order(:gardener))
  expect game.notice == "New order from Garden shop. Check your rails. Scrapped 1 marble."
}

test "only a command that changes a piece is remembered, with the square where it was given" {
  var game = locked_game()
  for command in [
    Command.sweep,
    :next_order(:gardener),
    :lay(:east),  // These rails already face that way.
    :build(:rail),
    :move(:south),
    :flip,  // This is refused.
    :move(:south),
    :lay(:south),
    :build(:bare),
  ] {
    game.obey(command)
  }

  expect game.history.map(change => change.spot) == [grid.at(6, 3)]
}
