import ./audit { Deed, audit_command, audit_rails, audit_tick, audit_undo }
import ./fixtures { play_for, run_for }
import ./soundness { is_sound }

// The starter has run for two minutes, and then been overfed.
fn locked_game() -> App {
  var game = App.new(1)
  run_for(edit game.works, 2m)
  game.works.adjust(grid.at(0, 1), 7)
  run_for(edit game.works, 2m)
  game
}

// ## Replies and the cursor

test "the player is told when a change scraps marbles" {
  var game = App.new(1)
  while game.works.floor.tiles[grid.at(3, 1)].load.size < 2 { game.next_frame() }
  for command in [Command.move(:west), :move(:west), :remove] { game.obey(command) }
  expect game.notice == "Scrapped 2 marbles." and game.works.floor.scrapped == 2
}

test "a new order is announced even if the last load had a misfit" {
  var game = App.new(1)
  play_for(edit game, 129s)
  game.obey(:next_order(:gardener))
  expect game.notice == "New order from Garden shop. Check your rails. Scrapped 1 marble."
}

test "a belt that can't be paid for isn't stepped over" {
  var game = App.new(1)
  for command in [
    Command.move(:south),
    :move(:south),
    :build(:hopper),
    :lay(:south),
    :lay(:south),
  ] {
    game.obey(command)
  }

  expect game.cursor == grid.at(5, 4) and game.tile().piece is :bare and game.works.cash == 0
}

// ## Audits of any commands

// The game has to have no changes to undo yet. `idle_ticks` pass unaudited after each command.
fn play_audited(edit game: App, commands: [Command], idle_ticks: Size = 0) {
  var changes = List<Deed>()
  for command in commands {
    var before = copy game.works
    (cursor, next_facing, showed_charts) = (game.cursor, game.next_facing, game.shows_charts)
    spot = if showed_charts { charted_square(game) } else { cursor }
    game.obey(command)
    deed = Deed { spot, before, after: game.works }
    if command is not :undo {
      if deed.is_change() { changes = changes.last_items(9) + [deed] }
    } else if changes.last() is some(change) and audit_undo(change, deed) {
      expect (game.cursor, game.next_facing, game.shows_charts) == (change.spot, next_facing, false)
      expect game.notice.starts_with("Undone.")
      _ = changes.pop()
    } else {
      expect (game.cursor, game.next_facing, game.shows_charts)
        == (cursor, next_facing, showed_charts)
      expect game.works.floor == before.floor and game.works.cash == before.cash
      expect (game.notice == "Nothing to undo.") == changes.is_empty()
    }

    expect game.works.now == before.now
    if command is :undo { expect game.works.accounts == before.accounts }
    audit_command(before, game.works, command, if command is :undo { game.cursor } else { spot })
    audit_rails(game.works.floor)
    expect is_sound(game.progress())
    for _ in 0..3 {
      before = game.works
      game.works.tick()
      audit_tick(before, game.works)
    }

    for _ in 0..idle_ticks { game.works.tick() }
  }
}

test "the rules hold while the player rebuilds the works as it runs" (commands: List<Command>) {
  set_time_limit(120s)
  var game = App.new(1)
  play_for(edit game, 12s)
  play_audited(edit game, commands)
}

test "the rules hold while the player rebuilds a locked loop, with worn rails and an order filled" (
  commands: List<Command>,
) {
  set_time_limit(120s)
  var game = locked_game()
  expect game.works.account(:gardener).has_next_order() and game.alert()?.trouble == :gridlock
  play_audited(edit game, commands)
}

test "sweeping empties a locked loop from any of its squares, and elsewhere just one square" {
  locked = locked_game()
  for spot in 0..grid.spots {
    var game = App { ..locked, cursor: spot }
    play_audited(edit game, [:sweep])
  }
}

type RailWork = section | ahead | back | step_back | wider | narrower | remove | undo

test "rails widen along their run, however they're laid, turned and set" (steps: List<RailWork>) {
  var game = App.new(1)
  for step in steps {
    game.obey(match step {
      :section => :build(:rail)
      :ahead => :lay(:east)
      :back => :lay(:west)
      :step_back => :move(:west)
      :wider => :turn_up
      :narrower => :turn_down
      :remove => :remove
      :undo => :undo
    })

    audit_rails(game.works.floor)
    expect is_sound(game.progress())
  }
}

// ## The history of changes
// What one undo does is tested in undoing.tests.

test "only a command that changes a piece is remembered, with the square where it was given" {
  var game = locked_game()
  for command in [
    Command.sweep,
    :next_order(:gardener),
    :lay(:east),  // These rails already face that way.
    :build(:rail),
    :move(:south),
    :flip,  // This is refused.
    :move(:south),
    :lay(:south),
    :remove,
  ] {
    game.obey(command)
  }

  expect game.history.map(change => change.spot) == [grid.at(6, 3)]
}

test "an undo touches no other square, even after bare floor has been removed" {
  var game = App.new(1)
  play_audited(edit game, [:lay(:south), :move(:south), :remove, :undo, :undo])
}

// These come up often, and mostly leave the loop running.
const upkeep: [Command] = [:mend, :mend, :undo, :undo, :turn_up, :turn_down, :build(:rail), :flip]

test "changes are undone as far back as the last ten, however the rails have worn since" (
  turns: [(u8, Command); 16],
) {
  set_time_limit(120s)
  var game = App.new(1)
  run_for(edit game.works, 3m)
  commands = turns.map(((choice, other)) => upkeep.get(choice % 10) else other)
  play_audited(edit game, commands + List.filled(11, Command.undo), idle_ticks: 100)
}

test "an undo that's too dear changes nothing, and can be tried again once there's enough" {
  var game = App.new(1)
  game.works.build(grid.at(4, 2), :hopper, :south)

  // With no cash left, rails replace the drum. So nothing is sold, and the lumps wear the rails.
  for command in [Command.move(:west), :move(:west), :build(:rail), :move(:north)] {
    game.obey(command)
  }

  run_for(edit game.works, 1m)
  floor = copy game.works.floor
  game.obey(:undo)
  expect game.notice == "That costs $46, which is more than you have." and game.works.cash == 45
  expect game.works.floor == floor and game.cursor == grid.at(3, 0)

  // The spare hopper pays for a new drum, which earns some money before those changes are undone.
  for command in [Command.move(:east), :move(:south), :move(:south), :remove, :move(:north)] {
    game.obey(command)
  }

  for command in [Command.sweep, :build(:drum), :turn_up] { game.obey(command) }
  run_for(edit game.works, 1m)
  for _ in 0..4 { game.obey(:undo) }
  expect game.tile().piece == :drum(:coarse) and game.cursor == grid.at(3, 1)
}

test "with no undo, a game plays just as one that remembers no changes" (commands: List<Command>) {
  set_time_limit(120s)
  var game = App.new(1), forgetful = App.new(1)
  for command in commands.filter(command => command is not :undo) {
    game.obey(command)
    forgetful.obey(command)
    forgetful.history.clear()
    for _ in 0..20 {
      game.next_frame()
      forgetful.next_frame()
    }

    expect bytes.encode(Progress { ..game.progress(), history: [] })
      == bytes.encode(forgetful.progress())
    expect game.notice == forgetful.notice
  }
}

// ## Commands in the charts

// The machine that the charts open on: the one under the cursor, or else the first that they list.
fn charted_square(game: App) -> Spot {
  if game.tile().piece is not :bare | :belt { return game.cursor }
  for kind in [Kind.hopper, :drum, :rail, :bin, :junk_chute] {
    if game.works.floor.tiles.find_where(tile => tile.piece.kind() == kind) is some(spot) {
      return Spot(spot)
    }
  }

  game.cursor
}

test "the cursor leaves its square only for a machine that's moved to, changed or emptied" (
  cursor: Spot,
  is_locked: Bool,
  commands: List<Command>,
) {
  set_time_limit(120s)
  var game = App { ..if is_locked { locked_game() } else { App.new(1) }, cursor }
  for command in commands {
    before = copy game
    if not game.shows_charts { game.obey(:toggle_charts) }

    // The twin has its cursor on the charted machine from the start, and so shows what a key does.
    charted = charted_square(game)
    var twin = App { ..game, cursor: charted }
    game.obey(command)
    twin.obey(command)
    expect bytes.encode(game.works) == bytes.encode(twin.works) and game.history == twin.history
    expect game.notice == twin.notice and game.next_facing == before.next_facing

    has_acted = twin.cursor != charted
      or twin.works.layout() != before.works.layout()
      or (command is :sweep and twin.works.floor != before.works.floor)
      or (command is :go_to_trouble | :undo and not twin.shows_charts)
    expect game.cursor == if has_acted { twin.cursor } else { before.cursor }
  }
}

test "only looking at the charts never changes what the next key does" (
  cursor: Spot,
  is_reopened: Bool,
  looks: List<Command>,
  next: Command,
) {
  set_time_limit(120s)
  var stayed = App { ..locked_game(), cursor }
  var looked = copy stayed
  looked.obey(:toggle_charts)
  for look in looks {
    if look is :move(:east | :west) | :lay(_) | :build(_) | :remove | :open(_) | :pause {
      looked.obey(look)
    }
  }

  if is_reopened {
    looked = App.reopen(looked.progress(), "main")
  } else {
    looked.obey(:toggle_charts)
  }

  stayed.obey(next)
  looked.obey(next)
  expect bytes.encode(looked.progress()) == bytes.encode(stayed.progress())
  expect looked.notice == stayed.notice
}
