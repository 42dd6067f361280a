// The Marble Works: runs the game on the terminal until the player quits.
import cli
import io
import terminal
import ./app { App }
import ./ledger_view
import ./patient_screen
import ./shelf { Name, Slot }

// There are no other ways to change a file.
claim never uses files except [files.read, shelf.reserve, shelf.delete, Slot.save]

// Grind and sort marbles for your customers.
data Options {
  game: Name?,    // the game to start or carry on, if it isn't main
  seed: Int?,     // get the same lumps and shavings in a new game, until you play differently
  list: Bool,     // list the saved games
  delete: Name?,  // remove a saved game
}
  where not list or (game is none and seed is none and delete is none),
    "--list takes no other option",
    delete is none or (game is none and seed is none), "--delete takes no other option"

Options is cli.Cli { game as "--game NAME", delete as "--delete NAME" }

// An option that's repeated takes its last value. But `--delete a --delete b` would then succeed
// and leave a, which the player thinks is gone. cli can only refuse the repeats of every option or
// of none, so a command line that deletes is read again, strictly.
fn read_options() -> Options {
  options = cli.read<Options>("marble-works")
  if options.delete is none { return options }
  cli.read<Options>("marble-works", reject_repeats: true)
}

const default_game: Name = "main"

// How long the program has to finish after a signal such as SIGTERM.
const time_to_stop = 5s

// Takes over the terminal, plays until the game is closed, and then puts the terminal back. The
// last save comes before that, so that a second Ctrl-C can't cut it short. Returns the exit status.
fn run_on_screen(edit app: App, edit slot: Slot) -> u8 {
  (outcome, received) =
    terminal.full_screen(time_to_stop, screen => patient_screen.play(screen, edit app, edit slot))

  // If a signal stopped the program, it exits by that signal once main has returned.
  if received is some(signal) { Signals.exit_with_signal(signal) }
  match outcome {
    :quit => 0
    :quit_unsaved => 1
    :interrupted => 130  // as a shell reports Ctrl-C
  }
}

fn play(name: Name, seed: Int?) -> u8 {
  // Nothing is played, and so nothing is saved, over a save that couldn't be loaded.
  claim before run_on_screen(_, _) { Slot.has_save returned false or Slot.load returned _ }
  claim never uses Slot.save except [run_on_screen]
  claim shelf.delete never called

  var slot = shelf.reserve(name)
  is_saved = slot.has_save()
  if is_saved and seed is not none {
    return io.report(
      2,
      "marble-works: --seed is only for a new game, and {name} is already saved. Choose another name with --game, or remove this one with --delete.",
    )
  }

  var app = if is_saved {
    App.reopen(slot.load(), name)
  } else {
    App.new(seed else Random.below(1 << 32))
  }

  run_on_screen(edit app, edit slot) catch e {
    io.report(1, "marble-works: can't use the terminal: {e}")
  }
}

fn list_games() -> u8 {
  claim never uses files except [files.read]

  for name in shelf.names() {
    found = shelf.peek(name) catch _ {
      Console.print("{name}  unreadable")
      continue
    }

    if found is some(progress) {
      Console.print("{name}  {ledger_view.summary(progress.works)}")
    }
  }

  0
}

fn delete_game(name: Name) -> u8 {
  shelf.delete(name)
  Console.print("Deleted {name}.")
  0
}

pub fn main() -> u8 {
  options = read_options() catch e { return cli.report(e) }
  if options.list {
    return list_games() catch e { io.report(1, "marble-works: can't list the games: {e}") }
  }

  if options.delete is some(doomed) {
    return delete_game(doomed) catch e { io.report(1, "marble-works: can't delete {doomed}: {e}") }
  }

  name = options.game else default_game
  play(name, options.seed) catch e { io.report(1, "marble-works: can't open {name}: {e}") }
}
