// The Marble Works: runs the game on the terminal until the player quits.
import cli
import io
import screen_io { ScreenIo }
import terminal
import extra/term_ui as ui
import ./app { App }
import ./shelf { Name, Slot }
import ./view

// Grind and sort marbles for your customers.
data Options {
  game: Name?,  // the game to start or carry on, if it isn't main
  seed: Int?,   // get the same lumps and shavings in a new game, until you play differently
}

Options is cli.Cli { game as "--game NAME" }

const default_game: Name = "main"

// How long the program has to finish after a signal such as SIGTERM.
const time_to_stop = 5s

// Takes over the terminal, runs the view until it ends, saves the game, and then puts the terminal
// back. Returns the exit status.
fn run_on_screen(edit app: App, slot: Slot) -> u8 {
  (status, received) = terminal.full_screen(time_to_stop, screen => with ScreenIo = screen.io() {
    options = ui.Options { uses_mouse: false }
    ending = ui.run(edit app, options, (edit draft, edit provider) => with ui.View = edit provider {
      view.show(edit draft)
    })

    // The keyboard is still taken over, so a second Ctrl-C can't cut this short.
    save_status = save_on_leaving(app, slot)
    match ending {
      :quit => save_status
      :interrupted => 130  // as a shell reports Ctrl-C
    }
  })

  // If a signal stopped the program, it exits by that signal once main has returned.
  if received is some(signal) { Signals.exit_with_signal(signal) }
  status
}

fn save_on_leaving(app: App, slot: Slot) -> u8 {
  as_cleanup(() => slot.save(app.progress())) catch e {
    return io.report(1, "marble-works: the game couldn't be saved: {e}")
  }

  0
}

fn play(name: Name, seed: Int?) -> u8 {
  slot = shelf.reserve(name)
  is_saved = slot.has_save()
  if is_saved and seed is not none {
    return io.report(
      2,
      "marble-works: --seed is only for a new game, and {name} is already saved. Choose another name with --game, or remove this one with --delete.",
    )
  }

  var app = if is_saved {
    App.reopen(slot.load())
  } else {
    App.new(seed else Random.below(1 << 32))
  }

  run_on_screen(edit app, slot) catch e {
    io.report(1, "marble-works: can't use the terminal: {e}")
  }
}

pub fn main() -> u8 {
  options = cli.read<Options>("marble-works") catch e { return cli.report(e) }
  name = options.game else default_game
  play(name, options.seed) catch e { io.report(1, "marble-works: can't open {name}: {e}") }
}
