// Keeps a game saved as it's played. The view hands copies of it to a single writer, so that play
// doesn't wait for the disk, and an older copy can't land on top of a newer one.
import io
import tasks
import extra/term_ui as ui
import ./app { App, Progress }
import ./shelf { Slot }
import ./view

// A change has to be saved within ten seconds, so this leaves time for a slow disk.
const interval = 5s

shared port Saves = Tray { hand_in, pick_up, finish, is_done, failure }
const tray_changed = tasks.Notify.new()

type Tray {
  waiting: Progress? = none,
  is_writing: Bool = false,
  // Why the last try failed, if it did.
  reason: Text? = none,
}

fn Tray.hand_in(edit self, take progress: Progress) { @waiting = progress }
fn Tray.is_done(self) -> Bool { @waiting is none and not @is_writing }
fn Tray.failure(self) -> Text? { @reason }

fn Tray.pick_up(edit self) -> Progress? {
  @is_writing = @waiting is not none
  @waiting.take()
}

fn Tray.finish(edit self, take reason: Text?) {
  @is_writing = false
  @reason = reason
}

// Runs the view until it ends, and then saves once more. Also returns why that failed, if it did.
pub fn play(edit game: App, edit slot: Slot) -> (ui.Ending, Text?) {
  with Saves = Tray {} {
    ending = tasks.cancel_when_with(edit slot, () => run_view(edit game), run_writer)
    as_cleanup(() => try_to_save(edit slot, game.progress()))
    (ending, Saves.failure())
  }
}

fn run_view(edit game: App) -> ui.Ending {
  options = ui.Options { uses_mouse: false, redraw_on: tray_changed }
  ui.run(edit game, options, (edit draft, edit provider) => with ui.View = edit provider {
    show_and_save(edit draft)
  })
}

fn show_and_save(edit game: App) {
  was_asking = game.dialog() == :quitting
  view.show(edit game, Saves.failure())
  if game.dialog() == :quitting and not was_asking { save_and_wait(game) }
  if ui.every("save", interval) { save_soon(game) }

  // No timer runs while Ctrl-Z has the program suspended.
  ui.intercept_keys(event => {
    if event is :key(:char('z'), :ctrl) { save_and_wait(game) }
    false
  })
}

fn save_soon(game: App) {
  Saves.hand_in(game.progress())
  tray_changed.wake_all()
}

fn save_and_wait(game: App) {
  save_soon(game)
  _ = tray_changed.wait_until(() => Saves.is_done())
}

fn run_writer(edit slot: Slot) {
  while tray_changed.wait_for_item(() => Saves.pick_up()) is :ok(progress) {
    try_to_save(edit slot, progress)
    tray_changed.wake_all()
  }
}

fn try_to_save(edit slot: Slot, progress: Progress) {
  // What a failed try left behind may look right, and yet not have reached the disk.
  slot.save(progress, if_changed: Saves.failure() is none) catch e {
    return Saves.finish(match e {
      io.Error(problem) => "{problem.reason}"
      else => "{e}"
    })
  }

  Saves.finish(none)
}
