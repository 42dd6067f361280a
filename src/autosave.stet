// Keeps a game saved as it's played. The view hands copies of it to a single writer, so that play
// doesn't wait for the disk, a save doesn't wait for the terminal, and an older copy can't land on
// top of a newer one.
import io
import system
import tasks
import extra/term_ui as ui
import ./app { App, Progress }
import ./shelf { Slot }
import ./view

// A change has to be saved within ten seconds, so this leaves time for a slow disk.
const interval = 5s

shared port Saves = Tray { hand_in, ask, latest, pick_up, finish, is_done, failure }
const tray_changed = tasks.Notify.new()

type Tray {
  progress: Progress,
  is_asked: Bool = false,
  is_writing: Bool = false,
  // Why the last try failed, if it did.
  reason: Text? = none,
}

fn Tray.hand_in(edit self, take progress: Progress) { @progress = progress }
fn Tray.ask(edit self) { @is_asked = true }
fn Tray.latest(self) -> Progress { @progress }
fn Tray.is_done(self) -> Bool { not @is_asked and not @is_writing }
fn Tray.failure(self) -> Text? { @reason }

fn Tray.pick_up(edit self) -> Progress? {
  @is_writing = replace(edit @is_asked, false)
  if @is_writing { @progress } else { none }
}

fn Tray.finish(edit self, take reason: Text?) {
  @is_writing = false
  @reason = reason
}

pub type Outcome = quit | quit_unsaved | interrupted

// Runs the view until it ends, and then saves once more. If that fails, it logs why.
pub fn play(edit game: App, edit slot: Slot) -> Outcome {
  with Saves = Tray { progress: game.progress() } {
    ending = tasks.cancel_when_with(edit slot, () => run_view(edit game), run_writer)
    failure = Saves.failure()
    if failure is some(reason) {
      Log.line("marble-works: the game couldn't be saved: {system.unquoted_line(reason)}")
    }

    match ending {
      :quit => if failure is none { :quit } else { :quit_unsaved }
      :interrupted => :interrupted
    }
  }
}

fn run_view(edit game: App) -> ui.Ending {
  options = ui.Options { uses_mouse: false, redraw_on: tray_changed }
  ui.run(edit game, options, (edit draft, edit provider) => with ui.View = edit provider {
    show_and_save(edit draft)
  })
}

fn show_and_save(edit game: App) {
  was_asking = game.dialog() == :quitting
  view.show(edit game, Saves.failure())

  // A signal can come at any time, and the view then can't end until the terminal takes its frame.
  Saves.hand_in(game.progress())
  if game.dialog() == :quitting and not was_asking { save_and_wait() }
  if ui.every("save", interval) { save_soon() }

  // No timer runs while Ctrl-Z has the program suspended.
  ui.intercept_keys(event => {
    if event is :key(:char('z'), :ctrl) { save_and_wait() }
    false
  })
}

fn save_soon() {
  Saves.ask()
  tray_changed.wake_all()
}

fn save_and_wait() {
  save_soon()
  _ = tray_changed.wait_until(() => Saves.is_done())
}

// This is canceled when the view ends or a signal comes, and then makes the last save.
fn run_writer(edit slot: Slot) {
  while tray_changed.wait_for_item(() => Saves.pick_up()) is :ok(progress) {
    try_to_save(edit slot, progress)
    tray_changed.wake_all()
  }

  tasks.uncanceled(forever, () => try_to_save(edit slot, Saves.latest()))
}

fn try_to_save(edit slot: Slot, progress: Progress) {
  // What a failed try left behind may look right, and yet not have reached the disk.
  slot.save(progress, if_changed: Saves.failure() is none) catch e {
    return Saves.finish(match e {
      io.Error(problem) => "{problem.reason}"
      else => "{e}"
    })
  }

  Saves.finish(none)
}
