// Plays a game on a terminal that may stop reading.
//
// `ScreenIo.write` holds up the whole program until the terminal has taken the text, which would
// keep the game from being saved. `PatientScreen` keeps such text for the next frame, which lets
// other tasks run as it waits.
import screen_io { ScreenIo }
import terminal
import ./app { App }
import ./autosave { Outcome }
import ./shelf { Slot }

// This calls `autosave.play` by name, since a closure that was passed in wouldn't get the
// providers.
pub fn play(screen: terminal.Screen, edit game: App, edit slot: Slot) -> Outcome {
  with ScreenIo = screen.io(), Backlog = Unsent {} {
    outcome = with ScreenIo = PatientScreen {} { autosave.play(edit game, edit slot) }
    flush()
    outcome
  }
}

shared port Backlog = Unsent { add, take_all }
data Unsent { text: Text = "" }

fn Unsent.add(edit self, text: Str) { @text.add(text) }
fn Unsent.take_all(edit self) -> Text { replace(edit @text, "") }

data PatientScreen {}

PatientScreen is ScreenIo {
  forward size, palette, is_full_screen, hold, release, read, wait_for_resize

  fn write(self, text: Str) { Backlog.add(text) }
  fn draw(self, text: Str) -> ScreenIo.draw { ScreenIo.draw(Backlog.take_all() + text) }

  fn suspend(self) -> ScreenIo.suspend {
    flush()
    ScreenIo.suspend()
  }
}

// This may never return, so call it only once the game has been saved.
fn flush() { ScreenIo.write(Backlog.take_all()) }
