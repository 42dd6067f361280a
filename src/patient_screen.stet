// `ScreenIo.write` holds up the whole program until the terminal has taken the text, so a terminal
// that has stopped reading would keep the game from being saved. This provider keeps such text for
// the next frame, which lets other tasks run as it waits.
import screen_io { ScreenIo }

pub shared port Backlog = Unsent { add, take_all }
pub data Unsent { text: Text = "" }

fn Unsent.add(edit self, text: Str) { @text.add(text) }
fn Unsent.take_all(edit self) -> Text { replace(edit @text, "") }

pub data PatientScreen {}

pub PatientScreen is ScreenIo {
  forward size, palette, is_full_screen, hold, release, read, wait_for_resize

  fn write(self, text: Str) { Backlog.add(text) }
  fn draw(self, text: Str) -> ScreenIo.draw { ScreenIo.draw(Backlog.take_all() + text) }

  fn suspend(self) -> ScreenIo.suspend {
    flush()
    ScreenIo.suspend()
  }
}

// This may never return, so call it only once the game has been saved.
pub fn flush() { ScreenIo.write(Backlog.take_all()) }
