// The folder of saved games. NAME.save is a game, and whoever has locked NAME.lock may change it.
import io
import settings
import unix { FileInfo }
import ./app { Progress }
import ./save_file

const longest_name = 20

pub type Name = Text
  where is_name(it),
    "has to be 1 to 20 lowercase letters, digits or hyphens, and can't begin with a hyphen"

fn is_name(text: Str) -> Bool {
  1 <= text.size <= longest_name
    and not text.starts_with("-")
    and text.bytes.all(byte => byte is 'a'..='z' | '0'..='9' | '-')
}

pub type Obstacle = no_home | open_elsewhere

pub Obstacle is Shown {
  fn text(self) -> LogLine {
    match self {
      :no_home => "neither XDG_STATE_HOME nor HOME is set"
      :open_elsewhere => "it's open in another terminal"
    }
  }
}

fn folder() -> Path {
  settings.path("XDG_STATE_HOME/marble-works")
    else settings.path("HOME/.local/state/marble-works")
    else fail Obstacle.no_home
}

// The sole right to change one game's save. It lasts until it's dropped, or the program ends in
// any way.
pub type Slot { path: Path, lock: io.Lock }

pub fn reserve(name: Name) -> Slot {
  games = folder()
  io.make_folders(games)
  if FileInfo.check_access(games, :write) is :failed(reason) { fail io.error(games, reason) }

  // A lock file is never removed, or two programs could each lock a different file of one name.
  lock = io.lock("{games}/{name}.lock", 0s) catch io.Error { reason: :busy, .. } {
    fail Obstacle.open_elsewhere
  }

  Slot { path: "{games}/{name}.save", lock }
}

pub fn Slot.has_save(self) -> Bool { io.exists(@path) }
pub fn Slot.load(self) -> Progress { save_file.decode(io.read(@path)) }

// With `if_changed`, this writes nothing if the file already holds just this game.
pub fn Slot.save(self, progress: Progress, if_changed: Bool) {
  contents = save_file.encode(progress)
  is_up_to_date = if_changed and ((io.read(@path) == contents) catch _ { false })
  if not is_up_to_date { io.save(@path, contents) }
}
