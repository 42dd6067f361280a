// The folder of saved games. NAME.save is a game, and whoever has locked NAME.lock may change it.
import io
import settings
import unix { FileInfo }
import ./app { Progress }
import ./save_file

const longest_name = 20
const save_suffix = ".save"

pub type Name = Text
  where is_name(it),
    "has to be 1 to 20 lowercase letters, digits or hyphens, and can't begin with a hyphen"

fn is_name(text: Str) -> Bool {
  1 <= text.size <= longest_name
    and not text.starts_with("-")
    and text.bytes.all(byte => byte is 'a'..='z' | '0'..='9' | '-')
}

pub type Obstacle = no_home | open_elsewhere | no_such_game

pub Obstacle is Shown {
  fn text(self) -> LogLine {
    match self {
      :no_home => "neither XDG_STATE_HOME nor HOME is set"
      :open_elsewhere => "it's open in another terminal"
      :no_such_game => "there's no saved game of that name"
    }
  }
}

fn folder() -> Path {
  settings.path("XDG_STATE_HOME/marble-works")
    else settings.path("HOME/.local/state/marble-works")
    else fail Obstacle.no_home
}

fn save_path(name: Name) -> Path { "{folder()}/{name}{save_suffix}" }

// The saved games, in ASCII order.
pub fn names() -> List<Name> {
  files = io.list_names(folder()) catch io.Error { reason: :missing, .. } { return [] }

  // The files' own order won't do, since a-b.save comes before a.save.
  files.filter_map(file => Name.of(try file.strip_suffix(save_suffix))).sorted()
}

// Reads a game even if it's open, which is safe because a save replaces the whole file at once.
// Returns none if it has been deleted.
pub fn peek(name: Name) -> Progress? {
  saved = io.read(save_path(name)) catch e {
    if not io.exists(save_path(name)) { return none }
    fail e
  }

  save_file.decode(saved)
}

pub fn delete(name: Name) {
  // Looking first leaves no lock file behind for a name that's mistyped.
  if not io.exists(save_path(name)) { fail Obstacle.no_such_game }
  slot = reserve(name)
  if not slot.has_save() { fail Obstacle.no_such_game }
  io.remove(slot.path)
}

// The sole right to change one game's save. It lasts until it's dropped, or the program ends in
// any way.
pub type Slot { path: Path, lock: io.Lock }

pub fn reserve(name: Name) -> Slot {
  claim never uses files except [files.read, io.make_folders, io.lock]
  claim if succeeds { io.lock returned _ }

  games = folder()
  io.make_folders(games)
  if FileInfo.check_access(games, :write) is :failed(reason) { fail io.error(games, reason) }

  // A lock file is never removed, or two programs could each lock a different file of one name.
  lock = io.lock("{games}/{name}.lock", 0s) catch io.Error { reason: :busy, .. } {
    fail Obstacle.open_elsewhere
  }

  Slot { path: save_path(name), lock }
}

pub fn Slot.has_save(self) -> Bool { io.exists(@path) }
pub fn Slot.load(self) -> Progress { save_file.decode(io.read(@path)) }

// With `if_changed`, this writes nothing if the file already holds just this game.
pub fn Slot.save(self, progress: Progress, if_changed: Bool) {
  // io.save replaces a file all at once, or not at all.
  claim never uses files except [files.read, io.save]

  contents = save_file.encode(progress)
  is_up_to_date =
    if_changed and (save_file.is_same_game(io.read(@path), contents) catch _ { false })
  if not is_up_to_date { io.save(@path, contents) }
}
