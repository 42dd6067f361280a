// The folder of saved games. NAME.save is a game, and whoever has locked NAME.lock may change it.
import io
import settings
import unix { FileInfo }
import ./app { Progress }
import ./save_file { is_same_game }

const longest_name = 20
const save_suffix = ".save"

pub type Name = Text
  where is_name(it),
    "has to be 1 to 20 lowercase letters, digits or hyphens, and can't begin with a hyphen"

fn is_name(text: Str) -> Bool {
  1 <= text.size <= longest_name
    and not text.starts_with("-")
    and text.bytes.all(byte => byte is 'a'..='z' | '0'..='9' | '-')
}

pub type Obstacle = no_home | open_elsewhere | saved_elsewhere | no_such_game

pub Obstacle is Shown {
  fn text(self) -> LogLine {
    match self {
      :no_home => "neither XDG_STATE_HOME nor HOME is set"
      :open_elsewhere => "it's open in another terminal"
      :saved_elsewhere => "another terminal has saved different play"
      :no_such_game => "there's no saved game of that name"
    }
  }
}

fn folder() -> Path {
  settings.path("XDG_STATE_HOME/marble-works")
    else settings.path("HOME/.local/state/marble-works")
    else fail Obstacle.no_home
}

fn save_path(name: Name) -> Path { "{folder()}/{name}{save_suffix}" }
fn lock_path(name: Name) -> Path { "{folder()}/{name}.lock" }

// The saved games, in ASCII order.
pub fn names() -> List<Name> {
  files = io.list_names(folder()) catch io.Error { reason: :missing, .. } { return [] }

  // The files' own order won't do, since a-b.save comes before a.save.
  files.filter_map(file => Name.of(try file.strip_suffix(save_suffix))).sorted()
}

// Reads a game even if it's open, which is safe because a save replaces the whole file at once.
// Returns none if it has been deleted.
pub fn peek(name: Name) -> Progress? {
  saved = io.read(save_path(name)) catch e {
    if not io.exists(save_path(name)) { return none }
    fail e
  }

  save_file.decode(saved)
}

pub fn delete(name: Name) {
  // Looking first leaves no lock file behind for a name that's mistyped.
  if not io.exists(save_path(name)) { fail Obstacle.no_such_game }
  slot = reserve(name)
  if not slot.has_save() { fail Obstacle.no_such_game }
  io.remove(save_path(name))
}

// The right to change one game's save. It lasts until it's dropped, or the program ends in any way.
//
// This program never removes a lock file, since two terminals could then each lock a different file
// of one name. The player still can, and so let in another terminal. So before each save, a slot
// checks both that it has the lock and that the file holds nobody else's play.
pub type Slot { name: Name, lock: io.Lock, last_use: LastUse = :unused }

// What a slot last did with its save, which says what the file holds if nobody else has changed it.
type LastUse =
  | unused
  // Another terminal may write the same play again, in the latest format.
  | loaded(as_read: List<u8>, as_rewritten: List<u8>)
  // A write that fails can leave either the old save or the new.
  | began_writing(before: List<u8>?, after: List<u8>)
  | saved(List<u8>)

fn LastUse.accounts_for(self, found: [u8]) -> Bool {
  match self {
    :unused => false
    :loaded(as_read, as_rewritten) =>
      is_same_game(found, as_read) or is_same_game(found, as_rewritten)
    :began_writing(before, after) =>
      (before is some(earlier) and is_same_game(found, earlier)) or is_same_game(found, after)
    :saved(contents) => is_same_game(found, contents)
  }
}

pub fn reserve(name: Name) -> Slot {
  claim never uses files except [files.read, io.make_folders, io.lock]
  claim if succeeds { io.lock returned _ }

  Slot { name, lock: take_lock(name) }
}

fn take_lock(name: Name) -> io.Lock {
  games = folder()
  io.make_folders(games)
  if FileInfo.check_access(games, :write) is :failed(reason) { fail io.error(games, reason) }
  io.lock(lock_path(name), 0s) catch io.Error { reason: :busy, .. } { fail Obstacle.open_elsewhere }
}

pub fn Slot.has_save(self) -> Bool { io.exists(save_path(@name)) }

pub fn Slot.load(edit self) -> Progress {
  saved = io.read(save_path(@name))
  progress = save_file.decode(saved)
  @last_use = :loaded(saved, save_file.encode(progress))
  progress
}

// Fails if another terminal has the game open, or has saved different play. With `if_changed`, this
// writes nothing if the file already holds just this game.
pub fn Slot.save(edit self, progress: Progress, if_changed: Bool) {
  // io.update replaces a file all at once, or not at all.
  claim never uses files except [files.read, take_lock, io.update]

  @renew_lock()
  contents = save_file.encode(progress)
  if not (if_changed and @holds(contents)) { @write(contents) }
  @last_use = :saved(contents)
}

// Takes the lock again, unless the file that was locked is still the one that another terminal
// would try.
fn Slot.renew_lock(edit self) {
  keeps_others_out = io.stat(lock_path(@name)) is some(named)
    and Disk.stat_file(@lock.file) is :ok(locked)
    and named.is_same_file(locked)
  if not keeps_others_out { @lock = take_lock(@name) }
}

// A save that can't be read holds no game, so it's written again.
fn Slot.holds(self, contents: [u8]) -> Bool {
  is_same_game(io.read(save_path(@name)), contents) catch _ { false }
}

fn Slot.write(edit self, contents: [u8]) {
  // Updates take turns, so no terminal saves between this look and the write, lock or no lock.
  io.update(save_path(@name), wait: 0s, found => {
    if found is some(saved) and @is_other_play(saved, contents) { fail Obstacle.saved_elsewhere }
    @last_use = :began_writing(found, contents)
    copy contents
  })
}

// Whether writing `contents` over `found` would lose what another terminal has saved. A damaged
// save is nobody's play, since it can't be opened.
fn Slot.is_other_play(self, found: [u8], contents: [u8]) -> Bool {
  save_file.is_whole(found)
    and not is_same_game(found, contents)
    and not @last_use.accounts_for(found)
}
