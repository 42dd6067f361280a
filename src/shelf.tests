import system { FakeDisk, FakeEnv, FakeLog }
import ./app { App }

with Env = FakeEnv { vars: Map.of_pairs([("XDG_STATE_HOME", "/state")]) },
  Fs, Disk, FileInfo, FileControl = FakeDisk.new(),
  Log = FakeLog.new()

// Each different play of the game has a number, which is its seed.
fn play_of(number: Int) -> Progress { App.new(number).progress() }

fn is_saved_as(number: Int?) -> Bool {
  Fs.files.get("/state/marble-works/main.save")
    == number.map(play => save_file.encode(play_of(play)))
}

// A terminal that has the game open. `knows` is the play that it opened, or last saved.
type Seat { slot: Slot, play: Int, knows: Int? }

// Three terminals, and what should be true of the files that they share.
type Room {
  seats: [Seat?; 3] = [none, none, none],
  holder: Int? = none,
  saved: Int? = none,
  plays: Int = 0,
}

fn Room.open(edit self, terminal: Int) {
  if @holder is not none {
    expect reserve("main") fails Obstacle.open_elsewhere
    return
  }

  var slot = reserve("main")
  if slot.has_save() { _ = slot.load() }
  @plays += 1
  @seats[terminal] = Seat { slot, play: @saved else @plays, knows: @saved }
  @holder = terminal
}

// If the disk falters, this many syncs work first, so the save may or may not be replaced.
fn Room.try_to_save(edit self, terminal: Int, falters_after: Int? = none) {
  edit seat = @seats[terminal] else panic("it isn't open")
  Fs.syncs_before_failure = falters_after
  has_saved = {
    seat.slot.save(play_of(seat.play), if_changed: true)
    true
  } catch _ {
    false
  }

  Fs.syncs_before_failure = none

  @holder = @holder else terminal
  may_save = @holder == terminal and (@saved is none or @saved == seat.knows)
  expect has_saved == may_save or (falters_after is not none and not has_saved)
  if has_saved or (may_save and is_saved_as(seat.play)) {
    (@saved, seat.knows) = (seat.play, seat.play)
  }
}

type Step = play | idle | falter | close | delete_lock | delete_folder

test "a terminal saves just when no other has the game open or has saved different play" (
  steps: [(Step, u8); 40],
) {
  set_time_limit(120s)
  var room = Room {}
  for (step, choice) in steps {
    terminal = Int(choice % 3)
    if step is :play | :falter and edit room.seats[terminal] is some(seat) {
      room.plays += 1
      seat.play = room.plays
    }

    match step {
      :delete_lock => {
        io.remove("{folder()}/main.lock")
        room.holder = none
      }
      :delete_folder => {
        io.remove_tree(folder())
        (room.holder, room.saved) = (none, none)
      }
      _ if room.seats[terminal] is none => room.open(terminal)
      :play | :idle => room.try_to_save(terminal)
      :falter if room.holder == terminal => room.try_to_save(terminal, Int(choice / 3 % 2))
      :falter => {}
      :close => {
        room.seats[terminal] = none
        if room.holder == terminal { room.holder = none }
      }
    }

    expect is_saved_as(room.saved)
  }
}
