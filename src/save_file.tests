import ./app { App, Command }

fn run_for(edit game: App, frames: Size) {
  for _ in 0..frames { game.next_frame() }
}

// A bin is built for the toymaker, and the works runs to 1:14.
fn opening() -> App {
  var game = App.new(1)
  for command in [Command.move(:south), :build(:bin), :turn_up] { game.obey(command) }
  run_for(edit game, 74 * 20)
  game
}

fn reopened(game: App) -> App { App.reopen(decode(encode(game.progress()))) }

test "a game that's reopened after every command goes on just as one that was never left" (
  seed: Int,
  turns: List<(Command, u8)>,
) {
  set_time_limit(120s)
  var steady = App.new(seed)
  run_for(edit steady, 800)
  var broken = copy steady
  for (command, frames) in turns {
    broken = reopened(broken)

    // A game reopens on the floor, and some commands do something else in the report.
    if steady.shows_report { broken.obey(:toggle_report) }

    steady.obey(command)
    broken.obey(command)
    run_for(edit steady, frames % 32)
    run_for(edit broken, frames % 32)
    expect bytes.encode(broken.progress()) == bytes.encode(steady.progress())
  }
}

test "a game reopens paused on the floor, with its cursor, its heading and its speed" {
  var game = opening()
  for command in [Command.move(:south), :lay(:west), :next_speed, :toggle_report, :open(:help)] {
    game.obey(command)
  }

  game.next_frame()
  back = reopened(game)
  expect back.is_paused and not back.shows_report and back.dialog() is none
  expect (back.cursor, back.heading, back.speed, back.frames_since_tick)
    == (game.cursor, :west, 2, 2)
}

test "a save that's cut short at any length, or has anything after it, is damaged" {
  saved = encode(opening().progress())
  for size in 0..saved.size { expect decode(saved[..size]) fails :damaged }
  expect decode(saved + [0]) fails :damaged
}

test "a save with any one byte changed is damaged" {
  var saved = encode(opening().progress())
  flipped_bits: u8 = each(0x01, 0x80, 0xff)
  for at in 0..saved.size {
    saved[at] ^= flipped_bits
    expect decode(saved) fails :damaged
    saved[at] ^= flipped_bits
  }
}

test "a save in a later format is told apart from a damaged one" {
  contents = bytes.encode(opening().progress())
  expect decode(wrap(1, contents)).works.cash == 294
  expect decode(wrap(2, contents)) fails :later_format
}
