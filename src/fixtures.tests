// The small works and games that tests in several files start from, and the ways to run them.
import ./app { App, Command }
import ./floor { Floor }
import ./piece { Piece }
import ./save_file
import ./starter { lay }
import ./works { Works }

pub fn run_for(edit works: Works, time: Duration) {
  for _ in 0..time.ms() * piece.ticks_per_second / 1000 { works.tick() }
}

// Runs a game for this much real time, at whatever speed it's set to, even if it's paused.
pub fn play_for(edit game: App, time: Duration) {
  for _ in 0..time.ms() / app.frame_time.ms() { game.next_frame() }
}

// A works that's one line of pieces along the top row.
pub fn line(pieces: [Piece]) -> Works {
  var floor = Floor.new()
  lay(edit floor, 0, 0, :east, pieces)
  Works.new(floor, 1)
}

// The gap of each section of rails on the floor.
pub fn gaps(works: Works) -> List<Int> {
  works.floor.tiles.filter_map(tile => if tile.piece is :rail(section) {
    Int(section.gap)
  } else {
    none
  })
}

// A bin is built for the toymaker, and the works runs, by default to 1:14.
pub fn opening(time: Duration = 74s) -> App {
  var game = App.new(1)
  for command in [Command.move(:south), :build(:bin), :turn_up] { game.obey(command) }
  play_for(edit game, time)
  game
}

pub fn reopened(game: App) -> App {
  App.reopen(save_file.decode(save_file.encode(game.progress())), "main")
}
