// A game on a screen with no terminal, for tests that press keys and read what's drawn.
import extra/term_ui as ui
import extra/tui { Frame }
import ./app { App }
import ./fixtures { play_for }
import ./grid
import ./typing { typed }
import ./view

pub data Player { game: App, session: ui.Session, save_failure: Text? = none }

pub fn Player.new(size: (Int, Int) = (80, 24)) -> Player {
  var player = Player { game: App.new(1), session: ui.Session.new(size) }
  _ = player.screen()
  player
}

pub fn paused_player() -> Player {
  var player = Player.new()
  player.press(" ")
  player
}

fn Player.frame(edit self) -> Frame {
  @session.render((edit provider) => with ui.View = edit provider {
    view.show(edit @game, @save_failure)
  })
}

pub fn Player.screen(edit self) -> Text { @frame().text() }
pub fn Player.highlighted(edit self) -> Text { ui.highlighted_text(@frame()) }

pub fn Player.press(edit self, keys: Str) {
  @session.send_keys(typed(keys))
  _ = @screen()
}

pub fn Player.resize(edit self, size: (Int, Int)) {
  @session.resize(size)
  _ = @screen()
}

// Runs the works without drawing it.
pub fn Player.skip(edit self, time: Duration) { play_for(edit @game, time) }

// Lets time pass as it does on a terminal, and draws every frame.
pub fn Player.watch(edit self, time: Duration) {
  for _ in 0..time.ms() / app.frame_time.ms() {
    @session.advance(app.frame_time)
    _ = @screen()
  }
}

// The two rows of cells that a square of the floor takes up, in a window of 80 by 24.
pub fn Player.square(edit self, spot: grid.Spot) -> List<Text> {
  (left, top) = (4 * grid.column_of(spot), 1 + 2 * grid.row_of(spot))
  screen = @screen()
  screen.lines()[top..top + 2]
    .map(line => line.char_list()[left..left + 4].map(cell => "{cell}").join(""))
}

// The line that has the reply to a key, or else a warning.
pub fn Player.reply(edit self) -> Text { @screen().lines()[21].trim() }

// The number that ends the screen's line with these words.
pub fn count_after(screen: Str, words: Str) -> Int? {
  line = try screen.lines().first_where(line => line.contains(words))
  (try line.words().last()).to_int()
}

// The starter is fed so hard, for eight minutes, that its worn rails hold up the line.
pub fn player_on_worn_rails() -> Player {
  var player = paused_player()
  player.press("<<<<<+++++++>>>>>>>sj^<<")
  player.skip(8m)
  player
}
