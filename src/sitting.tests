// Starts, stops and reopens the real main on a simulated machine, where several copies of it can
// share one disk.
import extra/tui
import server/scenarios { HostProcess, read_file_bytes, run_command, start_command, wait }
import ./main as program
import ./typing { typed }

pub const games_folder = "/home/me/.local/state/marble-works"
pub const main_save = "/home/me/.local/state/marble-works/main.save"
pub const main_lock = "/home/me/.local/state/marble-works/main.lock"
pub const opening_line = "main  1/12 orders  $294  1:14\n"

pub fn on_a_machine(scene: fn()) {
  scenarios.run(program.main, autostart: false, settings: ["HOME=/home/me"], scene)
}

// A run of the program on a terminal of its own.
pub type Sitting {
  pub readonly process: HostProcess,
  pane: tui.Pane = tui.Pane.new(80, 24, 0),
  bytes_seen: Size = 0,
}

pub fn Sitting.new(arguments: Str = "") -> Sitting {
  var sitting = Sitting { process: start_command(arguments, has_terminal: true) }
  sitting.wait_for("THE MARBLE WORKS")
  sitting
}

pub fn Sitting.screen(edit self) -> Text {
  output = @process.terminal_output()
  _ = @pane.push(output.bytes[@bytes_seen..])
  @bytes_seen = output.size
  @pane.frame(0).text()
}

// Looks at every frame, since at top speed the clock shows each second for just two or three.
pub fn Sitting.wait_for(edit self, text: Str, time: Duration = 1s) {
  for _ in 0..time.ms() / 50 {
    if @screen().contains(text) { return }
    wait(50ms)
  }

  expect @screen().contains(text)
}

pub fn Sitting.send(edit self, keys: Str) { @process.type_text(typed(keys)) }

// Sends the keys, and waits for the screen to show that they've been taken.
pub fn Sitting.press(edit self, keys: Str, expected: Str) {
  @send(keys)
  @wait_for(expected)
}

// Lets the works run for about this long, and pauses it when the clock shows `clock`.
pub fn Sitting.pause_at(edit self, clock: Str, after: Duration) {
  wait(after - 1s)
  @wait_for("orders   {clock} ", 2s)
  @press(" ", "{clock}   PAUSED")
}

pub fn Sitting.quit(edit self) {
  @press("q", "The game is saved.")
  @send("y")
  expect @process.wait_for_exit(1s) == 0
}

pub fn Sitting.kill(edit self) {
  @process.signal(:kill)
  expect @process.wait_for_exit(1s) == 137
}

// The floor, the orders, the counts, the chart and the warning.
pub fn Sitting.works_shown(edit self) -> Text { @screen().lines()[..22].join("\n") }

pub fn Sitting.shows(edit self, texts: [Str]) {
  for text in texts { expect @screen().contains(text) }
}

pub fn play_the_opening() -> Sitting {
  var sitting = Sitting.new("--seed 1")
  sitting.press("vb+", "Bin for B")
  sitting.pause_at("1:14", after: 74s)
  sitting
}

pub fn save_the_opening() -> List<u8> {
  var sitting = play_the_opening()
  sitting.quit()
  read_file_bytes(main_save) else panic("it wasn't saved")
}

// Starts a game, pauses it at once, removes the first rails, and saves that.
pub fn save_without_rails() -> Sitting {
  var sitting = Sitting.new("--seed 1")
  sitting.press(" xq", "The game is saved.")
  sitting.press("n", "$165 ")
  sitting
}

pub fn listing() -> Text {
  result = run_command("--list")
  expect result.exit_code == 0 and result.stderr == ""
  result.stdout
}

// Expects the program to end with this status and say why, without taking over the screen.
pub fn expect_refusal(arguments: Str, status: Int, reason: Str) {
  process = start_command(arguments, has_terminal: true)
  expect process.wait_for_exit(1s) == status
  expect process.stderr().contains(reason) and not process.terminal_output().contains("\x1b[?1049h")
}
