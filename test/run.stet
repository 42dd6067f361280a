// Types into the built program, PROGRAM, on a terminal of its own, and checks what it draws.
import exec
import net
import settings
import tasks
import unix { SignalKind }
import extra/tui

// Plays the program's output on `screen`, which is a terminal emulator, until that shows `text`.
fn wait_for(terminal: net.Conn, edit screen: tui.Pane, text: Str) {
  // The game's clock keeps drawing, so output alone doesn't show that it's getting anywhere.
  started = Clock.monotonic()
  while not screen.frame(0).text().contains(text) {
    if Clock.monotonic() - started > 50s {
      panic("it didn't show {text}, but {screen.frame(0).text()}")
    }

    output = tasks.limit_waits(10s, () => terminal.next()) catch _ { none }
    _ = screen.push(output else panic("it didn't show {text}, but {screen.frame(0).text()}"))
  }
}

// Moves the hopper to the top left corner at full feed, and winds one belt over all 97 other
// squares.
fn longest_belt() -> Text {
  (left, up) = ("\x1b[D", "\x1b[A")
  var keys = left.repeat(5) + "x" + up + "h++++++++d" + "xd".repeat(12) + "xs"
  for row in 1..7 {
    keys.add((if row % 2 == 1 { "xa" } else { "xd" }).repeat(13) + "xs")
  }

  keys
}

// Games are saved in the folder that this script starts in, or in one below it.
fn variables(state: Setting) -> List<exec.EnvVar> {
  [exec.EnvVar { name: "XDG_STATE_HOME", value: state }]
}

fn start(state: Setting = ".") -> (exec.Child, net.ConnId) {
  program = settings.program("PROGRAM") else panic("PROGRAM isn't set")
  options = exec.Start {
    input: :terminal,
    output: :terminal,
    rows: 24,
    columns: 80,
    input_permit: exec.any_input(),
    settings: variables(state),
  }

  :started(child) = exec.start(program, options) else panic("it didn't start")
  terminal = Exec.stream(child, :input) else panic("it has no terminal")
  (child, terminal)
}

fn listing(state: Setting = ".") -> Text {
  path = settings.text("PROGRAM") else panic("PROGRAM isn't set")
  exec.output("{path} --list", exec.Start { settings: variables(state) })
}

fn main() {
  fill_the_floor_and_quit()
  if not listing().starts_with("main  0/12 orders  $") { panic("it listed {listing()}") }
  kill_while_open()
  close_the_terminal()
  delete_the_folder()
  undo_ten_changes()
  _ = tasks.all(() => signal_while_stalled(:term, "term"), () => signal_while_stalled(:hup, "hup"))
}

// Reopens the full floor, and waits for it to be drawn.
fn reopen(edit screen: tui.Pane) -> (exec.Child, net.ConnId) {
  (child, terminal) = start()
  wait_for(terminal, edit screen, "Welcome back to main.")
  wait_for(terminal, edit screen, "on belts".pad_end(19) + "97")
  (child, terminal)
}

fn expect_to_be_kept_out() {
  (rival, rival_terminal) = start()
  while tasks.limit_waits(10s, () => rival_terminal.next()) is not none {}
  if exec.wait_for_end(rival) is not :exited(1) { panic("the game was opened twice") }
}

fn kill_while_open() {
  var screen = tui.Pane.new(80, 24, 0)
  (child, _terminal) = reopen(edit screen)
  expect_to_be_kept_out()
  if exec.stop(child, :kill, 10s) is not :killed(9) { panic("it wasn't killed") }
}

fn close_the_terminal() {
  var screen = tui.Pane.new(80, 24, 0)
  before = listing()
  (child, terminal) = reopen(edit screen)
  terminal.add("x".bytes)
  wait_for(terminal, edit screen, "Scrapped 1 marble.")
  _ = Net.close(terminal)
  if exec.wait_for_end(child) is not :killed(1) { panic("it didn't end by the hangup") }

  after = listing()
  if after == before or not after.starts_with("main  0/12") { panic("it listed {after}") }
}

fn delete_the_folder() {
  var screen = tui.Pane.new(80, 24, 0)
  before = listing()
  (child, terminal) = start()
  wait_for(terminal, edit screen, "Welcome back to main.")
  _ = exec.output("rm -r marble-works")
  terminal.add("q".bytes)
  wait_for(terminal, edit screen, "The game is saved.")
  expect_to_be_kept_out()
  if exec.stop(child, :kill, 10s) is not :killed(9) { panic("it wasn't killed") }
  if listing() != before { panic("it listed {listing()}") }
}

// The last changes laid nine belts on bare floor and, in a later sitting, removed the last one.
fn undo_ten_changes() {
  var screen = tui.Pane.new(80, 24, 0)
  (child, terminal) = start()
  wait_for(terminal, edit screen, "Welcome back to main.")
  terminal.add("u".repeat(10).bytes)
  wait_for(terminal, edit screen, "on belts".pad_end(19) + "88")
  terminal.add("u".bytes)
  wait_for(terminal, edit screen, "Nothing to undo.")
  if exec.stop(child, :kill, 10s) is not :killed(9) { panic("it wasn't killed") }
}

fn fill_the_floor_and_quit() {
  (child, terminal) = start()
  var screen = tui.Pane.new(80, 24, 0)
  wait_for(terminal, edit screen, "THE MARBLE WORKS")
  terminal.add("ttt".bytes)
  wait_for(terminal, edit screen, "●")
  terminal.add(longest_belt().bytes)
  wait_for(terminal, edit screen, "on belts".pad_end(19) + "97")
  terminal.add(" ".bytes)
  wait_for(terminal, edit screen, "PAUSED")

  // A held q only asks, and the question outlasts a resize.
  terminal.add("qqqqq".bytes)
  wait_for(terminal, edit screen, "Close the works?")
  if Exec.resize(terminal, 20, 60) is not :done { panic("it couldn't be resized") }
  wait_for(terminal, edit screen, "Close the works? y quits")
  terminal.add("\x1b".bytes)
  wait_for(terminal, edit screen, "needs 80 by 24")
  terminal.add("qq".bytes)
  wait_for(terminal, edit screen, "Close the works? y quits")
  terminal.add("y".bytes)

  // Read to the end, since it can't end while the terminal's buffer is full.
  while tasks.limit_waits(10s, () => terminal.next()) is not none {}
  if not exec.wait_for_end(child) is :exited(0) { panic("it didn't end cleanly") }
}

// The terminal stays open, but stops reading, and the signal comes before the first timed save.
fn signal_while_stalled(signal: SignalKind, state: Setting) {
  var screen = tui.Pane.new(80, 24, 0)
  (child, terminal) = start(state)
  wait_for(terminal, edit screen, "THE MARBLE WORKS")
  terminal.add(" qnx".bytes)
  wait_for(terminal, edit screen, "$165 ")
  for _ in 0..40 {
    terminal.add("\t".bytes)
    _ = tasks.sleep(30ms)
  }

  // The runtime waits twelve seconds in all for the terminal.
  if exec.stop(child, signal, 15s) != :killed(signal.number) { panic("it didn't end in time") }
  if not listing(state).starts_with("main  0/12 orders  $165  ") {
    panic("it listed {listing(state)}")
  }
}
