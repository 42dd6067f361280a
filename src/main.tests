// These tests run the real main on a fake terminal. Time is simulated, so waiting takes no time.
import sockets { FakeSignals }
import system { FakeDisk, FakeEnv, FakeLog, FakeStdin, FakeStdout }
import tasks
import unix { FakeTerminal, SignalKind }
import ./save_file
import ./sitting { main_save }
import ./typing { ctrl_c }

with Env = FakeEnv { vars: Map.of_pairs([("HOME", "/home/me")]) },
  Fs, Disk, FileInfo, FileControl = FakeDisk.new(),
  Log = FakeLog.new(),
  Signals = FakeSignals.new(),
  Stdin = FakeStdin { input: [], stays_open: true },
  Stdout, Console = FakeStdout.new(),
  Terminal = FakeTerminal.new()

test "q and then y quits, and the terminal is put back" {
  // If the q were lost, the program would rightly keep running.
  run_as_written()
  Stdin.after(2s, "q")
  Stdin.after(3s, "y")
  expect main() == 0 and Terminal.mode is :normal
  expect Stdout.out.contains("THE MARBLE WORKS")
}

test "the program outlasts a held q, and ends with status 0 at y, in a window of any size" {
  run_as_written()
  (Terminal.columns, Terminal.rows) = each((80, 24), (60, 20), (1, 1))
  Stdin.after(1s, "yqqqqq")
  Stdin.after(2s, "y")
  started = Clock.monotonic()
  expect main() == 0 and Clock.monotonic() - started >= 2s
}

test "Ctrl-C isn't a success" {
  run_as_written()
  Stdin.after(1s, each(ctrl_c, "q{ctrl_c}"))
  expect main() == 130
}

test "the terminal is put back after SIGTERM" {
  run_as_written()  // If the signal were lost, the program would rightly keep running.
  Signals.after(1s, :term)
  _ = main()
  expect Terminal.mode is :normal and Signals.exit_signal == :term
}

test "it says so if there's no terminal" {
  Terminal.attached = false
  expect main() == 1 and Log.lines.any(line => line.contains("can't use the terminal"))
  expect Fs.files.all((_, contents) => contents.is_empty())
}

fn saved_cash() -> Int? {
  saved = try Fs.files.get(main_save)
  save_file.decode(saved).works.cash catch _ { none }
}

// A terminal that stops reading. From then on a plain write would hold up the whole program for
// good, so the game has to have been saved by then, with $165.
type Stalling { at: MonotonicTime, takes_part: Bool }

Stalling is Stdout {
  fn write(self, _data: [u8]) {
    if Clock.monotonic() >= @at { expect saved_cash() == 165 }
  }

  fn flush(self) -> Stdout.flush { :done }

  fn write_unbuffered(self, data: [u8], _more_ms: Int) -> Stdout.write_unbuffered {
    if Clock.monotonic() < @at { return :done }
    _ = tasks.sleep(forever)
    if not @takes_part or data.size < 2 { return :canceled }

    // A frame that's begun is waited for without end. This one gets through, so that main returns.
    _ = tasks.uncanceled(2s, () => tasks.sleep(1s))
    :done
  }
}

type Tenths = Int where 0 <= it <= 120

test "a change is saved in ten seconds, or at a signal, whenever the terminal stops reading" (
  change_after: Tenths,
  signal_after: Tenths,
  is_change_drawn: Bool,
  is_paused: Bool,
  takes_part: Bool,
  choice: u8,
) {
  set_time_limit(120s)
  run_as_written()
  changed = 1s + 100ms * change_after / 2
  signaled = changed + 50ms + 100ms * signal_after
  signal = [SignalKind.term, :hup, :int, :quit][choice % 4]
  if is_paused { Stdin.after(500ms, " ") }
  Stdin.after(changed + 10ms, "x")
  Stdin.after(changed + 30ms, "\t")
  Signals.after(signaled, signal)

  at = Clock.monotonic() + changed + if is_change_drawn { 20ms } else { 5ms }
  _ = tasks.all(
    () => with Stdout = Stalling { at, takes_part } { main() },
    () => {
      _ = tasks.sleep(min(changed + 10s, signaled + 100ms))
      expect saved_cash() == 165
    },
  )

  expect Signals.exit_signal == signal
}

test "Ctrl-C saves the game before it waits for a terminal that has stopped reading" {
  run_as_written()
  Stdin.after(1s, " x")
  Stdin.after(3s, ctrl_c)
  with Stdout = Stalling { at: Clock.monotonic() + 2s, takes_part: false } { expect main() == 130 }
}
