// Saving, as a player sees it. The tests of a terminal that has stopped reading are in main.tests.
import server/scenarios { read_file_bytes, set_disk_fault, wait, write_file }
import ./app
import ./piece
import ./player { Player }
import ./save_file { first_format_save, forged_progress }
import ./sitting {
  Sitting, listing, main_save, on_a_machine, opening_line, play_the_opening, save_the_opening,
  save_without_rails,
}
import ./typing { ctrl_c, ctrl_z }

// ## When a game is saved

test "Ctrl-C, a signal and a closed terminal each save the game as they end it" with scenarios {
  set_time_limit(120s)
  (way, status) = each(("Ctrl-C", 130), ("SIGTERM", 143), ("hangup", 129))
  on_a_machine(() => {
    var sitting = play_the_opening()
    sitting.press("vj", "$289 ")
    left_at = sitting.works_shown()
    match way {
      "Ctrl-C" => sitting.send(ctrl_c)
      "SIGTERM" => sitting.process.signal(:term)
      else => sitting.process.signal(:hup)
    }

    expect sitting.process.wait_for_exit(1s) == status
    sitting = Sitting.new()
    expect sitting.works_shown() == left_at
  })
}

test "a killed game reopens at once, with every change from ten seconds before" with scenarios {
  set_time_limit(120s)
  (keys, size) = each(("", (80, 24)), ("?", (80, 24)), ("", (60, 20)))
  on_a_machine(() => {
    var sitting = play_the_opening()
    wait(11s)
    sitting.press("vj{keys}", "$289 ")
    sitting.process.resize(size.0, size.1)
    wait(10s)
    sitting.kill()
    sitting = Sitting.new()
    sitting.shows(["$289 ", "Junk chute", "1:14   PAUSED"])
  })
}

test "the game is safe from a power cut as soon as the question says that it's saved"
    with scenarios {
  on_a_machine(() => {
    var sitting = Sitting.new()
    set_disk_fault(:slow(200ms))
    sitting.press("vvjq", "The game is saved.")
    scenarios.power_loss()
    sitting = Sitting.new()
    sitting.shows(["$145 "])
  })
}

test "a game that's suspended has been saved" with scenarios {
  on_a_machine(() => {
    var sitting = Sitting.new()
    sitting.press("vvj", "$145 ")
    sitting.send(ctrl_z)
    wait(1s)
    sitting.kill()
    sitting = Sitting.new()
    sitting.shows(["$145 "])
  })
}

test "a slow disk holds up neither the clock nor the keys" with scenarios {
  on_a_machine(() => {
    var sitting = Sitting.new()
    set_disk_fault(:slow(2s))
    wait(5500ms)
    sitting.press("vvj", "$145 ")
    wait(10s)
    sitting.shows(["0:15   ×1"])
    expect read_file_bytes(main_save) is not none
  })
}

test "a game that hasn't changed isn't written again, unless its save has gone" with scenarios {
  on_a_machine(() => {
    var sitting = Sitting.new()
    sitting.press(" q", "The game is saved.")
    changes = scenarios.main_host().edit_disk((edit disk) => disk.changes_tried)
    wait(1m)
    expect scenarios.main_host().edit_disk((edit disk) => disk.changes_tried) == changes
    scenarios.remove_file(main_save)
    sitting.send("n")
    sitting.quit()
    expect read_file_bytes(main_save) is not none
  })
}

test "a game from the first format isn't written again either, until it changes" with scenarios {
  on_a_machine(() => {
    write_file(main_save, first_format_save)
    var sitting = Sitting.new()
    sitting.quit()
    expect read_file_bytes(main_save) == first_format_save
    sitting = Sitting.new()
    sitting.press("vj", "$125 ")
    sitting.quit()
    expect listing() == "main  0/12 orders  $125  0:16\n"
  })
}

test "a save that's damaged in play is replaced by a whole one" with scenarios {
  on_a_machine(() => {
    var sitting = save_without_rails()
    write_file(main_save, each("", "The Marble Works\n"))
    sitting.quit()
    expect listing() == "main  0/12 orders  $165  0:00\n"
  })
}

// ## When a save fails

// Reopens the opening, fills the disk, and buys a junk chute.
fn play_on_a_full_disk() -> Sitting {
  var sitting = Sitting.new()
  set_disk_fault(:full)
  sitting.press("vj", "$289 ")
  sitting.wait_for("Not saved", 10s)
  sitting
}

test "on a full disk the last good save stays, and quitting says why it failed" with scenarios {
  set_time_limit(120s)
  (keys, status) = each(("y", 1), (ctrl_c, 130))
  on_a_machine(() => {
    saved = save_the_opening()
    var sitting = play_on_a_full_disk()
    sitting.press(" ", "×1")
    sitting.wait_for("1:15   ×1", 2s)
    expect scenarios.consistently(6s, () => sitting.screen().contains("Not saved"))
    sitting.press("q", "The game couldn't be saved: the disk is full.")
    sitting.send(keys)
    expect sitting.process.wait_for_exit(1s) == status
    expect sitting.process.stderr().contains("couldn't be saved: the disk is full")
    expect read_file_bytes(main_save) == saved and listing() == opening_line
  })
}

test "Not saved goes within ten seconds once there's room" with scenarios {
  set_time_limit(120s)
  on_a_machine(() => {
    _ = save_the_opening()
    var sitting = play_on_a_full_disk()
    sitting.press("q", "The game couldn't be saved")
    sitting.send("n")
    set_disk_fault(:ok)
    wait(10s)
    expect not sitting.screen().contains("Not saved")
    expect listing() == "main  1/12 orders  $289  1:14\n"
    sitting.quit()
  })
}

test "however a save is cut short, the game reopens as it was before it or after" with scenarios {
  set_time_limit(120s)
  changes_that_work = each(0..10)
  on_a_machine(() => {
    var sitting = Sitting.new()
    sitting.press(" vvjq", "The game is saved.")
    sitting.press("ng", "$90 ")
    scenarios.main_host().edit_disk((edit disk) => disk.power_loss_after = changes_that_work)
    sitting.press("q", "Close the works?")
    is_saved = sitting.screen().contains("The game is saved.")
    scenarios.power_loss()
    sitting = Sitting.new()
    expect sitting.screen().contains("$90 ")
      or (sitting.screen().contains("$145 ") and not is_saved)
  })
}

test "a save that failed at any sync is safe from a power cut once a later try succeeds"
    with scenarios {
  on_a_machine(() => {
    var sitting = save_without_rails()
    set_disk_fault(:error_after(each(0, 1)))
    sitting.press("uq", "The game couldn't be saved")
    set_disk_fault(:ok)
    sitting.press("nq", "The game is saved.")
    scenarios.power_loss()
    expect listing() == "main  0/12 orders  $150  0:00\n"
  })
}

test "Not saved is in the top line under any dialog, in the charts and in a small window" {
  var player = Player.new(each((80, 24), (200, 60), (60, 20), (20, 2)))
  player.press(each("", "\t"))
  if each(false, true) { player.game.obey(:open(each(app.Dialog.all))) }
  player.save_failure = "it broke"
  expect player.screen().lines()[0].contains("Not saved")
  player.save_failure = none
  expect not player.screen().contains("Not saved")
}

test "Not saved hides nothing, even beside a fortune and a long clock" {
  (cash, minutes) = each((294, 1), (99_999, 100), (99_999_999, 9_999))
  var player = Player.new()
  player.game = App.reopen(forged_progress(cash, minutes * piece.ticks_per_minute), "main")
  before = player.screen()
  player.save_failure = "it broke"
  after = player.screen()
  expect after.lines()[1..] == before.lines()[1..]
  expect after.lines()[0].words().list().join(" ")
    == before.lines()[0].words().list().join(" ").replace("/min", "/min Not saved")
}
