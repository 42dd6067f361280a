import io
import server/scenarios {
  CommandResult, read_file_bytes, run_command, set_disk_fault, wait, write_file,
}
import ./save_file { first_format_save }
import ./sitting {
  Sitting, expect_refusal, games_folder, listing, main_lock, main_save, on_a_machine, opening_line,
  play_the_opening, save_the_opening, save_without_rails,
}
import ./typing { ctrl_c, ctrl_z }

// One of the counts beside the floor.
fn count(title: Str, number: Int) -> Text { title + "{number}".pad_start(21 - title.size) }

test "a game comes back as it was left, however often, and goes on as if it never was"
    with scenarios {
  set_time_limit(120s)
  on_a_machine(() => {
    var sitting = play_the_opening()
    left_at = sitting.works_shown()
    for _ in 0..4 {
      sitting.quit()
      expect listing() == opening_line
      wait(1h)
      sitting = Sitting.new()
      wait(2s)
      expect sitting.works_shown() == left_at
    }

    sitting.shows(["$294 ", "1:14   PAUSED", count("sold", 24), count("scrapped", 0)])
    sitting.shows(["Filled! Next: key 1", " 4/20", "Bin for B", "$24 $80"])
    sitting.press("^", "Rails, 17 mm")
    sitting.shows(["Worn 0.1 "])
    sitting.press(">", "Rails, 21 mm")
    sitting.shows(["Worn 0.1 "])

    sitting.press(" ", "×1")
    sitting.pause_at("2:00", after: 46s)
    sitting.shows(["$342 ", "delivered     50", count("sold", 44), count("scrapped", 0), " 6/20"])
  })
}

test "changes from an earlier sitting can be undone, and an undo is saved" with scenarios {
  on_a_machine(() => {
    var sitting = Sitting.new()
    sitting.press("xvx", "$170 ")
    for cash in ["$165 ", "$150 "] {
      sitting.quit()
      sitting = Sitting.new()
      sitting.press("u", cash)
    }

    sitting.press("u", "Nothing to undo.")
  })
}

test "a locked loop is still locked, and marked, when it's reopened" with scenarios {
  set_time_limit(120s)
  on_a_machine(() => {
    var sitting = Sitting.new("--seed 1")
    sitting.press("<<-ttt", "×8")
    sitting.pause_at("5:22", after: 40s)
    left_at = sitting.works_shown()
    sitting.quit()

    sitting = Sitting.new()
    expect sitting.works_shown() == left_at
    sitting.shows(["Welcome back to main."])
    sitting.shows(["Gridlock: ", "!", "$222 ", "19/20", "delivered     40", count("on belts", 12)])
    sitting.shows([count("in machines", 7), count("sold", 19), count("scrapped", 2)])
    sitting.press("e", "Scrapped 17 marbles.")
  })
}

test "Ctrl-C, a signal and a closed terminal each save the game as they end it" with scenarios {
  set_time_limit(120s)
  (way, status) = each(("Ctrl-C", 130), ("SIGTERM", 143), ("hangup", 129))
  on_a_machine(() => {
    var sitting = play_the_opening()
    sitting.press("vj", "$289 ")
    left_at = sitting.works_shown()
    match way {
      "Ctrl-C" => sitting.send(ctrl_c)
      "SIGTERM" => sitting.process.signal(:term)
      else => sitting.process.signal(:hup)
    }

    expect sitting.process.wait_for_exit(1s) == status
    sitting = Sitting.new()
    expect sitting.works_shown() == left_at
  })
}

test "a game can be open in only one terminal, and others play beside it" with scenarios {
  set_time_limit(120s)
  on_a_machine(() => {
    var first = Sitting.new()
    first.press(" vvj", "$145 ")
    wait(10s)
    shown = first.screen()
    expect_refusal("", 1, "open in another terminal")
    expect_refusal("--delete main", 1, "open in another terminal")
    expect listing() == "main  0/12 orders  $145  0:00\n"
    var other = Sitting.new("--game other")
    other.press("vvg", "$90 ")
    expect first.screen() == shown

    first.quit()
    other.quit()
    (first, other) = (Sitting.new(), Sitting.new("--game other"))
    first.shows(["$145 "])
    other.shows(["$90 "])
  })
}

test "a damaged save is refused, and left byte for byte as it was" with scenarios {
  set_time_limit(120s)
  on_a_machine(() => {
    saved = save_the_opening()
    var changed = copy saved
    changed[saved.size / 2] ^= 1
    for damaged in [List<u8>(), copy saved[..saved.size - 1], changed] {
      write_file(main_save, damaged)
      expect_refusal("", 1, "cut short or corrupted")
      expect_refusal("--seed 1", 2, "already saved")
      expect listing() == "main  unreadable\n"
      expect read_file_bytes(main_save) == damaged
    }

    expect run_command("--delete main") == CommandResult { stdout: "Deleted main.\n" }
    var sitting = Sitting.new()
    sitting.shows(["$150 ", "0:00   ×1"])
  })
}

test "a killed game reopens at once, with every change from ten seconds before" with scenarios {
  set_time_limit(120s)
  (keys, size) = each(("", (80, 24)), ("?", (80, 24)), ("", (60, 20)))
  on_a_machine(() => {
    var sitting = play_the_opening()
    wait(11s)
    sitting.press("vj{keys}", "$289 ")
    sitting.process.resize(size.0, size.1)
    wait(10s)
    sitting.kill()
    sitting = Sitting.new()
    sitting.shows(["$289 ", "Junk chute", "1:14   PAUSED"])
  })
}

test "the game is safe from a power cut as soon as the question says that it's saved"
    with scenarios {
  on_a_machine(() => {
    var sitting = Sitting.new()
    set_disk_fault(:slow(200ms))
    sitting.press("vvjq", "The game is saved.")
    scenarios.power_loss()
    sitting = Sitting.new()
    sitting.shows(["$145 "])
  })
}

test "a slow disk holds up neither the clock nor the keys" with scenarios {
  on_a_machine(() => {
    var sitting = Sitting.new()
    set_disk_fault(:slow(2s))
    wait(5500ms)
    sitting.press("vvj", "$145 ")
    wait(10s)
    sitting.shows(["0:15   ×1"])
    expect read_file_bytes(main_save) is not none
  })
}

test "a game that's suspended has been saved" with scenarios {
  on_a_machine(() => {
    var sitting = Sitting.new()
    sitting.press("vvj", "$145 ")
    sitting.send(ctrl_z)
    wait(1s)
    sitting.kill()
    sitting = Sitting.new()
    sitting.shows(["$145 "])
  })
}

// Reopens the opening, fills the disk, and buys a junk chute.
fn play_on_a_full_disk() -> Sitting {
  var sitting = Sitting.new()
  set_disk_fault(:full)
  sitting.press("vj", "$289 ")
  sitting.wait_for("Not saved", 10s)
  sitting
}

test "on a full disk the last good save stays, and quitting says why it failed" with scenarios {
  set_time_limit(120s)
  (keys, status) = each(("y", 1), (ctrl_c, 130))
  on_a_machine(() => {
    saved = save_the_opening()
    var sitting = play_on_a_full_disk()
    sitting.press(" ", "×1")
    sitting.wait_for("1:15   ×1", 2s)
    expect scenarios.consistently(6s, () => sitting.screen().contains("Not saved"))
    sitting.press("q", "The game couldn't be saved: the disk is full.")
    sitting.send(keys)
    expect sitting.process.wait_for_exit(1s) == status
    expect sitting.process.stderr().contains("couldn't be saved: the disk is full")
    expect read_file_bytes(main_save) == saved and listing() == opening_line
  })
}

test "Not saved goes within ten seconds once there's room" with scenarios {
  set_time_limit(120s)
  on_a_machine(() => {
    _ = save_the_opening()
    var sitting = play_on_a_full_disk()
    sitting.press("q", "The game couldn't be saved")
    sitting.send("n")
    set_disk_fault(:ok)
    wait(10s)
    expect not sitting.screen().contains("Not saved")
    expect listing() == "main  1/12 orders  $289  1:14\n"
    sitting.quit()
  })
}

test "a game that hasn't changed isn't written again, unless its save has gone" with scenarios {
  on_a_machine(() => {
    var sitting = Sitting.new()
    sitting.press(" q", "The game is saved.")
    changes = scenarios.main_host().edit_disk((edit disk) => disk.changes_tried)
    wait(1m)
    expect scenarios.main_host().edit_disk((edit disk) => disk.changes_tried) == changes
    scenarios.remove_file(main_save)
    sitting.send("n")
    sitting.quit()
    expect read_file_bytes(main_save) is not none
  })
}

test "a game from the first format isn't written again either, until it changes" with scenarios {
  on_a_machine(() => {
    write_file(main_save, first_format_save)
    var sitting = Sitting.new()
    sitting.quit()
    expect read_file_bytes(main_save) == first_format_save
    sitting = Sitting.new()
    sitting.press("vj", "$125 ")
    sitting.quit()
    expect listing() == "main  0/12 orders  $125  0:16\n"
  })
}

test "however a save is cut short, the game reopens as it was before it or after" with scenarios {
  set_time_limit(120s)
  changes_that_work = each(0..10)
  on_a_machine(() => {
    var sitting = Sitting.new()
    sitting.press(" vvjq", "The game is saved.")
    sitting.press("ng", "$90 ")
    scenarios.main_host().edit_disk((edit disk) => disk.power_loss_after = changes_that_work)
    sitting.press("q", "Close the works?")
    is_saved = sitting.screen().contains("The game is saved.")
    scenarios.power_loss()
    sitting = Sitting.new()
    expect sitting.screen().contains("$90 ")
      or (sitting.screen().contains("$145 ") and not is_saved)
  })
}

test "a listing or a second deletion sees a game before it's deleted, or not at all"
    with scenarios {
  rival = each("--list", "--delete main")
  on_a_machine(() => {
    var sitting = Sitting.new()
    sitting.quit()
    scenarios.check_concurrent(rival, "--delete main", reads: ["--list"], busy: [
      "open in another terminal",
    ])
  })
}

test "a folder of games that's deleted in play is made again, and keeps others out as before"
    with scenarios {
  on_a_machine(() => {
    var sitting = save_without_rails()
    scenarios.main_host().run_function(() => {
      io.remove_tree(games_folder) catch _ { panic("it wasn't deleted") }
    })

    expect listing() == ""
    wait(10s)
    expect listing() == "main  0/12 orders  $165  0:00\n"
    expect not sitting.screen().contains("Not saved")
    expect_refusal("", 1, "open in another terminal")
    sitting.quit()
  })
}

test "what a second terminal saved while the lock was gone is left alone" with scenarios {
  on_a_machine(() => {
    var first = save_without_rails()
    first.send(ctrl_z)
    wait(1s)
    scenarios.remove_file(main_lock)
    var second = Sitting.new()
    second.press(">x", "$180 ")
    second.quit()

    first.process.signal(:cont)
    first.press("u", "$150 ")
    first.wait_for("Not saved", 10s)
    first.press("q", "The game couldn't be saved: another terminal has saved different play.")
    first.send("y")
    expect first.process.wait_for_exit(1s) == 1
    expect listing() == "main  0/12 orders  $180  0:00\n"
  })
}

test "wherever a save is held up, only one of two terminals gets its own play saved"
    with scenarios {
  set_time_limit(120s)
  held_up_after = each(0ms, 100ms, 300ms, 500ms)
  on_a_machine(() => {
    var first = save_without_rails()
    set_disk_fault(:slow(200ms), optional: held_up_after == 0ms)  // That's before the first sync.
    first.press("u", "$150 ")
    first.send("q")
    wait(held_up_after)
    first.process.signal(:stop)
    set_disk_fault(:ok)

    scenarios.remove_file(main_lock)
    var second = Sitting.new()
    second.press("vvg", "Drum, medium")
    second.press("q", "Close the works?")
    has_second_saved = second.screen().contains("is saved.")
    first.process.signal(:cont)
    first.wait_for("Close the works?")
    wait(10s)

    // Whoever is told that the game is saved finds their own cash in it.
    saved_cash = listing().words().get(3) else panic("it isn't listed")
    winners = [first.screen(), second.screen()].filter(screen => screen.contains("is saved."))
    expect winners.size <= 1 and winners.all(screen => screen.contains("WORKS   {saved_cash} "))
    expect saved_cash != "$165"
    if has_second_saved { expect second.screen().contains("WORKS   {saved_cash} ") }
  })
}

test "a save that's damaged in play is replaced by a whole one" with scenarios {
  on_a_machine(() => {
    var sitting = save_without_rails()
    write_file(main_save, each("", "The Marble Works\n"))
    sitting.quit()
    expect listing() == "main  0/12 orders  $165  0:00\n"
  })
}

test "a save that failed at any sync is safe from a power cut once a later try succeeds"
    with scenarios {
  on_a_machine(() => {
    var sitting = save_without_rails()
    set_disk_fault(:error_after(each(0, 1)))
    sitting.press("uq", "The game couldn't be saved")
    set_disk_fault(:ok)
    sitting.press("nq", "The game is saved.")
    scenarios.power_loss()
    expect listing() == "main  0/12 orders  $150  0:00\n"
  })
}

test "a game that was quit from the charts reopens with the cursor where it was left"
    with scenarios {
  on_a_machine(() => {
    var sitting = Sitting.new("--seed 1")
    sitting.press(" vvv\t", "Last minute")
    sitting.quit()
    sitting = Sitting.new()
    sitting.press("g", "$90 ")
    sitting.shows(["25/m"])
  })
}
