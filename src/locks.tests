// Two runs of the whole program that want one game. shelf.tests tries three at random, on slots
// alone.
import io
import server/scenarios { set_disk_fault, wait }
import ./sitting {
  Sitting, expect_refusal, games_folder, listing, main_lock, on_a_machine, save_without_rails,
}
import ./typing { ctrl_z }

test "a game can be open in only one terminal, and others play beside it" with scenarios {
  set_time_limit(120s)
  on_a_machine(() => {
    var first = Sitting.new()
    first.press(" vvj", "$145 ")
    wait(10s)
    shown = first.screen()
    expect_refusal("", 1, "open in another terminal")
    expect_refusal("--delete main", 1, "open in another terminal")
    expect listing() == "main  0/12 orders  $145  0:00\n"
    var other = Sitting.new("--game other")
    other.press("vvg", "$90 ")
    expect first.screen() == shown

    first.quit()
    other.quit()
    (first, other) = (Sitting.new(), Sitting.new("--game other"))
    first.shows(["$145 "])
    other.shows(["$90 "])
  })
}

test "a listing or a second deletion sees a game before it's deleted, or not at all"
    with scenarios {
  rival = each("--list", "--delete main")
  on_a_machine(() => {
    var sitting = Sitting.new()
    sitting.quit()
    scenarios.check_concurrent(rival, "--delete main", reads: ["--list"], busy: [
      "open in another terminal",
    ])
  })
}

// ## When the lock has been deleted

test "a folder of games that's deleted in play is made again, and keeps others out as before"
    with scenarios {
  on_a_machine(() => {
    var sitting = save_without_rails()
    scenarios.main_host().run_function(() => {
      io.remove_tree(games_folder) catch _ { panic("it wasn't deleted") }
    })

    expect listing() == ""
    wait(10s)
    expect listing() == "main  0/12 orders  $165  0:00\n"
    expect not sitting.screen().contains("Not saved")
    expect_refusal("", 1, "open in another terminal")
    sitting.quit()
  })
}

test "what a second terminal saved while the lock was gone is left alone" with scenarios {
  on_a_machine(() => {
    var first = save_without_rails()
    first.send(ctrl_z)
    wait(1s)
    scenarios.remove_file(main_lock)
    var second = Sitting.new()
    second.press(">x", "$180 ")
    second.quit()

    first.process.signal(:cont)
    first.press("u", "$150 ")
    first.wait_for("Not saved", 10s)
    first.press("q", "The game couldn't be saved: another terminal has saved different play.")
    first.send("y")
    expect first.process.wait_for_exit(1s) == 1
    expect listing() == "main  0/12 orders  $180  0:00\n"
  })
}

test "wherever a save is held up, only one of two terminals gets its own play saved"
    with scenarios {
  set_time_limit(120s)
  held_up_after = each(0ms, 100ms, 300ms, 500ms)
  on_a_machine(() => {
    var first = save_without_rails()
    set_disk_fault(:slow(200ms), optional: held_up_after == 0ms)  // That's before the first sync.
    first.press("u", "$150 ")
    first.send("q")
    wait(held_up_after)
    first.process.signal(:stop)
    set_disk_fault(:ok)

    scenarios.remove_file(main_lock)
    var second = Sitting.new()
    second.press("vvg", "Drum, medium")
    second.press("q", "Close the works?")
    has_second_saved = second.screen().contains("is saved.")
    first.process.signal(:cont)
    first.wait_for("Close the works?")
    wait(10s)

    // Whoever is told that the game is saved finds their own cash in it.
    saved_cash = listing().words().get(3) else panic("it isn't listed")
    winners = [first.screen(), second.screen()].filter(screen => screen.contains("is saved."))
    expect winners.size <= 1 and winners.all(screen => screen.contains("WORKS   {saved_cash} "))
    expect saved_cash != "$165"
    if has_second_saved { expect second.screen().contains("WORKS   {saved_cash} ") }
  })
}
