// What a player finds when they come back to a game.
import server/scenarios { CommandResult, read_file_bytes, run_command, wait, write_file }
import ./app { App }
import ./player { Player }
import ./sitting {
  Sitting, expect_refusal, listing, main_save, on_a_machine, opening_line, play_the_opening,
  save_the_opening,
}

// One of the counts beside the floor.
fn count(title: Str, number: Int) -> Text { title + "{number}".pad_start(21 - title.size) }

test "a game comes back as it was left, however often, and goes on as if it never was"
    with scenarios {
  set_time_limit(120s)
  on_a_machine(() => {
    var sitting = play_the_opening()
    left_at = sitting.works_shown()
    for _ in 0..4 {
      sitting.quit()
      expect listing() == opening_line
      wait(1h)
      sitting = Sitting.new()
      wait(2s)
      expect sitting.works_shown() == left_at
    }

    sitting.shows(["$294 ", "1:14   PAUSED", count("sold", 24), count("scrapped", 0)])
    sitting.shows(["Filled! Next: key 1", " 4/20", "Bin for B", "$24 $80"])
    sitting.press("^", "Rails, 17 mm")
    sitting.shows(["Worn 0.1 "])
    sitting.press(">", "Rails, 21 mm")
    sitting.shows(["Worn 0.1 "])

    sitting.press(" ", "×1")
    sitting.pause_at("2:00", after: 46s)
    sitting.shows(["$342 ", "delivered     50", count("sold", 44), count("scrapped", 0), " 6/20"])
  })
}

test "a locked loop is still locked, and marked, when it's reopened" with scenarios {
  set_time_limit(120s)
  on_a_machine(() => {
    var sitting = Sitting.new("--seed 1")
    sitting.press("<<-ttt", "×8")
    sitting.pause_at("5:22", after: 40s)
    left_at = sitting.works_shown()
    sitting.quit()

    sitting = Sitting.new()
    expect sitting.works_shown() == left_at
    sitting.shows(["Welcome back to main."])
    sitting.shows(["Gridlock: ", "!", "$222 ", "19/20", "delivered     40", count("on belts", 12)])
    sitting.shows([count("in machines", 7), count("sold", 19), count("scrapped", 2)])
    sitting.press("e", "Scrapped 17 marbles.")
  })
}

test "changes from an earlier sitting can be undone, and an undo is saved" with scenarios {
  on_a_machine(() => {
    var sitting = Sitting.new()
    sitting.press("xvx", "$170 ")
    for cash in ["$165 ", "$150 "] {
      sitting.quit()
      sitting = Sitting.new()
      sitting.press("u", cash)
    }

    sitting.press("u", "Nothing to undo.")
  })
}

test "a game that was quit from the charts reopens with the cursor where it was left"
    with scenarios {
  on_a_machine(() => {
    var sitting = Sitting.new("--seed 1")
    sitting.press(" vvv\t", "Last minute")
    sitting.quit()
    sitting = Sitting.new()
    sitting.press("g", "$90 ")
    sitting.shows(["25/m"])
  })
}

test "a damaged save is refused, and left byte for byte as it was" with scenarios {
  set_time_limit(120s)
  on_a_machine(() => {
    saved = save_the_opening()
    var changed = copy saved
    changed[saved.size / 2] ^= 1
    for damaged in [List<u8>(), copy saved[..saved.size - 1], changed] {
      write_file(main_save, damaged)
      expect_refusal("", 1, "cut short or corrupted")
      expect_refusal("--seed 1", 2, "already saved")
      expect listing() == "main  unreadable\n"
      expect read_file_bytes(main_save) == damaged
    }

    expect run_command("--delete main") == CommandResult { stdout: "Deleted main.\n" }
    var sitting = Sitting.new()
    sitting.shows(["$150 ", "0:00   ×1"])
  })
}

test "a reopened game welcomes the player back by its name, until the first command" {
  var player = Player.new()
  expect not player.screen().contains("Welcome")
  name = each("main", "a".repeat(20))
  player.game = App.reopen(player.game.progress(), name)
  player.watch(10s)
  expect player.screen().contains("Welcome back to {name}. Press Space to carry on.")
  expect player.game.works.now == 0
  player.press(" ")
  player.watch(1s)
  expect not player.screen().contains("Welcome") and player.screen().contains("wasd belt $2")
  expect player.game.works.now == 5
}
