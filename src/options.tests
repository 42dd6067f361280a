// The command line and the folder of games, through the whole program.
import file_details
import server/scenarios { CommandResult, read_file_bytes, run_command, write_file }
import ./sitting {
  Sitting, expect_refusal, games_folder, listing, main_save, on_a_machine, opening_line,
  save_the_opening,
}

test "a bad name, or a seed for a saved game, is refused and changes nothing" with scenarios {
  set_time_limit(120s)
  on_a_machine(() => {
    saved = save_the_opening()
    expect_refusal("--seed 2", 2, "with --game, or remove this one with --delete")
    for name in ["../x", "Main", "''", "a".repeat(21), "-x", "a.b", "é"] {
      expect_refusal("--game={name}", 2, "--game")
      expect_refusal("--delete={name}", 2, "--delete")
    }

    for name in ["try-2", "7", "a".repeat(20)] {
      var other = Sitting.new("--game {name} --seed 2")
      other.shows(["$150 ", "0:00   ×1"])
      other.quit()
    }

    expect read_file_bytes(main_save) == saved
  })
}

test "games are kept under XDG_STATE_HOME, unless that's empty" with scenarios {
  set_time_limit(120s)
  (setting, path) = each(("/state", "/state/marble-works/main.save"), ("", main_save))
  on_a_machine(() => {
    var sitting = Sitting.new("XDG_STATE_HOME={setting}")
    sitting.quit()
    expect read_file_bytes(path) is not none
    expect scenarios.count_files_containing("The Marble Works") == 1
  })
}

test "a folder that can't be made or used is refused" with scenarios {
  set_time_limit(120s)
  on_a_machine(() => {
    write_file("/file", "")
    expect_refusal("XDG_STATE_HOME=/file", 1, "/file")
    expect_refusal("XDG_STATE_HOME=/file --list", 1, "/file")
    expect_refusal("HOME=", 1, "neither XDG_STATE_HOME nor HOME is set")

    // The lock file is there already, so nothing has to be created until the first save.
    var sitting = Sitting.new()
    sitting.quit()
    scenarios.main_host().run_function(() => {
      file_details.chmod(games_folder, 0o555) catch _ { panic("no folder") }
    })

    expect_refusal("", 1, "access is denied")
  })
}

test "a run with no terminal saves nothing" with scenarios {
  on_a_machine(() => {
    expect run_command("--seed 1").exit_code == 1 and listing() == ""
  })
}

test "games are listed and deleted by name, with no terminal" with scenarios {
  set_time_limit(120s)
  on_a_machine(() => {
    expect listing() == ""
    saved = save_the_opening()
    var sitting = Sitting.new("--game try-2 --seed 2")
    sitting.quit()
    expect listing() == opening_line + "try-2  0/12 orders  $150  0:00\n"

    for options in ["--list --game main", "--list --seed 1", "--list --delete main"] {
      expect_refusal(options, 2, "--list takes no other option")
    }

    for option in ["--game main", "--seed 1"] {
      expect_refusal("--delete main {option}", 2, "--delete takes no other option")
    }

    expect_refusal("--delete main --delete try-2", 2, "--delete was given twice")

    expect run_command("--delete try-2") == CommandResult { stdout: "Deleted try-2.\n" }
    expect_refusal("--delete try-2", 1, "no saved game")
    expect listing() == opening_line and read_file_bytes(main_save) == saved
  })
}

test "the list is in ASCII order of name, and leaves out other files" with scenarios {
  on_a_machine(() => {
    for file in ["a-b.save", "a.save", "a0.save", "9.save", "10.save"] {
      write_file("/state/marble-works/{file}", "")
    }

    for file in ["notes", "b.lock", "B.save", ".save", "c.save.bak", "-d.save", "old/e.save"] {
      write_file("/state/marble-works/{file}", "")
    }

    expect run_command("XDG_STATE_HOME=/state --list").stdout
      == ["10", "9", "a", "a-b", "a0"].map(name => "{name}  unreadable\n").join("")
  })
}
