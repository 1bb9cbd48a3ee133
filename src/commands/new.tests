// The run that `new` starts, and the options that it refuses.
import server/scenarios { CommandResult, run_command }
import ../fixtures { follow_hints, run_after }
import ./machine {
  begin, close, not_a_save, press, printed, replayed, save_file, saved_run, screen, spoil_save,
  start_game, with_machine,
}

test "new starts at a pace, which a restart and a resumed run keep" with scenarios {
  with_machine(() => {
    first = begin("new --seed 1 --pace 5")
    press(first, "Rj", "Turn 1:")
    expect screen(first).contains(", 5 doorways a turn") and close(first, :quit) == 0
    expect run_command("script") == printed("1 1@5 s")

    second = start_game()
    press(second, "", ", 5 doorways a turn")
    press(second, "ljlllclxl<fkz", "Press Enter to go down.")
    expect screen(second).contains("Turn 24:")
    press(second, "\r", ", 4 doorways a turn")
    expect close(second, :quit) == 0 and run_command("script").stdout == "1 2\n"
  })
}

test "new --pace starts the same run as a script with that pace" with scenarios {
  (options, line) = each(
    ("--seed 1 --pace 1", "1 1@1"),
    ("--seed 1 --floor 7 --pace 30", "1 7@30"),
    ("--seed 1 --pace 3", "1 1"),
  )

  with_machine(() => {
    expect close(start_game("new {options}"), :quit) == 0
    expect saved_run() == run_after(line) and run_command("script").stdout == "{line}\n"
  })
}

test "without a seed, new finds one that can be won at the pace" with scenarios {
  // About one first floor in ten can.
  with_machine(() => {
    expect close(start_game("new --pace 12"), :quit) == 0
    var current = saved_run() else panic("nothing was saved")
    expect current.depth == 1 and current.game.pace == 12
    follow_hints(edit current)
    expect current.game.outcome() == :hidden
  })
}

test "without a terminal, it says so and saves nothing" with scenarios {
  with_machine(() => {
    result = run_command("new")
    expect result.exit_code == 2 and result.stderr.contains("can't use the terminal")
    expect saved_run() is none
  })
}

// The save isn't a run and there's no terminal, so the reason shows that neither was looked at.
fn expect_refused(arguments: Str, reason: Str) {
  spoil_save()
  result = run_command(arguments)
  expect result.exit_code == 2 and result.stdout == "" and result.stderr.contains(reason)
  expect scenarios.read_file(save_file) == not_a_save
}

test "new refuses a bad script before it looks at the save or the terminal" with scenarios {
  with_machine(() => {
    (arguments, reason) = each(
      ("'1 1 s n n'", "move 3 is refused: there's no door on that side"),
      ("'1 1 s q'", "move 2 isn't one that the game has"),
      ("'1 8'", "expected a floor"),
      ("'1 1@31'", "expected a pace"),
      ("'1 1@30 s'", "found no way to win floor 1 of seed 1 at pace 30"),
      ("''", "expected one script"),
      ("'1 1 s\n1 1 e'", "expected one script"),
      ("'1 1' --seed 1", "--script can't go with --seed or --floor"),
      ("'1 1' --floor 1", "--script can't go with --seed or --floor"),
      ("'1 1' --script '2 1'", "--script was given twice"),
    )

    expect_refused("new --script {arguments}", reason)
  })
}

test "new doesn't tell a winning script that there's no way to win" with scenarios {
  with_machine(() => {
    spoil_save()
    expect replayed("0 1@10 e n e rns").stdout == "0 1@10 hidden on turn 5\n"

    // The last move of the second comes after the floor's end.
    for moves in ["e n e rns", "e n e rns . p"] {
      expect run_command("new --script '0 1@10 {moves}'") == CommandResult {
        exit_code: 2,
        stderr: "collector: these moves win, but the guide has no win of its own at pace 10, which "
          + "a restart needs. `replay --turns` shows them\n",
      }
    }

    // These lose, or have a move that's refused.
    for moves in ["e n", "e n e rns p", "p"] {
      expect run_command("new --script '0 1@10 {moves}'") == CommandResult {
        exit_code: 2,
        stderr: "collector: found no way to win floor 1 of seed 0 at pace 10, so try another pace "
          + "or seed\n",
      }
    }

    expect scenarios.read_file(save_file) == not_a_save
  })
}

test "new refuses a bad pace before it looks at the save or the terminal" with scenarios {
  with_machine(() => {
    (arguments, reason) = each(
      ("--seed 1 --pace 0", "--pace"),
      ("--pace 31", "--pace"),
      ("--pace -2", "--pace"),
      ("--pace 2.5", "--pace"),
      ("--pace 65541", "--pace"),
      ("--pace", "--pace"),
      ("--script '1 1 s' --pace 2", "--script can't go with --pace"),
      ("--seed 1 --pace 30", "found no way to win floor 1 of seed 1 at pace 30"),
      ("--pace 30", "found no seed whose floor 1 can be won at that pace"),
    )

    expect_refused("new {arguments}", reason)
  })
}

test "a pace that's out of range is told the range" with scenarios {
  with_machine(() => {
    expect run_command("new {each("--pace 31", "--pace -1", "--seed 1 --pace 65537")}")
      == CommandResult { exit_code: 2, stderr: "collector: --pace must be 1 to 30 (see --help)\n" }
  })
}

test "any integer outside an option's range is told that range" (number: Int) with scenarios {
  with_machine(() => {
    for (command, option, most) in [
      ("new", "pace", 30),
      ("new", "floor", 7),
      ("solve 1", "floor", 7),
    ] {
      if 1 <= number <= most { continue }
      expect run_command("{command} --{option} {number}") == CommandResult {
        exit_code: 2,
        stderr: "collector: --{option} must be 1 to {most} (see --help)\n",
      }
    }
  })
}

test "new's help mentions --pace, and solve doesn't take it" with scenarios {
  with_machine(() => {
    expect run_command("new --help").stdout.contains("--pace N")
    expect run_command("solve 1 --pace 5").exit_code == 2
  })
}
