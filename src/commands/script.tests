// The attempt that `script` prints, and how `new --script` comes back to it.
import server/scenarios { CommandResult, run_command }
import ../barrier { Depth }
import ../fixtures { Forgery, attempt_history, old_save_at_start, old_save_in_play, run_after }
import ../floors
import ../game { Move }
import ../save
import ../story
import ./machine {
  close, explained, press, printed, save_file, saved_run, start_game, with_machine, write_save,
}

test "script prints what new --script played and what was typed after it" with scenarios {
  with_machine(() => {
    process = start_game("--save other new --script '1 1 s e ..'")
    press(process, " ", "Turn 4:")
    press(process, "2cj", "Turn 5:")
    expect close(process, :quit) == 0

    before = scenarios.read_file_bytes("other")
    expect run_command("--save other script") == printed("1 1 s e . . c2s")
    expect scenarios.read_file_bytes("other") == before and saved_run() is none
  })
}

test "what script prints leads to the saved run, and replays to what waiting gives" (
  seed: u64,
  depth: Depth,
  pace: floors.ChosenPace?,
  turns_back: u8,
) with scenarios {
  history = attempt_history(seed, depth, pace)
  played = history[history.size - 1 - turns_back % history.size]
  ending = story.ending(played.game.after_waiting()) else panic("waiting ends the floor")
  with_machine(() => {
    write_save(played)
    line = run_command("script").stdout
    expect explained(line).stdout.ends_with(": {ending}\n")

    process = start_game("--save other new --script '{line.trim()}'")
    expect close(process, :quit) == 0 and saved_run("other") == played
  })
}

test "script says why it has nothing to print" with scenarios {
  with_machine(() => {
    expect run_command("script")
      == CommandResult { exit_code: 2, stderr: "collector: no saved run\n" }
    expect scenarios.read_file_bytes(save_file) is none

    scenarios.write_file("notes", "not a saved game\n")
    damaged = run_command("--save notes script")
    expect damaged == run_command("--save notes")
    expect damaged.exit_code == 2 and damaged.stdout == "" and damaged.stderr.contains("damaged")

    forged = Forgery { ..Forgery.of(run_after("1 1 s")), record: [Move.wait] }
    for file in [copy old_save_in_play, save.encode(forged.run())] {
      scenarios.write_file(save_file, file)
      expect run_command("script") == CommandResult {
        exit_code: 2,
        stderr: "collector: the saved attempt has no record of its moves\n",
      }
    }

    scenarios.write_file(save_file, old_save_at_start)
    expect run_command("script") == printed("1 1")
  })
}

test "waiting at the entrance keeps the plan in a script, on resuming and on looking back"
    with scenarios {
  with_machine(() => {
    first = start_game("new --script '1699 5@3 . < .'")
    press(first, " g", "Hint: Wait (.).")
    press(first, ".", "Turn 4:")
    expect close(first, :quit) == 0

    second = start_game()
    press(second, "g", "Hint: Wait (.).")
    press(second, "<.tbg", "Looking back: turn 6 of 7")
    press(second, "\rg", "Hint: Wait (.).")
    expect close(second, :quit) == 0 and run_command("script").stdout == "1699 5@3 . < . . < .\n"
  })
}
