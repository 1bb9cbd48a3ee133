// These tests run the real main on a simulated machine.
import server/scenarios { CommandResult, run_command }

fn with_machine(scene: fn()) { scenarios.run(main, autostart: false, scene) }

test "what solve prints replays to a win on every floor" with scenarios {
  with_machine(() => {
    scripts = run_command("solve 5 --count 2").stdout
    results = run_command("replay", input: scripts).stdout.lines().map(line => "{line}")
    expect results.size == 14
    for at, line in results {
      expect line.starts_with("{5 + at / 7} {1 + at % 7} hidden on turn ")
    }
  })
}

test "solve stops at the largest seed" with scenarios {
  with_machine(() => {
    expect run_command("solve 18446744073709551615 --floor 1").stdout.lines().size == 1
    expect run_command("solve 18446744073709551615 --count 2").exit_code == 2
    expect run_command("solve 1 --floor {each(0, 8)}").exit_code == 2
  })
}

test "a line that can't be played is reported, and the others still are" with scenarios {
  with_machine(() => {
    result = run_command("replay", input: "1 9\n# a note\n1 1 . f1n\n1 1\n")
    expect result.exit_code == 1 and result.stdout.starts_with("1 1 spotted on turn ")
    expect result.stderr
      == "collector: line 1: expected a floor from 1 to 7 after the seed\n"
        + "collector: line 3: move 2 is refused: that key is blank\n"
  })
}

test "replay reads a file, and explains a loss" with scenarios {
  with_machine(() => {
    expect run_command("replay games")
      == CommandResult { exit_code: 2, stderr: "collector: \"games\": no such file or folder\n" }

    scenarios.write_file("games", "1 1\n")
    expect run_command("replay games --explain").stdout.ends_with("still led to the treasure.\n")
  })
}
