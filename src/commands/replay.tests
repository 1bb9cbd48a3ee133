// How `replay` reads its lines, and the results that it prints.
import server/scenarios { CommandResult, becomes_true, run_command, start_command }
import ./machine { printed, replayed, with_machine }

test "a line that can't be played is reported, and the others still are" with scenarios {
  with_machine(() => {
    result = replayed("1 9\n# a note\n1 1 . f1n\n1 1")
    expect result.exit_code == 1 and result.stdout.starts_with("1 1 spotted on turn ")
    expect result.stderr
      == "collector: line 1: expected a floor from 1 to 7 after the seed\n"
        + "collector: line 3: move 2 is refused: that key is blank\n"
  })
}

test "each refused move is reported with its reason" with scenarios {
  games = """
    1 3 xe
    1 1 p
    2 1
    1 1 c1e d1e
    1 1 rnn
    1 1 f2n
    """
  problems = """
    collector: line 1: move 1 is refused: this room is sealed, so its doors can't be changed
    collector: line 2: move 1 is refused: the stencil is blank, so trace a room first
    collector: line 4: move 2 is refused: digging needs an empty doorway with rock behind it
    collector: line 5: move 1 is refused: a swap needs two different sides
    collector: line 6: move 1 is refused: that key is blank
    """
  with_machine(() => {
    expect replayed(games)
      == CommandResult { exit_code: 1, stdout: "2 1 spotted on turn 25\n", stderr: "{problems}\n" }
  })
}

test "a long input keeps its order and its line numbers" with scenarios {
  with_machine(() => {
    filler = "# {"-".repeat(30_000)}\r\n\n"
    input = "\u{feff}1 1\n{filler}2 9\n{filler.repeat(4)}3 1{" ".repeat(70_000)}f1n\n2 1"
    result = run_command("replay", input: input)
    expect result.stdout.lines().map(line => "{line[..11]}") == ["1 1 spotted", "2 1 spotted"]
    expect result.stderr
      == "collector: line 4: expected a floor from 1 to 7 after the seed\n"
        + "collector: line 13: move 1 is refused: that key is blank\n"
  })
}

test "replay answers a line without waiting for the next" with scenarios {
  with_machine(() => {
    process = start_command("replay")
    process.type_text("1 1\n2 ")
    expect becomes_true(1s, () => process.stdout() == "1 1 spotted on turn 22\n")
    process.type_text("1\n")
    expect becomes_true(1s, () => process.stdout().contains("2 1 spotted on turn "))
    process.close_input()
    expect process.wait_for_exit(10s) == 0
  })
}

test "replay reads a file, and explains a loss" with scenarios {
  with_machine(() => {
    expect run_command("replay games")
      == CommandResult { exit_code: 2, stderr: "collector: \"games\": no such file or folder\n" }

    scenarios.write_file("games", "1 1\n")
    expect run_command("replay games --explain").stdout.ends_with("still led to the treasure.\n")
  })
}

test "a file may have a byte-order mark, CR LF, tabs and no last line break" with scenarios {
  games = "\u{feff}1 1 seseeec1exe<f1n # run together\r\n\r\n# a note\r\n\t2  3\t...\r\n1 2@4"
  expected = """
    1 1 hidden on turn 39
    2 3 spotted on turn 26
    1 2 spotted on turn 45
    """
  with_machine(() => {
    scenarios.write_file("games", games)
    expect run_command("replay games") == printed(expected)
  })
}

test "a pace holds for its own line, and is repeated unless it's the usual one" with scenarios {
  games = """
    1 1@1 s e s e e e c1e xe < f1n
    1 1@5 s e s e e e c1e xe < f1n
    1 1 s e s e e e c1e xe < f1n
    1 1@2 s e s e e e c1e xe < f1n
    1 1@3 s e s e e e c1e xe < f1n
    1 1@4 s e s e e e xe
    """
  expected = """
    1 1@1 hidden on turn 116
    1 1@5 hidden on turn 24
    1 1 hidden on turn 39
    1 1@2 hidden on turn 58
    1 1 hidden on turn 39
    1 1@4 swept on turn 29
    """
  with_machine(() => expect replayed(games) == printed(expected))
}

test "a hall is read one doorway a turn at any pace" with scenarios {
  walk = "e e s s e e s s e e s e s e e e e e s s e e e n e s s e e e e e s s s s w n"
  games = """
    1 7@10 {walk} {".".repeat(90)} rnw
    1 7@10 {walk} {".".repeat(37)} rnw
    1 7@19 {walk} {".".repeat(37)} rnw
    1 6@30 e e n e n w n e e e e s s e e s e e e e n e e e e e n e e n t < n p < t n n s p
    """
  expected = """
    1 7@10 hidden on turn 133
    1 7@10 spotted on turn 128
    1 7 hidden on turn 80
    1 6@30 hidden on turn 45
    """
  with_machine(() => expect replayed(games) == printed(expected))
}

test "a bad pace makes its line malformed" with scenarios {
  problem = "expected a pace from 1 to 30 after the @"
  with_machine(() => {
    expect replayed("1 1@0 s\n1 1@31 s\n1 1@ s\n1 1@-2\n1 1@4") == CommandResult {
      exit_code: 1,
      stdout: "1 1@4 spotted on turn 17\n",
      stderr: [1, 2, 3, 4].map(line => "collector: line {line}: {problem}\n").join(""),
    }
  })
}

test "replay plays a pace that can't be beaten" with scenarios {
  with_machine(() => {
    expect replayed("1 1@30") == printed("1 1@30 spotted on turn 3")
  })
}
