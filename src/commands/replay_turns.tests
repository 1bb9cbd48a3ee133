// The lines that `replay --turns` adds.
import server/scenarios { CommandResult, run_command }
import ./machine { printed, replayed, with_machine }

test "replay --turns lists every turn, the closing waits too, before the explanation"
    with scenarios {
  expected = """
    turn 1 s: marker B2 A3
    turn 2 e: marker B1
    turn 3 s: nothing
    turn 4 e: marker B3 A4
    turn 5 e: marker C1
    turn 6 e: nothing
    turn 7 c1e: marker B4
    turn 8 xe: marker A5
    turn 9 f1s: nothing
    turn 10 .: marker C4
    turn 11 .: marker B5
    turn 12 .: nothing
    turn 13 .: marker C3 D4 C5
    turn 14 .: nothing
    turn 15 .: marker C2
    turn 16 .: nothing
    turn 17 .: marker D3 E4
    turn 18 .: nothing
    turn 19 .: nothing
    turn 20 .: nothing
    turn 21 .: nothing
    turn 22 .: marker E3
    turn 23 .: marker F4 E2
    """
  with_machine(() => {
    line = "1 1 s e s e e e c1e xe f1s"
    expect replayed(line, "--turns --explain") == CommandResult {
      stdout: "{expected}\n1 1 spotted on turn 23: On turn 23 the marker read the south door of "
        + "E4, and found the treasure. You had put that door where it had yet to look.\n",
    }
  })
}

test "replay --turns names a safepoint's rooms, and stops at the floor's end" with scenarios {
  expected = """
    turn 1 n: marker A4 B5 A3 B4
    turn 2 n: marker B6 A2 B3
    turn 3 e: marker C4
    turn 4 e: marker C6 A1
    turn 5 e: marker B2 C3 D4 C5
    turn 6 e: marker C7
    turn 7 e: marker B1 C2
    turn 8 e: marker D3 D5
    turn 9 e: marker C8
    turn 10 e: marker B7 D2
    turn 11 e: marker E3
    turn 12 e: marker E5 B8
    turn 13 e: marker A7 D1 E2 F3 E4 F5 E6 B9 A8 E1
    turn 14 e: marker F2 G3
    turn 15 c1s: nothing
    turn 16 n: safepoint M4; marker F6 E7
    20 4 spotted on turn 16
    """
  with_machine(() => {
    expect replayed("20 4 n n e e e e e e e e e e e e c1s n < .", "--turns") == printed(expected)
  })
}

test "replay --turns names what was dug and what the barrier saw" with scenarios {
  games = """
    # two losses
    7 5 e n e e e e e e e e e s e e s c1n . c3n s n c2s w n d1n
    24 6 e e s e e e e e e e n e e e e e n n e n c3n t . rsw f3w
    """
  expected = """
    turn 1 e: marker B7 B6 C7 B8 B5 C6
    turn 2 n: marker C8 A8
    turn 3 e: marker A5 D6
    turn 4 e: marker C9 A9
    turn 5 e: marker D5 E6 D7 D9 C10 B9
    turn 6 e: marker A10 E5 C5 F6
    turn 7 e: marker E9
    turn 8 e: marker B10 A11
    turn 9 e: marker E4 F5 G6
    turn 10 e: marker F7 F9 E10 B11
    turn 11 e: marker A12 E3 D4 G5
    turn 12 s: marker H6 G7 E7
    turn 13 e: marker F8 F10 E11 D10 C11
    turn 14 e: marker B12 E2 F3
    turn 15 s: marker C4 G4 H5 I6
    turn 16 c1n: marker H7
    turn 17 .: marker G8 E8 G10 F11
    turn 18 c3n: marker C12
    turn 19 s: marker E1 F2
    turn 20 n: marker C3 B4 H4
    turn 21 c2s: marker I5 J6 I7
    turn 22 w: marker H8
    turn 23 n: marker F12
    turn 24 d1n: dug L6; barrier M7; marker F1
    7 5 spotted on turn 24
    turn 1 e: marker A11 B12 C12 B13
    turn 2 e: marker C11 C13 A13 C10 D11
    turn 3 s: marker D13 C9
    turn 4 e: marker B10 D10 E11 D12 E13
    turn 5 e: marker C8 D9 B9 B11 A10
    turn 6 e: marker E10 E12 F13
    turn 7 e: marker C7 B8 D8 E9
    turn 8 e: nothing
    turn 9 e: nothing
    turn 10 e: nothing
    turn 11 n: nothing
    turn 12 e: marker F10 F12 G13 D7 B7 A8 E8 F9 H13 D6
    turn 13 e: marker B6 A7 A9 E7 F8 G9 H12 I13 E6 C6 A6 G8
    turn 14 e: marker H9 I12 J13
    turn 15 e: marker E5 F6 C5 A5
    turn 16 e: marker H8 I11
    turn 17 n: marker J12 K13 F5
    turn 18 n: marker F7 C4 A4
    turn 19 e: marker H7 I10 H11 K12
    turn 20 n: marker F4 G5
    turn 21 c3n: marker G7 C3 D4
    turn 22 t: marker I7 I9 J10 H10
    turn 23 .: marker K11 L12 F3 E4 G4
    turn 24 rsw: marker G6 B3 D3
    turn 25 f3w: barrier P10 P8
    24 6 spotted on turn 25
    """
  with_machine(() => {
    scenarios.write_file("games", "{games}\n")
    expect run_command("replay games --turns") == printed(expected)
  })
}

test "replay --turns follows the script's pace, in an assist too" with scenarios {
  games = """
    5 2@6 n n n n e e e e s e s e e e n w c1w xw < f1n
    """
  expected = """
    turn 1 n: marker A4 B5 A6 A3
    turn 2 n: marker B4 B6
    turn 3 n: marker A2
    turn 4 n: marker C4
    turn 5 e: marker C6 A1 B2
    turn 6 e: marker D4
    turn 7 e: marker C5 B1
    turn 8 e: marker C2 B3
    turn 9 s: marker D5
    turn 10 e: marker C1
    turn 11 s: marker C3 D6 D1 D3 E6
    turn 12 e: marker E1 D2
    turn 13 e: marker E5 F6
    turn 14 e: marker F1 E2
    turn 15 n: marker G1 F2
    turn 16 w: marker F3 G3
    turn 17 c1w: marker H3 G4 I3
    turn 18 xw: marker H4 G5 F4
    turn 19 <: marker I2 I4
    turn 20 f1n: marker H5
    turn 21 .: marker I1
    turn 22 .: marker H2 I5
    turn 23 .: marker H6
    turn 24 .: nothing
    turn 25 .: marker I6
    turn 26 .: nothing
    5 2@6 hidden on turn 26
    """
  with_machine(() => expect replayed(games, "--turns") == printed(expected))
}

test "a line with a problem prints no turns" with scenarios {
  with_machine(() => {
    expect replayed("1 1 s e s e e e c1e xe e\n20 2 xe", "--turns") == CommandResult {
      exit_code: 1,
      stdout: "turn 1 xe: nothing\n20 2 swept on turn 1\n",
      stderr: "collector: line 1: move 9 is refused: there's no door on that side\n",
    }
  })
}
