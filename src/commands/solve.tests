// What `solve` prints.
import server/scenarios { run_command }
import ./machine { printed, with_machine }

test "what solve prints replays to a win on every floor" with scenarios {
  with_machine(() => {
    scripts = run_command("solve 5 --count 2").stdout
    results = run_command("replay", input: scripts).stdout.lines().map(line => "{line}")
    expect results.size == 14
    for at, line in results {
      expect line.starts_with("{5 + at / 7} {1 + at % 7} hidden on turn ")
    }
  })
}

// Players keep scripts, so a seed has to go on meaning the same floors.
test "seed 1 has its known solutions" with scenarios {
  expected = """
    1 1 s e s e e e c1e xe < f1n
    1 2 s e e n e e s s s s e e c1e xe < f1s
    1 3 e e e n e e s e s e e s e c1n c2e f2n n n f2w < e f1e
    1 4 n n e e e s e e e e s e e s e e n c1e c2n f2e d1w w w s f2n
    1 5 n e n n n e e n e n e n n e e e e n e e e t c1n f1s < n e n e e e s e n e e n e n e n e e e n e e n n w f1w w p
    1 6 e e n e n w n e e e e s s e e s e e e e n e e e e e n e e n t < n p < t n n s p
    1 7 e e s s e e s s e e s e s e e e e e s s e e e n e s s e e e e e s s s s w n {".".repeat(37)} rnw
    """
  with_machine(() => expect run_command("solve 1") == printed(expected))
}

test "seed 2 has its known solutions" with scenarios {
  expected = """
    2 1 n n e e e e s c1e xe < f1s
    2 2 s s e e e e e s e c1n xn < f1e
    2 3 e s e e e e e s e c1e c2w f2e e n w w s s s e n e e e f2n n f1n
    2 4 e s e n e e e s s e s s e e n n e e e c1e c2n f2e n n e e s s f2w n d1w
    2 5 e s e n e s e n e e e n e e n n n e n e n e n t c1n f1e n e f1s < n p
    2 6 s e s e e n e e e n e e e n e e e e n n e e e t < n p < t n n s p
    2 7 s e s e e e e e s e e e e s e e e e e e e n e e n e n rnw {".".repeat(35)} rnw
    """
  with_machine(() => expect run_command("solve 2") == printed(expected))
}

test "solve prints one floor of each seed in a range" with scenarios {
  expected = """
    8 2 n e s e e e n n n e c1e xe < f1n
    9 2 n n e s e e e e e s c1s xs < f1n
    10 2 n e e e e e e s e e n c1w xw < f1n
    """
  with_machine(() => expect run_command("solve 8 --count 3 --floor 2") == printed(expected))
}

test "solve stops at the largest seed" with scenarios {
  with_machine(() => {
    expect run_command("solve 18446744073709551615 --floor 1").stdout.lines().size == 1
    beyond = run_command("solve 18446744073709551615 --count 2")
    expect beyond.exit_code == 2 and beyond.stdout == "" and beyond.stderr.contains("--count")
    expect run_command("solve 1 --floor {each(0, 8)}").exit_code == 2
  })
}
