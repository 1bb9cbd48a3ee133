// What `solve` prints.
import server/scenarios { run_command }
import ./machine { printed, with_machine }

test "what solve prints replays to a win on every floor" with scenarios {
  with_machine(() => {
    scripts = run_command("solve 5 --count 2").stdout
    results = run_command("replay", input: scripts).stdout.lines().map(line => "{line}")
    expect results.size == 14
    for at, line in results {
      expect line.starts_with("{5 + at / 7} {1 + at % 7} hidden on turn ")
    }
  })
}

// Players keep scripts, so a seed has to go on meaning the same floors.
test "seed 1 has its known solutions" with scenarios {
  expected = """
    1 1 s e s e e e c1e xe < f1n
    1 2 s e e n e e s s s s e e c1e xe < f1s
    1 3 e e e n e e s e s e e s e c1n c2e f2n n n f2w < e f1e
    1 4 n n e e e s e e e e s e e s e e n c1e c2n f2e d1w w w s f2n
    1 5 n e n n n e e n e n e n n e e e e n e e e t c1n f1s < n e n e e e s e n e e n e n e n e e e n e e n n w f1w w p
    1 6 e e n e n w n e e e e s s e e s e e e e n e e e e e n e e n t < n p < t n n s p
    1 7 e e s s e e s s e e s e s e e e e e s s e e e n e s s e e e e e s s s s w n {".".repeat(37)} rnw
    """
  with_machine(() => expect run_command("solve 1") == printed(expected))
}

test "solve stops at the largest seed" with scenarios {
  with_machine(() => {
    expect run_command("solve 18446744073709551615 --floor 1").stdout.lines().size == 1
    expect run_command("solve 18446744073709551615 --count 2").exit_code == 2
    expect run_command("solve 1 --floor {each(0, 8)}").exit_code == 2
  })
}
