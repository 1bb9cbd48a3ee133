import random
import ./fixtures { parse_line, with_slips }
import ./floors
import ./script { Refused }

// The plain version, which plays one line at a time on a Game.
fn plain_result(line: [u8]) -> Text? {
  parsed = try parse_line(line)
  var state = floors.generate(parsed.seed, parsed.depth).start
  state.play_out(parsed.moves) catch reason { fail Refused { number: state.turn + 1, reason } }
  outcome = state.outcome() else panic("a replay runs to the floor's end")
  "{parsed.seed} {parsed.depth} {outcome.name} on turn {state.turn}: {try story.ending(state)}"
}

fn plain_report(batch: Batch, is_merged: Bool) -> Report {
  var report = Report { output: [], errors: [], is_clean: true }
  for place, line in batch.text.lines() {
    result = plain_result(line) catch e {
      problem: LogLine = "collector: line {batch.first_line + place}: {e}"
      edit stream = if is_merged { report.output } else { report.errors }
      stream.extend("{problem}\n")
      report.is_clean = false
      none
    }

    if result is some(text) { report.output.extend("{text}\n") }
  }

  report
}

test "a batch of mixed lines is reported as it would be a line at a time" (
  seed: u64,
  is_merged: Bool,
) {
  var rng = random.new(seed), text = ""
  for _ in 0..4 {
    (floor_seed, depth) = (seed ^ u64(rng.below(2)), rng.between(1, 5))
    solution = floors.generate(floor_seed, depth).solution
    for _ in 0..rng.between(1, 3) {
      script.add_line(edit text, floor_seed, depth, with_slips(edit rng, solution))
      text.add(["\n", "\r\n", "\n\n", " # a note\n", " ?\n", "\n1 9\n"][rng.below(6)])
    }
  }

  batch = Batch { text: text.into_bytes(), first_line: 41 }
  expect replay_batch(batch, true, is_merged) == plain_report(batch, is_merged)
}
