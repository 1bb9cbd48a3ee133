// The commands that don't need a terminal: printing solutions, and replaying scripts.
import io
import ./barrier { Depth }
import ./board { Board }
import ./floors
import ./script { Script }

// Prints a winning script for one floor, or for each floor, of every seed in the range.
pub fn solve(first_seed: u64, last_seed: u64, only: Depth?) {
  io.with_stdout(
    add => for seed in first_seed..=last_seed {
      for depth in (only else 1)..=(only else barrier.last_floor) {
        add("{Script { seed, depth, moves: floors.generate(seed, depth).solution }.line()}\n")
      }
    }
  )
}

// Prints how each scripted game ends. A line that can't be played is reported on standard error,
// and the rest still are. Returns whether there were no such lines.
pub fn replay(take input: io.Reader, explains: Bool) -> Bool {
  var line_number = 0, is_clean = true, latest: Latest? = none
  input.each_line(line => {
    line_number += 1
    result = replay_line(line, explains, edit latest) catch e {
      problem: LogLine = match e {
        script.Malformed(malformed) => "{malformed}"
        script.Refused(refused) => "{refused}"
      }

      Log.line("collector: line {line_number}: {problem}")
      is_clean = false
      none
    }

    if result is some(text) { Console.print(text) }
  })

  is_clean
}

// Attempts on one floor tend to come together.
type Latest { seed: u64, depth: Depth, start: Board }

fn replay_line(line: [u8], explains: Bool, edit latest: Latest?) -> Text? {
  parsed = try script.parse(line)
  (seed, depth) = (parsed.seed, parsed.depth)
  if not (latest is some(known) and known.seed == seed and known.depth == depth) {
    start = Board.of(floors.generate(seed, depth).start) else panic("every floor fits a board")
    latest = Latest { seed, depth, start }
  }

  ending = script.replay(latest?.start else panic("it's just been set"), parsed.moves)
  var text = "{parsed.seed} {parsed.depth} {ending.outcome.name} on turn {ending.turn}"
  if explains {
    text.add(": ")
    ending.explain(edit text)
  }

  text
}
