// The commands that don't need a terminal: printing solutions, and replaying scripts.
import io
import ./barrier { Depth }
import ./board { Board }
import ./board_floors { Generator }
import ./floors
import ./script

// Prints a winning script for one floor, or for each floor, of every seed in the range.
pub fn solve(first_seed: u64, last_seed: u64, only: Depth?) {
  io.with_stdout(add => {
    var first = first_seed
    loop {
      last = first + min(last_seed - first, seeds_per_batch - 1)
      add(solve_batch(first, last, only))
      if last == last_seed { return }
      first = last + 1
    }
  })
}

// The generator's lanes stay busy for all but the end of a batch.
const seeds_per_batch = 128

fn solve_batch(first_seed: u64, last_seed: u64, only: Depth?) -> List<u8> {
  seeds = List.filled_by(Int(last_seed - first_seed) + 1, at => first_seed + u64(at))
  (first_depth, last_depth) = (only else 1, only else barrier.last_floor)
  per_seed = last_depth - first_depth + 1
  var generator = Generator.new(), lines = Lines.new(seeds.size * per_seed)
  for depth in first_depth..=last_depth {
    generator.generate(seeds, depth, (at, _, solution) => {
      lines.write(at * per_seed + depth - first_depth, (edit text) => {
        script.add_line(edit text, seeds[at], depth, solution)
      })
    })
  }

  var output = List<u8>()
  for at in 0..seeds.size * per_seed { output.extend(lines.get(at)) }
  output
}

// Numbered lines, which can be written in any order.
type Lines { text: Text = "", spans: List<(Size, Size)> }

fn Lines.new(count: Size) -> Lines { Lines { spans: List.filled(count, (0, 0)) } }

inline fn Lines.write(edit self, number: Int, add: fn(edit Text)) {
  start = @text.size
  add(edit @text)
  @text.push('\n')
  @spans[number] = (start, @text.size)
}

fn Lines.get(self, number: Int) -> [u8] { @text.bytes[@spans[number].0..@spans[number].1] }

// Prints how each scripted game ends. A line that can't be played is reported on standard error,
// and the rest still are. Returns whether there were no such lines.
pub fn replay(take input: io.Reader, explains: Bool) -> Bool {
  var line_number = 0, is_clean = true, latest: Latest? = none
  input.each_line(line => {
    line_number += 1
    result = replay_line(line, explains, edit latest) catch e {
      problem: LogLine = match e {
        script.Malformed(malformed) => "{malformed}"
        script.Refused(refused) => "{refused}"
      }

      Log.line("collector: line {line_number}: {problem}")
      is_clean = false
      none
    }

    if result is some(text) { Console.print(text) }
  })

  is_clean
}

// Attempts on one floor tend to come together.
type Latest { seed: u64, depth: Depth, start: Board }

fn replay_line(line: [u8], explains: Bool, edit latest: Latest?) -> Text? {
  parsed = try script.parse(line)
  (seed, depth) = (parsed.seed, parsed.depth)
  if not (latest is some(known) and known.seed == seed and known.depth == depth) {
    start = Board.of(floors.generate(seed, depth).start) else panic("every floor fits a board")
    latest = Latest { seed, depth, start }
  }

  ending = script.replay(latest?.start else panic("it's just been set"), parsed.moves)
  var text = "{parsed.seed} {parsed.depth} {ending.outcome.name} on turn {ending.turn}"
  if explains {
    text.add(": ")
    ending.explain(edit text)
  }

  text
}
