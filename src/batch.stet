// The commands that don't need a terminal: printing solutions, and replaying scripts.
import cores
import io
import ./barrier { Depth }
import ./board { Board }
import ./board_floors { Wanted }
import ./game { Move }
import ./script { Script }
import ./story { Ending }

// Prints a winning script for one floor, or for each floor, of every seed in the range.
pub fn solve(first_seed: u64, last_seed: u64, only: Depth?) {
  _ = cores.fold_stream(
    Seeds { first: first_seed, last: last_seed },
    Seeds.next,
    :in_order,
    0,
    ((first, last)) => solve_batch(first, last, only),
    (edit _, take scripts) => io.with_stdout(add => add(scripts)),
  )
}

// The generator's lanes stay busy for all but the end of a batch.
const seeds_per_batch = 128

// The seeds that have yet to be solved.
type Seeds { first: u64?, last: u64 }

// Returns the first and last seeds of a batch.
fn Seeds.next(edit self) -> (u64, u64)? {
  first = try @first
  last = first + min(@last - first, seeds_per_batch - 1)
  @first = if last == @last { none } else { last + 1 }
  (first, last)
}

fn solve_batch(first_seed: u64, last_seed: u64, only: Depth?) -> List<u8> {
  (first_depth, last_depth) = (only else 1, only else barrier.last_floor)
  var wanted = List<Wanted>()
  for depth in reverse first_depth..=last_depth {
    for seed in first_seed..=last_seed { wanted.push(Wanted { seed, depth }) }
  }

  var lines = Lines.new(wanted.size)
  board_floors.generate(wanted, (at, _, solution) => {
    Wanted { seed, depth } = wanted[at]
    place = Int(seed - first_seed) * (last_depth - first_depth + 1) + depth - first_depth
    lines.write(place, (edit text) => script.add_line(edit text, seed, depth, solution))
  })

  var output = List<u8>()
  for at in 0..wanted.size { output.extend(lines.get(at)) }
  output
}

// Numbered lines, which can be written in any order.
type Lines { text: Text = "", spans: List<(Size, Size)> }

fn Lines.new(count: Size) -> Lines { Lines { spans: List.filled(count, (0, 0)) } }

inline fn Lines.write(edit self, number: Int, add: fn(edit Text)) {
  start = @text.size
  add(edit @text)
  @text.push('\n')
  @spans[number] = (start, @text.size)
}

fn Lines.get(self, number: Int) -> [u8] { @text.bytes[@spans[number].0..@spans[number].1] }

// Prints how each scripted game ends. A line that can't be played is reported on standard error,
// and the rest still are. Returns whether there were no such lines.
pub fn replay(take input: io.Reader, explains: Bool) -> Bool {
  (is_clean, _) = cores.fold_stream(
    Source { input },
    Source.next,
    :in_order,
    true,
    batch => replay_batch(batch, explains),
    (edit so_far, take report) => {
      report.print()
      so_far = so_far and report.problems.is_empty()
    },
  )

  is_clean
}

// Whole lines of input.
type Batch { text: List<u8>, first_line: Int }

type Source {
  input: io.Reader,
  partial: List<u8> = [],
  lines_read: Int = 0,
  has_ended: Bool = false,
}

const byte_order_mark = "\u{feff}"

// Returns the lines that have arrived, and only waits if there are none.
fn Source.next(edit self) -> Batch? {
  var text = replace(edit @partial, [])
  while not @has_ended {
    @has_ended = @input.fill(1) == 0
    (lines, partial) = @input.buffered().cut_last('\n')
    text.extend(lines)
    is_whole = partial is not none
    @partial.extend(partial else "")
    @input.skip(@input.buffered().size)
    if is_whole { return @number(text) }
  }

  if text.is_empty() { none } else { @number(text) }
}

fn Source.number(edit self, take text: List<u8>) -> Batch {
  var batch = Batch { text, first_line: @lines_read + 1 }
  if @lines_read == 0 and batch.text.starts_with(byte_order_mark) {
    batch.text.remove_range(0, byte_order_mark.size)
  }

  @lines_read += count_breaks(batch.text) + 1
  batch
}

simd fn count_breaks(text: [u8]) -> Int { text.count(byte => byte == '\n') }

// What a batch prints. Each problem comes with how much of the results goes before it.
type Report { results: List<u8> = [], problems: List<(Size, LogLine)> = [] }

fn Report.print(self) {
  var at = 0
  for (end, problem) in @problems {
    Stdout.write(@results[at..end])
    Log.line(problem)
    at = end
  }

  Stdout.write(@results[at..])

  // Whoever sends the next line may be waiting for this answer. Lost output is reported at exit.
  _ = Stdout.flush()
}

fn replay_batch(batch: Batch, explains: Bool) -> Report {
  var scripts = List<(Size, Script)>(), problems = List<LogLine?>()
  for line in batch.text.split('\n') {
    place = problems.size
    problems.push(none)
    found = script.parse(line) catch e {
      problems[place] = "collector: line {batch.first_line + place}: {e}"
      none
    }

    if found is some(parsed) { scripts.push((place, parsed)) }
  }

  // Attempts in a row share one floor, and `firsts` says where each floor's begin.
  var wanted = List<Wanted>(), firsts = List<Size>(), order = List<Size>()
  for depth in reverse 1..=barrier.last_floor {
    for at, (_, parsed) in scripts {
      if parsed.depth != depth { continue }
      floor = Wanted { seed: parsed.seed, depth }
      if wanted.last() != floor {
        wanted.push(floor)
        firsts.push(order.size)
      }

      order.push(at)
    }
  }

  firsts.push(order.size)
  var lines = Lines.new(problems.size), player = Player {}
  board_floors.generate(wanted, (at, start, _) => {
    for index in order[firsts[at]..firsts[at + 1]] {
      (place, parsed) = scripts[index]
      ending = player.replay(start, parsed) catch e {
        problems[place] = "collector: line {batch.first_line + place}: {e}"
        continue
      }

      lines.write(place, (edit text) => add_result(edit text, parsed, ending, explains))
    }
  })

  var report = Report {}
  for place, problem in problems {
    report.results.extend(lines.get(place))
    if problem is some(message) { report.problems.push((report.results.size, message)) }
  }

  report
}

// Scratch space for playing scripts.
type Player { state: Board = Board.new(), moves: List<Move> = [] }

fn Player.replay(edit self, start: Board, parsed: Script) -> Ending {
  count = parsed.read_moves(edit @moves)
  @state.copy_from(start)
  script.replay(edit @state, @moves[..count])
}

fn add_result(edit text: Text, parsed: Script, ending: Ending, explains: Bool) {
  text.add("{parsed.seed} {parsed.depth} {ending.outcome.name} on turn {ending.turn}")
  if explains {
    text.add(": ")
    ending.explain(edit text)
  }
}
