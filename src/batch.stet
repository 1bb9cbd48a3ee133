// The commands that don't need a terminal: printing solutions, and replaying scripts.
import cores
import io
import ./barrier { Depth }
import ./board { Board }
import ./board_floors { Generator }
import ./game { Move }
import ./script { Script }
import ./story { Ending }

// Prints a winning script for one floor, or for each floor, of every seed in the range.
pub fn solve(first_seed: u64, last_seed: u64, only: Depth?) {
  _ = cores.fold_stream(
    Seeds { first: first_seed, last: last_seed },
    Seeds.next,
    :in_order,
    0,
    ((first, last)) => solve_batch(first, last, only),
    (edit _, take scripts) => io.with_stdout(add => add(scripts)),
  )
}

// The generator's lanes stay busy for all but the end of a batch.
const seeds_per_batch = 128

// The seeds that have yet to be solved.
type Seeds { first: u64?, last: u64 }

// Returns the first and last seeds of a batch.
fn Seeds.next(edit self) -> (u64, u64)? {
  first = try @first
  last = first + min(@last - first, seeds_per_batch - 1)
  @first = if last == @last { none } else { last + 1 }
  (first, last)
}

fn solve_batch(first_seed: u64, last_seed: u64, only: Depth?) -> List<u8> {
  seeds = List.filled_by(Int(last_seed - first_seed) + 1, at => first_seed + u64(at))
  (first_depth, last_depth) = (only else 1, only else barrier.last_floor)
  per_seed = last_depth - first_depth + 1
  var generator = Generator.new(), lines = Lines.new(seeds.size * per_seed)
  for depth in first_depth..=last_depth {
    generator.generate(seeds, depth, (at, _, solution) => {
      lines.write(at * per_seed + depth - first_depth, (edit text) => {
        script.add_line(edit text, seeds[at], depth, solution)
      })
    })
  }

  var output = List<u8>()
  for at in 0..seeds.size * per_seed { output.extend(lines.get(at)) }
  output
}

// Numbered lines, which can be written in any order.
type Lines { text: Text = "", spans: List<(Size, Size)> }

fn Lines.new(count: Size) -> Lines { Lines { spans: List.filled(count, (0, 0)) } }

inline fn Lines.write(edit self, number: Int, add: fn(edit Text)) {
  start = @text.size
  add(edit @text)
  @text.push('\n')
  @spans[number] = (start, @text.size)
}

fn Lines.get(self, number: Int) -> [u8] { @text.bytes[@spans[number].0..@spans[number].1] }

// Prints how each scripted game ends. A line that can't be played is reported on standard error,
// and the rest still are. Returns whether there were no such lines.
pub fn replay(take input: io.Reader, explains: Bool) -> Bool {
  (is_clean, _) = cores.fold_stream(
    Source { input },
    Source.next,
    :in_order,
    true,
    batch => replay_batch(batch, explains),
    (edit so_far, take report) => {
      report.print()
      so_far = so_far and report.problems.is_empty()
    },
  )

  is_clean
}

// Whole lines of input.
type Batch { text: List<u8>, first_line: Int }

type Source {
  input: io.Reader,
  partial: List<u8> = [],
  lines_read: Int = 0,
  has_ended: Bool = false,
}

const byte_order_mark = "\u{feff}"

// Returns the lines that have arrived, and only waits if there are none.
fn Source.next(edit self) -> Batch? {
  var text = replace(edit @partial, [])
  while not @has_ended {
    @has_ended = @input.fill(1) == 0
    (lines, partial) = @input.buffered().cut_last('\n')
    text.extend(lines)
    is_whole = partial is not none
    @partial.extend(partial else "")
    @input.skip(@input.buffered().size)
    if is_whole { return @number(text) }
  }

  if text.is_empty() { none } else { @number(text) }
}

fn Source.number(edit self, take text: List<u8>) -> Batch {
  var batch = Batch { text, first_line: @lines_read + 1 }
  if @lines_read == 0 and batch.text.starts_with(byte_order_mark) {
    batch.text.remove_range(0, byte_order_mark.size)
  }

  @lines_read += count_breaks(batch.text) + 1
  batch
}

simd fn count_breaks(text: [u8]) -> Int { text.count(byte => byte == '\n') }

// What a batch prints. Each problem comes with how much of the results goes before it.
type Report { results: List<u8> = [], problems: List<(Size, LogLine)> = [] }

fn Report.print(self) {
  var at = 0
  for (end, problem) in @problems {
    Stdout.write(@results[at..end])
    Log.line(problem)
    at = end
  }

  Stdout.write(@results[at..])

  // Whoever sends the next line may be waiting for this answer. Lost output is reported at exit.
  _ = Stdout.flush()
}

// The scripts for one depth, each with its place in the batch. Those in a row on one seed share a
// floor, and `firsts` says where each seed's scripts begin.
type Group { scripts: List<(Size, Script)> = [], seeds: List<u64> = [], firsts: List<Size> = [] }

fn Group.add(edit self, place: Size, found: Script) {
  from found

  if @seeds.last() != found.seed {
    @seeds.push(found.seed)
    @firsts.push(@scripts.size)
  }

  @scripts.push((place, found))
}

fn replay_batch(batch: Batch, explains: Bool) -> Report {
  var groups = List.filled(barrier.last_floor, Group {}), problems = List<LogLine?>()
  for line in batch.text.split('\n') {
    place = problems.size
    problems.push(none)
    found = script.parse(line) catch e {
      problems[place] = "collector: line {batch.first_line + place}: {e}"
      none
    }

    if found is some(parsed) { groups[parsed.depth - 1].add(place, parsed) }
  }

  var generator = Generator.new(), lines = Lines.new(problems.size), buffer = List<Move>()
  for above, group in groups {
    generator.generate(group.seeds, above + 1, (at, start, _) => {
      end = group.firsts.get(at + 1) else group.scripts.size
      for (place, parsed) in group.scripts[group.firsts[at]..end] {
        ending = replay_script(start, parsed, edit buffer) catch e {
          problems[place] = "collector: line {batch.first_line + place}: {e}"
          continue
        }

        lines.write(place, (edit text) => add_result(edit text, parsed, ending, explains))
      }
    })
  }

  var report = Report {}
  for place, problem in problems {
    report.results.extend(lines.get(place))
    if problem is some(message) { report.problems.push((report.results.size, message)) }
  }

  report
}

fn replay_script(start: Board, parsed: Script, edit buffer: List<Move>) -> Ending {
  count = parsed.read_moves(edit buffer)
  script.replay(start, buffer[..count])
}

fn add_result(edit text: Text, parsed: Script, ending: Ending, explains: Bool) {
  text.add("{parsed.seed} {parsed.depth} {ending.outcome.name} on turn {ending.turn}")
  if explains {
    text.add(": ")
    ending.explain(edit text)
  }
}
