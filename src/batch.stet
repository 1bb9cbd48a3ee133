// The commands that don't need a terminal: printing solutions, and replaying scripts.
import cores
import io
import unix { Stderr }
import ./barrier { Depth }
import ./board { Board }
import ./board_floors { Solved, Wanted }
import ./floors
import ./game { Move }
import ./lines { Lines }
import ./script { Refused, Script }
import ./story { Ending }

// Prints a winning script for one floor, or for each floor, of every seed in the range.
pub fn solve(first_seed: u64, last_seed: u64, only: Depth?) {
  _ = cores.fold_stream(
    Seeds { first: first_seed, last: last_seed },
    Seeds.next,
    :in_order,
    0,
    ((first, last)) => solve_batch(first, last, only),
    (edit _, take scripts) => io.with_stdout(add => add(scripts)),
  )
}

// The generator's lanes stay busy for all but the end of a batch.
const seeds_per_batch = 128

// The seeds that have yet to be solved.
type Seeds { first: u64?, last: u64 }

// Returns the first and last seeds of a batch.
fn Seeds.next(edit self) -> (u64, u64)? {
  first = try @first
  last = first + min(@last - first, seeds_per_batch - 1)
  @first = if last == @last { none } else { last + 1 }
  (first, last)
}

fn solve_batch(first_seed: u64, last_seed: u64, only: Depth?) -> List<u8> {
  (first_depth, last_depth) = (only else 1, only else barrier.last_floor)
  var wanted = List<Wanted>()
  for depth in reverse first_depth..=last_depth {
    for seed in first_seed..=last_seed { wanted.push(Wanted { seed, depth }) }
  }

  var scripts = Lines.new(wanted.size)
  board_floors.generate(wanted, (at, floor) => {
    Wanted { seed, depth } = wanted[at]
    place = Int(seed - first_seed) * (last_depth - first_depth + 1) + depth - first_depth
    scripts.write(place, (edit text) => script.add_line(edit text, seed, depth, floor.solution))
  })

  scripts.between(0, wanted.size)
}

// What `replay` prints besides how each game ends.
pub data Details { explains: Bool, shows_turns: Bool }

// Prints how each scripted game ends. A line that can't be played is reported on standard error,
// and the rest still are. Returns whether there were no such lines.
pub fn replay(take input: io.Reader, details: Details) -> Bool {
  (is_clean, _) = cores.fold_stream(
    Source { input },
    Source.next,
    :in_order,
    true,
    batch => replay_batch(batch, details),
    (edit so_far, take passages) => {
      for passage in passages { passage.print() }
      so_far = so_far and passages.all(passage => passage.errors.is_empty())
    },
  )

  is_clean
}

// Whole lines of input.
type Batch { text: List<u8>, first_line: Int }

type Source {
  input: io.Reader,
  partial: List<u8> = [],
  lines_read: Int = 0,
  has_ended: Bool = false,
}

const byte_order_mark = "\u{feff}"

// Returns the lines that have arrived, and only waits if there are none.
fn Source.next(edit self) -> Batch? {
  var text = replace(edit @partial, [])
  while not @has_ended {
    @has_ended = @input.fill(1) == 0
    (lines, partial) = @input.buffered().cut_last('\n')
    text.extend(lines)
    is_whole = partial is not none
    @partial.extend(partial else "")
    @input.skip(@input.buffered().size)
    if is_whole { return @number(text) }
  }

  if text.is_empty() { none } else { @number(text) }
}

fn Source.number(edit self, take text: List<u8>) -> Batch {
  var batch = Batch { text, first_line: @lines_read + 1 }
  if @lines_read == 0 and batch.text.starts_with(byte_order_mark) {
    batch.text.remove_range(0, byte_order_mark.size)
  }

  @lines_read += count_breaks(batch.text) + 1
  batch
}

simd fn count_breaks(text: [u8]) -> Int { text.count(byte => byte == '\n') }

// Results, and then the problems that come before the next result.
type Passage { output: List<u8>, errors: List<u8> }

// The results are flushed, since the problems may go to the same place, and whoever sends the next
// line may be waiting for them. Lost output is reported at exit.
fn Passage.print(self) {
  Stdout.write(@output)
  _ = Stdout.flush()
  if not @errors.is_empty() { _ = Stderr.write(@errors) }
}

// What a batch has to say about each of its lines, by their places in it.
type Answers { lines: Lines, problem_places: List<Size> = [], first_line: Int }

fn Answers.add_problem(edit self, place: Size, problem: LogLine) {
  number = @first_line + place
  @lines.write(place, (edit text) => text.add("collector: line {number}: {problem}"))
  @problem_places.push(place)
}

fn Answers.passages(self) -> List<Passage> {
  var passages = List<Passage>(), next = 0
  for place in @problem_places.sorted() {
    output = @lines.between(next, place)
    if passages.is_empty() or not output.is_empty() {
      passages.push(Passage { output, errors: [] })
    }

    next = place + 1
    passages[passages.size - 1].errors.append(@lines.between(place, next))
  }

  passages.push(Passage { output: @lines.between(next, @lines.count()), errors: [] })
  passages
}

fn replay_batch(batch: Batch, details: Details) -> List<Passage> {
  count = count_breaks(batch.text) + 1
  var answers = Answers { lines: Lines.new(count), first_line: batch.first_line }
  var scripts = List<(Size, Script)>(), next_place = 0
  scripts.reserve(count)
  for line in batch.text.split('\n') {
    found = script.parse(line) catch e {
      answers.add_problem(next_place, e.text())
      none
    }

    if found is some(parsed) { scripts.push((next_place, parsed)) }
    next_place += 1
  }

  // Attempts in a row share one floor, and `firsts` says where each floor's begin.
  scripts.sort_by_int(((_, parsed)) => -parsed.depth)
  var wanted = List<Wanted>(), firsts = List<Size>()
  for at, (_, parsed) in scripts {
    floor = Wanted { seed: parsed.seed, depth: parsed.depth }
    if wanted.last() != floor {
      wanted.push(floor)
      firsts.push(at)
    }
  }

  firsts.push(scripts.size)
  var player = Player {}
  board_floors.generate(wanted, (at, floor) => {
    for (place, parsed) in scripts[firsts[at]..firsts[at + 1]] {
      ending = player.replay(floor, parsed) catch e {
        answers.add_problem(place, match e {
          script.Malformed(malformed) => malformed.text()
          Refused(refused) => refused.text()
        })

        continue
      }

      answers.lines.write(place, (edit text) => {
        if details.shows_turns { player.add_turns(edit text, parsed) }
        add_result(edit text, parsed, ending, details.explains)
      })
    }
  })

  answers.passages()
}

// Scratch space for playing scripts.
type Player {
  state: Board = Board.new(),
  moves: List<Move> = [],
  move_count: Size = 0,
  memo: floors.Memo = floors.Memo.new(),
}

fn Player.replay(edit self, floor: Solved, parsed: Script) -> Ending {
  @move_count = parsed.read_moves(edit @moves)
  @state.copy_from(floor.start)
  if parsed.pace is some(pace) { @state.set_pace(pace) }
  play_to_end(edit @state, @moves[..@move_count])
}

// Plays the moves to the floor's end, as `Game.play_out` does, and says which one was refused.
fn play_to_end(edit state: Board, moves: [Move]) -> Ending {
  spec end = (old state).position().end(moves)
  proved require state.is_faithful()
  claim fails == (end is none)
  claim if succeeds {
    end is some(last) and result.outcome == last.outcome() and result.turn == last.turn
  }

  state.play_out(moves) catch reason { fail Refused { number: state.turn + 1, reason } }
  state.ending()
}

// Adds a line for each turn of the script that has just been replayed. It's played again by the
// plain rules, since a Board doesn't know on which turn it marked a room.
fn Player.add_turns(edit self, edit text: Text, parsed: Script) {
  var plain = @memo.start_at(parsed.seed, parsed.depth, parsed.pace)
  while not plain.is_over() {
    move = @moves[..@move_count].get(plain.turn) else Move.wait
    plain.play(move) catch _ { panic("both forms of the rules refuse the same moves") }
    story.add_turn(edit text, move, plain)
    text.push('\n')
  }
}

fn add_result(edit text: Text, parsed: Script, ending: Ending, explains: Bool) {
  script.add_floor(edit text, parsed.seed, parsed.depth, parsed.pace)
  text.add(" {ending.outcome.name} on turn {ending.turn}")
  if explains {
    text.add(": ")
    ending.explain(edit text)
  }
}
