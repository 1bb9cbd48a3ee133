// Small heaps, and ways to play, that the tests share.
import bytes { Bytes }
import random { Rng }
import ./barrier { Depth }
import ./board { Board }
import ./floors { ChosenPace }
import ./game { Game, Key, Move }
import ./heap { Heap, Kind, Room, RoomId, Side }
import ./run { Run }
import ./script

// A cell of a 3 by 3 grid. With so few, generated doors often meet.
pub type Cell = u16 where it < 9
pub type Link = (Cell, Side, Cell)

// Returns a 3 by 3 grid of plain rooms with these doors, whose entrance is room 0.
pub fn heap_of(links: [Link]) -> Heap {
  var rooms = List.filled(9, Room { kind: :plain })
  for (from, side, to) in links { rooms[from].doors[Int(side)] = to }
  Heap { width: 3, rooms, entrance: 0 }
}

// A slow model of reachability, which follows every door again and again.
pub fn model_reaches(floor: Heap, target: RoomId) -> Bool {
  var reached = Set.of([floor.entrance])
  for _ in floor.rooms {
    for from in reached.keys() {
      for door in floor.rooms[from].doors {
        if door is some(to) { reached.add(to) }
      }
    }
  }

  reached.has(target)
}

// A corridor of rooms 0 to 4, above a row of rock. The treasure is in room 4, so room 3 has the
// only door to it. The marker reads two doorways a turn, and finds the treasure on turn 7.
pub fn corridor() -> Heap {
  var rooms = List.filled(10, Room { kind: :rock })
  for room in 0..5 {
    rooms[room].kind = :plain
    if room < 4 { rooms[room].doors[Int(Side.east)] = u16(room + 1) }
    if room > 0 { rooms[room].doors[Int(Side.west)] = u16(room - 1) }
  }

  Heap { width: 5, rooms, entrance: 0 }
}

// A small, crowded floor whose treasure is in room 8. The cells that no door touches are rock.
pub fn crowded(links: [Link], kinds: [Kind; 9]) -> Heap {
  var floor = heap_of(links)
  for room, kind in kinds {
    is_used = room == 0 or room == 8 or links.any(((from, _, to)) => from == room or to == room)
    floor.rooms[room].kind = if not is_used { :rock } else if kind is :rock { :plain } else { kind }
  }

  floor
}

pub fn board_of(state: Game) -> Board { Board.of(state) else panic("the game doesn't fit") }

// Returns any move, but a walk more often than another kind, and mostly with the first key.
pub fn any_move(edit rng: Rng) -> Move {
  (side, other) = (Side.all[rng.below(4)], Side.all[rng.below(4)])
  key: Key = if rng.below(2) == 0 { 0 } else { rng.below(3) }
  match rng.below(16) {
    0 => :home
    1 => :wait
    2 | 3 => :cut_key(key, side)
    4 | 5 => :fit(key, side)
    6 => :brick(side)
    7 => :dig(key, side)
    8 => :trace
    9 => :stamp
    10 => :swap(side, other)
    else => :go(side)
  }
}

// Returns a solution with a few slips in it, and some more at its end.
pub fn with_slips(edit rng: Rng, solution: [Move]) -> List<Move> {
  var moves = copy solution
  for _ in 0..rng.below(4) {
    at = moves.size - rng.below(min(moves.size, 1 + rng.below(40)) + 1)
    for _ in 0..rng.below(8) { moves.insert(at, any_move(edit rng)) }
  }

  for _ in 0..rng.below(20) { moves.push(any_move(edit rng)) }
  moves
}

pub const usual_paces: [u16; 7] = [3, 4, 5, 7, 10, 11, 19]

pub data Parsed { seed: u64, depth: Depth, pace: ChosenPace? = none, moves: List<Move> }

// Reads a whole line of a script.
pub fn parse_line(line: [u8]) -> Parsed? {
  found = try script.parse(line)
  var buffer = List<Move>()
  count = found.read_moves(edit buffer)
  Parsed { seed: found.seed, depth: found.depth, pace: found.pace, moves: buffer[..count] }
}

// Returns a new run in which all of the script's moves have been played.
pub fn run_after(line: Str) -> Run {
  parsed = parse_line(line) else panic("the line isn't blank")
  var current = Run.at_pace(parsed.seed, parsed.depth, parsed.pace)
  for move in parsed.moves { current.play(move) }
  current
}

// Starts a run at that pace, or at the usual one if it's refused.
pub fn any_run(seed: u64, depth: Depth, pace: ChosenPace?) -> Run {
  Run.at_pace(seed, depth, pace) catch _ { Run.new(seed, depth) }
}

// Plays each hint, until the floor is over or there's none.
pub fn follow_hints(edit current: Run) {
  while current.hint() is some(move) { current.play(move) }
}

// Plays a solution with slips in it, and returns the run as it was on each turn, from turn 0.
pub fn attempt_history(seed: u64, depth: Depth, pace: ChosenPace? = none) -> List<Run> {
  var current = any_run(seed, depth, pace), rng = random.new(seed)
  var history: List<Run> = [current]
  for move in with_slips(edit rng, floors.generate_or_usual(seed, depth, current.pace).solution) {
    current.play(move) catch _ { continue }
    history.push(current)
  }

  history
}

// The last build without records saved these, at `1 1` and after `1 1 s e c1s`.
pub const old_save_at_start: [u8] = embed "../test/before_records_turn_0.save"
pub const old_save_in_play: [u8] = embed "../test/before_records_turn_3.save"

// The last build without paces saved this one, also after `1 1 s e c1s`.
pub const old_save_with_record: [u8] = embed "../test/before_paces_turn_3.save"

// A run's fields, as someone who edits a save can set them.
pub data Forgery {
  seed: u64 = 1,
  depth: Depth = 1,
  game: Game,
  is_seen: List<Bool>,
  plan: List<Move>? = none,
  retries: u64 = 0,
  hints: u64 = 0,
  record: List<Move>? = List<Move>(),
  pace: ChosenPace? = none,
}

Forgery is Bytes

// It goes through the run's bytes, so that it has every field, even the private plan.
pub fn Forgery.of(current: Run) -> Forgery {
  bytes.try_decode<Forgery>(bytes.encode(current)) else panic("a forgery has a run's fields")
}

pub fn Forgery.run(self) -> Run {
  bytes.try_decode<Run>(bytes.encode(self)) else panic("a forgery has a run's fields")
}

test "a forgery that changes nothing is the run itself" {
  var current = run_after("1 1@5 s e"), memo = floors.Memo.new()
  current.retry(edit memo)
  current.play(current.hint() else panic("there's no hint"))
  expect Forgery.of(current).run() == current
}

// A run on which a retry panics, because its count overflows.
pub fn worn_run() -> Run {
  Forgery { ..Forgery.of(Run.new(1, 1)), retries: u64.max_value() }.run()
}
