// Games as lines of text, such as `42 1 e e s c1e xe < f1n`: a seed, a floor, and the moves.
// The floor may have a pace, as in `42 1@5 e e`.
import ./barrier { Depth }
import ./floors { ChosenPace }
import ./game { Key, Move, Refusal }
import ./heap { Side }
import ./tables { tabulate }

// A line whose moves have yet to be read.
pub data Script { seed: u64, depth: Depth, pace: ChosenPace?, notation: [u8] }

pub type Malformed = seed | floor | pace | move(number: Int)

pub Malformed is Shown {
  fn text(self) -> LogLine {
    match self {
      :seed => "expected a seed, which is a whole number"
      :floor => "expected a floor from 1 to {barrier.last_floor} after the seed"
      :pace => "expected a pace from 1 to {floors.max_pace} after the @"
      :move(number) => "move {number} isn't one that the game has"
    }
  }
}

// The move with this number, counting from 1, couldn't be made.
pub data Refused { number: Int, reason: Refusal }

pub Refused is Shown {
  fn text(self) -> LogLine { "move {@number} is refused: {@reason.message}" }
}

const letters: [Ascii; 4] = ['n', 'e', 's', 'w']

fn letter(side: Side) -> Ascii { letters[Int(side)] }

pub fn add_move(edit text: Text, move: Move) {
  match move {
    :go(side) => text.push(letter(side))
    :home => text.push('<')
    :wait => text.push('.')
    :cut_key(key, side) => add_keyed(edit text, 'c', key, side)
    :fit(key, side) => add_keyed(edit text, 'f', key, side)
    :dig(key, side) => add_keyed(edit text, 'd', key, side)
    :trace => text.push('t')
    :stamp => text.push('p')
    :brick(side) => {
      text.push('x')
      text.push(letter(side))
    }
    :swap(first, second) => {
      text.push('r')
      text.push(letter(first))
      text.push(letter(second))
    }
  }
}

fn add_keyed(edit text: Text, name: Ascii, key: Key, side: Side) {
  text.push(name)
  text.add_int(key + 1)
  text.push(letter(side))
}

// Begins a script or a result. A floor's usual pace is never printed.
pub fn add_floor(edit text: Text, seed: u64, depth: Depth, pace: ChosenPace?) {
  text.add("{seed} {depth}")
  if floors.unless_usual(pace, depth) is some(chosen) { text.add("@{chosen}") }
}

// Whether several waits in a row are written as `...` or as `. . .`.
pub type Waits = joined | spaced

pub fn add_line(
  edit text: Text,
  seed: u64,
  depth: Depth,
  moves: [Move],
  pace: ChosenPace? = none,
  waits: Waits = :joined,
) {
  add_floor(edit text, seed, depth, pace)
  var joins_wait = false
  for move in moves {
    if not (move is :wait and joins_wait) { text.push(' ') }
    add_move(edit text, move)
    joins_wait = move is :wait and waits is :joined
  }
}

// Reads the seed, the floor and any pace. Returns none for a line that's blank or only a comment.
pub fn parse(line: [u8]) -> Script? {
  (seed_word, after_seed) = cut_word(line.cut('#').0)
  if seed_word.is_empty() { return none }
  seed = seed_word.to_u64() else fail Malformed.seed
  (floor_word, notation) = cut_word(after_seed)
  (depth_word, pace_word) = floor_word.cut('@')
  depth = parse_depth(depth_word) else fail Malformed.floor
  digits = pace_word else return Script { seed, depth, pace: none, notation }
  Script { seed, depth, pace: parse_pace(digits) else fail Malformed.pace, notation }
}

// Returns the first word, which is empty if there's none, and all that follows it.
fn cut_word(text: [u8]) -> ([u8], [u8]) {
  var start = 0
  while start < text.size and text[start].is_space() { start += 1 }
  var end = start
  while end < text.size and not text[end].is_space() { end += 1 }
  (text[start..end], text[end..])
}

// How a byte is read between moves. `count` is 1 for a move that's one byte long, 0 for a space,
// and more for anything else.
type Reading { move: Move, count: u8 }

const readings = tabulate([Reading { move: :wait, count: 0 }; 256], byte => {
  var at = 0
  move = read_move([u8(byte)], edit at)
  Reading {
    move: move else :wait,
    count: if move is not none { 1 } else if u8(byte).is_space() { 0 } else { 2 },
  }
})

// Puts the moves at the start of `buffer`, and returns how many there are.
pub fn Script.read_moves(self, edit buffer: List<Move>) -> Size {
  text = @notation
  buffer.grow_to(text.size, :wait)
  var at = 0, count = 0
  while at < text.size {
    reading = readings[text[at]]
    if reading.count <= 1 {
      buffer[count] = reading.move
      count += reading.count
      at += 1
    } else {
      buffer[count] = read_move(text, edit at) else fail Malformed.move(count + 1)
      count += 1
    }
  }

  count
}

fn parse_depth(word: [u8]) -> Depth? { Depth.of(try word.parse_digits(10)) }

fn parse_pace(word: [u8]) -> ChosenPace? { ChosenPace.of(try word.parse_digits(10)) }

fn read_move(text: [u8], edit at: Int) -> Move? {
  first = try read_byte(text, edit at)
  match first {
    '<' => :home
    '.' => :wait
    'c' => :cut_key(try read_key(text, edit at), try read_side(text, edit at))
    'f' => :fit(try read_key(text, edit at), try read_side(text, edit at))
    'x' => :brick(try read_side(text, edit at))
    'd' => :dig(try read_key(text, edit at), try read_side(text, edit at))
    't' => :trace
    'p' => :stamp
    'r' => :swap(try read_side(text, edit at), try read_side(text, edit at))
    else => :go(try side_of(first))
  }
}

fn read_byte(text: [u8], edit at: Int) -> u8? {
  byte = try text.get(at)
  at += 1
  byte
}

fn read_key(text: [u8], edit at: Int) -> Key? {
  Key.of(Int(try read_byte(text, edit at)) - Int('1'))
}

fn read_side(text: [u8], edit at: Int) -> Side? { side_of(try read_byte(text, edit at)) }

table side_of(byte: u8) -> Side? {
  'n'  => :north
  'e'  => :east
  's'  => :south
  'w'  => :west
  else => none
}
