// Games as lines of text, such as `42 1 e e s c1e xe < f1n`: a seed, a floor, and the moves.
import ./barrier { Depth }
import ./board { Board }
import ./game { Key, Move, Refusal }
import ./heap { Side }
import ./story { Ending }

pub data Script { seed: u64, depth: Depth, moves: List<Move> }

pub type Malformed = seed | floor | move(number: Int)

pub Malformed is Shown {
  fn text(self) -> LogLine {
    match self {
      :seed => "expected a seed, which is a whole number"
      :floor => "expected a floor from 1 to {barrier.last_floor} after the seed"
      :move(number) => "move {number} isn't one that the game has"
    }
  }
}

// The move with this number, counting from 1, couldn't be made.
pub data Refused { number: Int, reason: Refusal }

pub Refused is Shown {
  fn text(self) -> LogLine { "move {@number} is refused: {@reason.message}" }
}

const letters: [Ascii; 4] = ['n', 'e', 's', 'w']

fn letter(side: Side) -> Ascii { letters[Int(side)] }

fn add_move(edit text: Text, move: Move) {
  match move {
    :go(side) => text.push(letter(side))
    :home => text.push('<')
    :wait => text.push('.')
    :cut_key(key, side) => add_keyed(edit text, 'c', key, side)
    :fit(key, side) => add_keyed(edit text, 'f', key, side)
    :dig(key, side) => add_keyed(edit text, 'd', key, side)
    :trace => text.push('t')
    :stamp => text.push('p')
    :brick(side) => {
      text.push('x')
      text.push(letter(side))
    }
    :swap(first, second) => {
      text.push('r')
      text.push(letter(first))
      text.push(letter(second))
    }
  }
}

fn add_keyed(edit text: Text, name: Ascii, key: Key, side: Side) {
  text.push(name)
  text.add_int(key + 1)
  text.push(letter(side))
}

// Moves are set apart by spaces, but a run of waits is written as one word.
pub fn add_line(edit text: Text, seed: u64, depth: Depth, moves: [Move]) {
  text.add("{seed} {depth}")
  var was_waiting = false
  for move in moves {
    if not (move is :wait and was_waiting) { text.push(' ') }
    add_move(edit text, move)
    was_waiting = move is :wait
  }
}

// Returns none for a line that's blank or only a comment.
pub fn parse(line: [u8]) -> Script? {
  (code, _) = line.cut('#')
  var words = code.words()
  seed_word = try words.next()
  seed = seed_word.to_u64() else fail Malformed.seed
  depth = parse_depth(words.next()) else fail Malformed.floor
  var moves = List<Move>()
  while words.next() is some(word) {
    var at = 0
    while at < word.size {
      moves.push(read_move(word, edit at) else fail Malformed.move(moves.size + 1))
    }
  }

  Script { seed, depth, moves }
}

fn parse_depth(word: [u8]?) -> Depth? { Depth.of(try (try word).parse_digits(10)) }

fn read_move(word: [u8], edit at: Int) -> Move? {
  first = try read_byte(word, edit at)
  match first {
    '<' => :home
    '.' => :wait
    'c' => :cut_key(try read_key(word, edit at), try read_side(word, edit at))
    'f' => :fit(try read_key(word, edit at), try read_side(word, edit at))
    'x' => :brick(try read_side(word, edit at))
    'd' => :dig(try read_key(word, edit at), try read_side(word, edit at))
    't' => :trace
    'p' => :stamp
    'r' => :swap(try read_side(word, edit at), try read_side(word, edit at))
    else => :go(try side_of(first))
  }
}

fn read_byte(word: [u8], edit at: Int) -> u8? {
  byte = try word.get(at)
  at += 1
  byte
}

fn read_key(word: [u8], edit at: Int) -> Key? {
  Key.of(Int(try read_byte(word, edit at)) - Int('1'))
}

fn read_side(word: [u8], edit at: Int) -> Side? { side_of(try read_byte(word, edit at)) }

table side_of(byte: u8) -> Side? {
  'n'  => :north
  'e'  => :east
  's'  => :south
  'w'  => :west
  else => none
}

// Plays the moves to the floor's end, as `Game.play_out` does, and says which one was refused.
pub fn replay(start: Board, moves: [Move]) -> Ending {
  var state = copy start
  state.play_out(moves) catch reason { fail Refused { number: state.turn + 1, reason } }
  state.ending()
}
