import ./fixtures { Parsed, parse_line, usual_paces }

fn line_of(parsed: Parsed) -> Text {
  var text = ""
  add_line(edit text, parsed.seed, parsed.depth, parsed.moves, parsed.pace)
  text
}

test "a script reads back as it was written" (written: Parsed) {
  is_usual = written.pace == usual_paces[written.depth - 1]
  expect parse_line(line_of(written))
    == if is_usual { Parsed { ..written, pace: none } } else { written }
}

test "every kind of move has its notation" {
  line = "42 7 n ... < c1e f2s xw d3n t p rnw"
  expected = Parsed {
    seed: 42,
    depth: 7,
    moves: [:go(:north), :wait, :wait, :wait, :home, :cut_key(0, :east), :fit(1, :south)]
      + [:brick(:west), :dig(2, :north), :trace, :stamp, :swap(:north, :west)],
  }

  expect parse_line(line) == expected and line_of(expected) == line
}

test "spaces between moves are optional, and comments are skipped" {
  expect parse_line(" 1\t2 eec1e # grab it") == parse_line("1 2 e e c1e")
  expect parse_line(each("", "  ", "# a note")) is none
}

test "a malformed line says where" {
  expect parse_line(each("x 1", "-1 1", "18446744073709551616 1")) fails :seed
  expect parse_line(each("1", "1 0", "1 8", "1 e")) fails :floor
  expect parse_line("1 1 e {each("c4e", "c0e", "c1", "x", "rn", "q", "é")}") fails :move(2)
}

test "a pace comes straight after the floor, and is from 1 to 30" {
  expect parse_line("1 2@30 e# fast") == Parsed { seed: 1, depth: 2, pace: 30, moves: [:go(:east)] }
  expect parse_line("1 1@{each("", " 5", "0", "31", "-2", "+2", "5s", "5@5", "65541")}") fails :pace
  expect parse_line(each("1 @5", "1 8@5")) fails :floor
  expect parse_line("1 1 @5") fails :move(1)
}

test "no line makes the parser panic" (line: List<u8>) {
  _ = parse_line(line) catch _ { none }
}

// The plain parser, which reads a word at a time.
fn plain_parse(line: [u8]) -> Parsed? {
  (code, _) = line.cut('#')
  var words = code.words()
  seed_word = try words.next()
  seed = seed_word.to_u64() else fail Malformed.seed
  parts = (words.next() else "").split('@').list()
  depth = parse_depth(parts[0]) else fail Malformed.floor
  pace = if parts is [_, digits] { parse_pace(digits) } else { none }
  if parts.size > 1 and pace is none { fail Malformed.pace }
  var moves = List<Move>()
  while words.next() is some(word) {
    var at = 0
    while at < word.size {
      moves.push(read_move(word, edit at) else fail Malformed.move(moves.size + 1))
    }
  }

  Parsed { seed, depth, pace, moves }
}

fn expect_plain_reading(line: [u8]) {
  expected = plain_parse(line) catch e {
    _ = parse_line(line) catch found {
      expect found == e
      return
    }

    panic("a malformed line was accepted")
  }

  expect parse_line(line) == expected
}

test "any byte, anywhere in a line, is read as the plain parser does" {
  line = each("12 3 n c1e", "12 3@2 n")
  for at in 0..=line.size {
    for byte in 0..256 {
      expect_plain_reading(concat([line[..at], [u8(byte)], line[at..]]))
    }
  }
}

test "any mix of pieces is read as the plain parser does" (choices: List<u8>) {
  pieces = [
    "n", "e", " ", " ", "..", "<", "t", "p", "c1e", "f3w", "xs", "rnw", "\t", "d2", "#", "r",
  ]
  expect_plain_reading("7 2 " + choices.map(choice => pieces[choice % 16]).join(""))
}
