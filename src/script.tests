import ./fixtures { corridor }
import ./game { Game }

fn Script.line(self) -> Text {
  var text = ""
  add_line(edit text, @seed, @depth, @moves)
  text
}

fn corridor_board() -> Board {
  Board.of(Game.new(corridor(), 4, 1, 2)) else panic("it's small")
}

test "a script reads back as it was written" (written: Script) {
  expect parse(written.line()) == written
}

test "every kind of move has its notation" {
  line = "42 7 n ... < c1e f2s xw d3n t p rnw"
  expected = Script {
    seed: 42,
    depth: 7,
    moves: [:go(:north), :wait, :wait, :wait, :home, :cut_key(0, :east), :fit(1, :south)]
      + [:brick(:west), :dig(2, :north), :trace, :stamp, :swap(:north, :west)],
  }

  expect parse(line) == expected and expected.line() == line
}

test "spaces between moves are optional, and comments are skipped" {
  expect parse(" 1\t2 eec1e # grab it") == parse("1 2 e e c1e")
  expect parse(each("", "  ", "# a note")) is none
}

test "a malformed line says where" {
  expect parse(each("x 1", "-1 1", "18446744073709551616 1")) fails :seed
  expect parse(each("1", "1 0", "1 8", "1 e")) fails :floor
  expect parse("1 1 e {each("c4e", "c0e", "c1", "x", "rn", "q", "é")}") fails :move(2)
}

test "no line makes the parser panic" (line: List<u8>) {
  _ = parse(line) catch _ { none }
}

test "a replay names the move that was refused" {
  start = corridor_board()
  expect replay(start, [:go(:east), :go(:north)]) fails Refused { number: 2, reason: :no_door }
}

test "moves after the floor's end are left unplayed" {
  start = corridor_board()
  expect replay(start, List.filled(20, Move.wait) + [:go(:north)]).turn == 7
}
