import ./barrier { Depth }
import ./fixtures { parse_line }
import ./frames { frame_of }

fn run_after(line: Str) -> Run {
  parsed = parse_line(line) else panic("the line isn't blank")
  var current = Run.new(parsed.seed, parsed.depth)
  for move in parsed.moves { current.play(move) }
  current
}

fn picture(current: Run, size: (Int, Int), is_whole: Bool = false) -> Text {
  var out = Screen.new(size)
  area = out.area(0, 0, size.0, size.1)
  if is_whole { draw_whole(edit out, area, current) } else { draw_close(edit out, area, current) }
  frame_of(out).text().lines().map(line => line.trim_end()).join("\n").trim_end()
}

test "the player is on the map, however small" (
  seed: u64,
  depth: Depth,
  steps: u8,
  is_whole: Bool,
) {
  var current = Run.new(seed, depth)
  for _ in 0..steps % 50 {
    if current.hint() is some(move) { current.play(move) }
  }

  expect picture(current, each((8, 3), (49, 16), (200, 60)), is_whole).count("@") == 1
  expect picture(current, (0, 0), is_whole) == ""
}

const solved = "1 1 s e s e e e c1e xe < f1n"

test "the close map shows colours, one-way doors, a portal and the unexplored" {
  expect picture(run_after(solved), (49, 16)).lines() == [
    `    A    B    C    D    E    F    G`,
    ` 1 :::  [ ]─→ ░         █    █`,
    `     *   ↕              ↑`,
    ` 2 [@]←→[ ]  ( )  :::  ( )─→ █    █`,
    `    ↕         ↕         ↕    ↑`,
    ` 3 [ ]←→[ ]  ( )  ( )  ( )←─( )   █`,
    `    ↕    ↕    ↕    ↕    ↕         ↑`,
    ` 4 [ ]  { }─→{ }←→( )←→( )←─($)  ( )`,
    `    ↕    ↓    ↕         ↓         ↓`,
    ` 5 { }←→( )─→( )  :::  ( )←→( )─→ █`,
  ]
}

test "a portal is shown on a side that faces off the floor" {
  lines = picture(run_after("1 1 s e s e e e c1e xe < f1w e n f1n"), (49, 16)).lines()
  expect lines[0].starts_with("    A    B*   C") and lines[3].starts_with(" 2*[<]")
}

test "the whole map shows the marker's spread" {
  expect picture(run_after(solved), (49, 16), true).lines() == [
    `    A B C D E F G`,
    ` 1    ░ ░   █ █`,
    ` 2  @ ░ █   █ █ █`,
    ` 3  ░ ░ █ █ █ █ █`,
    ` 4  ░ M ▒ █ █ $ █`,
    ` 5  ▒ █ █   █ █ █`,
  ]
}

test "the whole of the last floor fits an 80 by 24 terminal's map" {
  lines = picture(run_after("1 7"), (49, 16), true).lines().map(line => "{line}")
  expect lines[0].ends_with("V W") and lines[15].starts_with("15")
}
