import random
import ./barrier { Depth }
import ./fixtures { Forgery, run_after }
import ./floors
import ./frames { frame_of }

fn picture(current: Run, size: (Int, Int), is_whole: Bool = false) -> Text {
  var out = Screen.new(size)
  area = out.area(0, 0, size.0, size.1)
  if is_whole { draw_whole(edit out, area, current) } else { draw_close(edit out, area, current) }
  frame_of(out).text().lines().map(line => line.trim_end()).join("\n").trim_end()
}

test "the player is on the map, however small" (
  seed: u64,
  depth: Depth,
  steps: u8,
  is_whole: Bool,
) {
  var current = Run.new(seed, depth)
  for _ in 0..steps % 50 {
    if current.hint() is some(move) { current.play(move) }
  }

  expect picture(current, each((8, 3), (49, 16), (200, 60)), is_whole).count("@") == 1
  expect picture(current, (0, 0), is_whole) == ""
}

const solved = "1 1 s e s e e e c1e xe < f1n"

test "the close map shows colours, one-way doors, a portal and the unexplored" {
  expect picture(run_after(solved), (49, 16)).lines() == [
    `    A    B    C    D    E    F    G`,
    ` 1 :::  [ ]─→ ░         █    █`,
    `     *   ↕              ↑`,
    ` 2 [@]←→[ ]  ( )  :::  ( )─→ █    █`,
    `    ↕         ↕         ↕    ↑`,
    ` 3 [ ]←→[ ]  ( )  ( )  ( )←─( )   █`,
    `    ↕    ↕    ↕    ↕    ↕         ↑`,
    ` 4 [ ]  { }─→{ }←→( )←→( )←─($)  ( )`,
    `    ↕    ↓    ↕         ↓         ↓`,
    ` 5 { }←→( )─→( )  :::  ( )←→( )─→ █`,
  ]
}

test "a portal is shown on a side that faces off the floor" {
  lines = picture(run_after("1 1 s e s e e e c1e xe < f1w e n f1n"), (49, 16)).lines()
  expect lines[0].starts_with("    A    B*   C") and lines[3].starts_with(" 2*[<]")
}

// Returns an explored floor where many doors lead anywhere, with the player in any room.
fn tangled_run(seed: u64, depth: Depth) -> Run {
  start = floors.generate(1, depth).start
  var floor = copy start.heap, rng = random.new(seed), rooms = List<RoomId>()
  for id, room in floor.rooms {
    if room.kind is not :rock { rooms.push(RoomId(id)) }
  }

  for room in rooms {
    floor.rewire(room, Side.all[rng.below(4)], rng.choice(rooms))
  }

  floor.entrance = rooms[rng.below(rooms.size)]
  state = Game.new(floor, start.treasure, depth, start.pace)
  Forgery { depth, game: state, is_seen: List.filled(floor.rooms.size, true) }.run()
}

// From the middle of a room: where a side's star goes, where its arrow goes, and what that may be.
table signs_of(side: Side) -> ((Int, Int), (Int, Int), Str) {
  :north => ((1, -1), (0, -1), "↑↕")
  :east  => ((2, 0), (2, 0), "→")
  :south => ((-1, 1), (0, 1), "↓↕")
  :west  => ((-2, 0), (-2, 0), "←")
}

test "the doors of the rooms that are shown can be read from the map" (
  seed: u64,
  depth: Depth,
  extra: (u8, u8),
) {
  current = tangled_run(seed, depth)
  floor = current.game.heap
  size = (49 + Int(extra.0) % 80, 16 + Int(extra.1) % 20)
  lines = picture(current, size).lines().map(line => line.char_list())
  for id, room in floor.rooms {
    (x, y) = find_room(lines, floor, RoomId(id)) else continue
    for side in Side.all {
      (star, arrow, heads) = signs_of(side)
      (door, next) = (room.doors[Int(side)], floor.beside(RoomId(id), side))
      expect (char_at(lines, x + star.0, y + star.1) == '*') == (door is not none and door != next)

      // A passage is only sure to be drawn if both of its ends are. One across is two cells long.
      if next is some(cell) and find_room(lines, floor, cell) is not none {
        signs = [0, side.dx].map(more => char_at(lines, x + arrow.0 + more, y + arrow.1))
        expect signs.any(sign => heads.contains("{sign}")) == (door == cell)
      }
    }
  }
}

// Finds the middle of a room by the letters and numbers on the axes.
fn find_room(lines: [List<Char>], floor: heap.Heap, room: RoomId) -> (Int, Int)? {
  (x, y) = floor.position(room)
  number = "{y + 1}".pad_start(2).char_list()
  (
    try lines[0].find(heap.column_name(x)),
    try lines.find_where(line => line.first_items(2) == number),
  )
}

fn char_at(lines: [List<Char>], column: Int, row: Int) -> Char {
  lines.get(row)?.get(column) else ' '
}

test "the whole map shows the marker's spread" {
  expect picture(run_after(solved), (49, 16), true).lines() == [
    `    A B C D E F G`,
    ` 1    ░ ░   █ █`,
    ` 2  @ ░ █   █ █ █`,
    ` 3  ░ ░ █ █ █ █ █`,
    ` 4  ░ M ▒ █ █ $ █`,
    ` 5  ▒ █ █   █ █ █`,
  ]
}

test "the whole of the last floor fits an 80 by 24 terminal's map" {
  lines = picture(run_after("1 7"), (49, 16), true).lines().map(line => "{line}")
  expect lines[0].ends_with("V W") and lines[15].starts_with("15")
}
