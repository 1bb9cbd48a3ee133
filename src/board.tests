// These tests compare a Board with the plain Game.
import random
import ./barrier { Depth }
import ./fixtures { Link, any_move, board_of, corridor, crowded, with_slips }
import ./floors
import ./heap { Heap, Room }

fn Board.plain_door(self, cell: Cell) -> Door {
  if cell == nowhere { none } else { @room(cell) }
}

fn Board.refusal_of(edit self, move: Move) -> Refusal? {
  @play(move) catch reason { return reason }
  none
}

fn expect_same(fast: Board, plain: Game) {
  expect fast.is_over() == plain.is_over() and fast.turn == plain.turn
  expect fast.room(fast.player) == plain.player
  expect fast.keys.map(cell => fast.plain_door(cell)) == plain.keys[..]
  expect Side.all.all(side => fast.plain_door(fast.door(fast.player, side)) == plain.door(side))
  if not plain.is_over() { expect fast.marker.doors_read == plain.marker.doors_read }
}

// Plays the moves on both, and skips those that are refused. A board that's made partway has to
// end the same way too.
fn compare(start: Game, moves: [Move], looks_ahead: Bool) {
  var plain = copy start, fast = board_of(start), resumed = board_of(start)
  for at, move in moves {
    if looks_ahead { _ = fast.turns_left() }
    if at == moves.size / 2 {
      resumed = board_of(plain)
      expect forecast(plain) == plain_forecast(plain)
    }

    refusal = plain.refusal(move)
    expect fast.refusal_of(move) == refusal and resumed.refusal_of(move) == refusal
    if refusal is none { plain.play(move) }
    expect_same(fast, plain)
    expect_same(resumed, plain)
  }

  plain.play_out([])
  fast.play_out([])
  resumed.play_out([])
  expect fast.ending() == story.facts(plain)
  expect (resumed.outcome(), resumed.turn) == (fast.outcome(), fast.turn)
}

test "it follows a solution with slips in it, under any barrier" (seed: u64, depth: Depth) {
  floor = floors.generate(seed, depth)
  var rng = random.new(seed)
  for round in 0..10 {
    level = if round < 5 { depth } else { rng.between(1, barrier.complete) }
    start = Game.new(floor.start.heap, floor.start.treasure, level, floor.start.pace)
    compare(start, with_slips(edit rng, floor.solution), round % 2 == 0)
  }
}

test "it follows random moves on a crowded floor" (
  links: List<Link>,
  kinds: [Kind; 9],
  level: Level,
  seed: u64,
) {
  var rng = random.new(seed)
  for pace in [u16(1), 1, 1, 2, 3, 5, u16.max_value()] {
    moves = List.filled_by(40, _ => any_move(edit rng))
    compare(Game.new(crowded(links, kinds), 8, level, pace), moves, rng.below(2) == 0)
  }
}

test "only the floor's own rock can be dug" {
  var floor = corridor()
  _ = floor.rooms.pop()
  start = Game.new(floor, 4, 1, 1)
  fast = board_of(start)
  for room in 0..5 {
    for side in Side.all {
      expect fast.can_dig(grid.cell_at(room, 0), side)
        == (start.digging_site(u16(room), side) is not none)
    }
  }
}

test "a game that's too large, or has a door into rock, has no board" {
  rooms = List.filled(48, Room { kind: :plain })
  expect Board.of(Game.new(Heap { width: each(3, 24), rooms, entrance: 0 }, 1, 1, 1)) is none

  var floor = corridor()
  floor.rooms[0].doors[Int(Side.south)] = 5
  expect Board.of(Game.new(floor, 4, 1, 1)) is none
  expect forecast(Game.new(floor, 4, 1, 1)).0 is :spotted
}

// Two rooms side by side, on a floor of 3 by 2, with a door each way.
fn two_rooms() -> Layout {
  (west, east) = (grid.cell_at(1, 1), grid.cell_at(2, 1))
  var layout = Layout { width: 3, height: 2, entrance: west, treasure: east }
  (layout.kinds[west], layout.kinds[east]) = (:plain, :hall)
  (layout.exits[west], layout.exits[east]) = (0b0010, 0b1000)
  layout
}

test "a layout is only accepted if its doors all join rooms of the floor" {
  var layout = two_rooms()
  expect layout.is_closed()

  match each("into rock", "out of rock", "too narrow", "too short", "buried treasure") {
    "into rock" => layout.exits[layout.entrance] |= each(u8(0b0001), 0b0100, 0b1000)
    "out of rock" => layout.exits[grid.cell_at(0, 1)] = 0b0010
    "too narrow" => layout.width = 2
    "too short" => layout.height = 1
    else => layout.treasure = grid.cell_at(0, 0)
  }

  expect not layout.is_closed()
}
