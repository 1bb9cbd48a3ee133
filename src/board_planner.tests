import random
import ./barrier { Level }
import ./fixtures { Link, any_move, crowded, with_slips }
import ./floors
import ./heap { Heap, Kind, Room }

// Compares the two planners after every few moves, skipping those that are refused.
fn compare(take start: Game, moves: [Move], gap: Int) {
  var state = start
  for at, move in moves {
    if at % gap == 0 { expect plan(state) == planner.plan(state) }
    state.play(move) catch _ {}
  }
}

test "it plans as the plain planner does, along a solution with slips" (seed: u64, depth: Depth) {
  floor = floors.generate(seed, depth)
  var rng = random.new(seed)
  start = Game.new(floor.start.heap, floor.start.treasure, rng.between(1, depth), floor.start.pace)
  compare(start, with_slips(edit rng, floor.solution), depth)
}

test "it plans as the plain planner does, on a crowded floor" (
  links: List<Link>,
  kinds: [Kind; 9],
  level: Level,
  seed: u64,
) {
  var rng = random.new(seed)
  compare(
    Game.new(crowded(links, kinds), 8, level, 1),
    List.filled_by(30, _ => any_move(edit rng)),
    1,
  )
}

test "a floor that's too wide for a board still has a plan" {
  var rooms = List.filled(26, Room { kind: :hall })
  for room in 0..25 { rooms[room].doors[Int(Side.east)] = u16(room + 1) }
  expect plan(Game.new(Heap { width: 26, rooms, entrance: 0 }, 25, 1, 1)) is not none
}
