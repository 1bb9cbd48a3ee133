import ./barrier { Level }
import ./fixtures { corridor }

// The halls slow the marker enough for every trick.
fn slow_corridor(level: Level) -> Game {
  var floor = corridor()
  for room in 1..=3 { floor.rooms[room].kind = :hall }
  Game.new(floor, 4, level, 2)
}

test "each floor's trick beats that floor and the earlier ones, and no later one" {
  (depth, level) = (each(1..8), each(1..9))
  expect (plan_trick(slow_corridor(level), depth) is not none) == (level <= depth)
}

test "the first floor's plan is the classic lost object" {
  expect plan(slow_corridor(1)) == [
    :go(:east),
    :go(:east),
    :go(:east),
    :cut_key(0, :east),
    :brick(:east),
    :home,
    :fit(0, :north),
  ]
}

test "a plan can be found again partway through one" {
  var state = slow_corridor(each(1..8))
  for move in plan(state) else panic("there's no plan") {
    state.play(move)
    expect plan(state) is not none
  }

  expect plan(state) == []
}

test "there's no plan once the last reference to the treasure is gone" {
  var state = slow_corridor(1)
  for _ in 0..3 { state.play(:go(:east)) }
  state.play(:brick(:east))
  expect plan(state) is none
}

test "the check rejects moves that lose, and moves that are refused" {
  start = slow_corridor(1)
  moves = plan(start) else panic("there's no plan")
  expect wins(start, moves)
  expect not wins(start, []) and not wins(start, moves[..moves.size - 1])
  expect not wins(start, [Move.go(:north)] + moves)
}
