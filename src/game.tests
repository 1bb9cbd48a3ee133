import ./fixtures { Link, corridor, crowded, model_reaches }
import ./heap { Kind }

const approach: List<Move> = [:go(:east), :go(:east), :go(:east)]

fn after(moves: [Move], level: Level = 1, take floor: Heap = corridor()) -> Game {
  var state = Game.new(floor, 4, level, 2)
  state.play_out(approach + moves)
  state
}

// Returns the levels at which these moves win.
fn levels_beaten(moves: [Move]) -> List<Int> {
  var beaten = List<Int>()
  for level in 1..=8 {
    if after(moves, level).outcome() == :hidden { beaten.push(level) }
  }

  beaten
}

test "treasure that's left alone is spotted" {
  expect after([]).outcome() == :spotted and after([]).turn == 7
}

test "a key doesn't keep the treasure alive" {
  expect after([:cut_key(0, :east), :brick(:east)]).outcome() == :swept
}

test "a door in a black room that nothing leads to doesn't count" {
  var state = Game.new(corridor(), 4, 1, 1)
  state.play_out(
    approach
      + [:cut_key(0, :east), :brick(:east), :go(:west), :go(:west), :fit(0, :north), :home]
      + [:brick(:east)]
  )
  expect state.marker.colour(1) == :black and state.outcome() == :swept
}

test "fitting a key in an empty doorway only beats the first floor" {
  expect levels_beaten([:cut_key(0, :east), :brick(:east), :home, :fit(0, :north)]) == [1]
}

test "overwriting a door instead beats two floors" {
  expect levels_beaten([:cut_key(0, :east), :brick(:east), :home, :fit(0, :east)]) == [1, 2]
}

test "overwriting the old door too, with a decoy, beats three" {
  moves: List<Move> = [
    :cut_key(0, :east),
    :cut_key(1, :west),
    :fit(1, :east),
    :home,
    :fit(0, :east),
  ]
  expect levels_beaten(moves) == [1, 2, 3]
}

test "digging a room that's born black beats four" {
  moves: List<Move> = [:cut_key(0, :east), :cut_key(1, :west), :fit(1, :east), :dig(0, :south)]
  expect levels_beaten(moves) == [1, 2, 3, 4]
  expect after(moves).heap.rooms[8].doors == [none, none, 4, none]
}

test "stamping the door on a black room beats five" {
  expect levels_beaten([:trace, :cut_key(1, :west), :fit(1, :east), :home, :stamp])
    == [1, 2, 3, 4, 5]
}

test "stamping over the old door too beats six" {
  // The halls give the player time to walk back.
  var floor = corridor()
  for room in 1..=2 { floor.rooms[room].kind = :hall }
  moves: List<Move> = [:trace, :home, :stamp, :go(:west), :trace, :go(:east), :stamp]
  expect after(moves, 6, floor).outcome() == :hidden
  expect after(moves, 7, floor).outcome() == :spotted
}

test "a swap behind the marker's back beats every floor, but only at the right moment" {
  var floor = corridor()
  floor.rooms[3].kind = :hall
  for waits in 0..8 {
    moves = List.filled(waits, Move.wait) + [:swap(:east, :north)]
    expect after(moves, 7, floor).outcome() == if waits == 4 { Outcome.hidden } else { :spotted }
    expect after(moves, 8, floor).outcome() == :spotted
  }
}

test "a refused move says why, and changes nothing" {
  var floor = corridor()
  floor.rooms[0].kind = :sealed
  var state = Game.new(floor, 4, 1, 2)
  expect state.play(:go(:north)) fails :no_door
  expect state.play(:cut_key(0, :west)) fails :no_door
  expect state.play(:brick(:east)) fails :sealed
  expect state == Game.new(floor, 4, 1, 2)

  state.play(:go(:east))
  expect state.play(:fit(1, :north)) fails :blank_key
  expect state.play(:brick(:north)) fails :no_door
  expect state.play(:stamp) fails :blank_stencil
  expect state.play(:swap(:east, :east)) fails :same_side
  expect state.play(:dig(0, :south)) fails :blank_key

  state.play(:cut_key(0, :east))
  expect state.play(:dig(0, each(:north, :east))) fails :no_rock

  state.play_out([])
  expect state.play(:wait) fails :game_over
}

test "a safepoint shades what's on a key or the stencil, whatever the barrier" {
  var floor = corridor()
  floor.rooms[2].kind = :safepoint
  state = after([each(Move.cut_key(2, :east), Move.trace), :brick(:east), :go(:west)], 1, floor)
  expect state.outcome() == :spotted and state.turn == 6
  expect state.marker.queue.any(shading => shading.room == 4 and shading.cause == :safepoint(2))
}

test "an assist gives the marker three more turns" {
  var floor = corridor()
  floor.rooms[1].kind = :assist
  var state = Game.new(floor, 4, 1, 2)
  state.play(:go(:east))
  expect state.marker.doors_read == 8

  state.play(:wait)
  expect state.marker.doors_read == 10
}

// Plays the moves on a small, crowded floor, and skips those that are refused.
fn random_game(links: [Link], kinds: [Kind; 9], level: Level, moves: [Move]) -> Game {
  var state = Game.new(crowded(links, kinds), 8, level, 1)
  for move in moves {
    state.play(move) catch _ {}
  }

  state.play_out([])
  state
}

test "the verdict agrees with a slow model" (
  links: List<Link>,
  kinds: [Kind; 9],
  level: Level,
  moves: List<Move>,
) {
  state = random_game(links, kinds, level, moves)
  is_marked = state.marker.queue.any(shading => shading.room == 8)
  expect (state.outcome() == :spotted) == is_marked
  expect (state.outcome() == :hidden) == (not is_marked and model_reaches(state.heap, 8))
}

test "a complete barrier stops the trick that beats all the others" {
  var floor = corridor()
  floor.rooms[3].kind = :hall
  moves = List.filled(4, Move.wait) + [:swap(:east, :north)] + List.filled(9, Move.wait)
  expect after(moves, barrier.last_floor, floor).outcome() == :hidden
  expect after(moves, barrier.complete, floor).outcome() == :spotted
}
