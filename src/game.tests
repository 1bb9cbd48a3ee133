import ./heap { Room }

// A corridor of rooms 0 to 4, above a row of rock. The treasure is in room 4, so room 3 has the
// only door to it. The marker reads two doorways a turn, and finds the treasure on turn 7.
fn corridor() -> Heap {
  var rooms = List.filled(10, Room { kind: :rock })
  for room in 0..5 {
    rooms[room].kind = :plain
    if room < 4 { rooms[room].doors[Int(Side.east)] = u16(room + 1) }
    if room > 0 { rooms[room].doors[Int(Side.west)] = u16(room - 1) }
  }

  Heap { width: 5, rooms, entrance: 0 }
}

const approach: List<Move> = [:go(:east), :go(:east), :go(:east)]

fn after(moves: [Move], level: Level = 1, take floor: Heap = corridor()) -> Game {
  var state = Game.new(floor, 4, level, 2)
  state.play_out(approach + moves)
  state
}

// Returns the levels at which these moves win.
fn levels_beaten(moves: [Move]) -> List<Int> {
  var beaten = List<Int>()
  for level in 1..=8 {
    if after(moves, level).outcome() == :hidden { beaten.push(level) }
  }

  beaten
}

test "treasure that's left alone is spotted" {
  expect after([]).outcome() == :spotted and after([]).turn == 7
}

test "a key doesn't keep the treasure alive" {
  expect after([:cut_key(0, :east), :brick(:east)]).outcome() == :swept
}

test "a door in a black room that nothing leads to doesn't count" {
  var state = Game.new(corridor(), 4, 1, 1)
  state.play_out(
    approach
      + [:cut_key(0, :east), :brick(:east), :go(:west), :go(:west), :fit(0, :north), :home]
      + [:brick(:east)]
  )
  expect state.marker.colour(1) == :black and state.outcome() == :swept
}

test "fitting a key in an empty doorway only beats the first floor" {
  expect levels_beaten([:cut_key(0, :east), :brick(:east), :home, :fit(0, :north)]) == [1]
}

test "overwriting a door instead beats two floors" {
  expect levels_beaten([:cut_key(0, :east), :brick(:east), :home, :fit(0, :east)]) == [1, 2]
}

test "a refused move says why, and changes nothing" {
  var floor = corridor()
  floor.rooms[0].kind = :sealed
  var state = Game.new(floor, 4, 1, 2)
  expect state.play(:go(:north)) fails :no_door
  expect state.play(:cut_key(0, :west)) fails :no_door
  expect state.play(:brick(:east)) fails :sealed
  expect state == Game.new(floor, 4, 1, 2)

  state.play(:go(:east))
  expect state.play(:fit(1, :north)) fails :blank_key
  expect state.play(:brick(:north)) fails :no_door

  state.play_out([])
  expect state.play(:wait) fails :game_over
}
