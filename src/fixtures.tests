// Small heaps that the tests share.
import ./heap { Heap, Room, RoomId, Side }

// A cell of a 3 by 3 grid. With so few, generated doors often meet.
pub type Cell = u16 where it < 9
pub type Link = (Cell, Side, Cell)

// Returns a 3 by 3 grid of plain rooms with these doors, whose entrance is room 0.
pub fn heap_of(links: [Link]) -> Heap {
  var rooms = List.filled(9, Room { kind: :plain })
  for (from, side, to) in links { rooms[from].doors[Int(side)] = to }
  Heap { width: 3, rooms, entrance: 0 }
}

// A slow model of reachability, which follows every door again and again.
pub fn model_reaches(floor: Heap, target: RoomId) -> Bool {
  var reached = Set.of([floor.entrance])
  for _ in floor.rooms {
    for from in reached.keys() {
      for door in floor.rooms[from].doors {
        if door is some(to) { reached.add(to) }
      }
    }
  }

  reached.has(target)
}

// A corridor of rooms 0 to 4, above a row of rock. The treasure is in room 4, so room 3 has the
// only door to it. The marker reads two doorways a turn, and finds the treasure on turn 7.
pub fn corridor() -> Heap {
  var rooms = List.filled(10, Room { kind: :rock })
  for room in 0..5 {
    rooms[room].kind = :plain
    if room < 4 { rooms[room].doors[Int(Side.east)] = u16(room + 1) }
    if room > 0 { rooms[room].doors[Int(Side.west)] = u16(room - 1) }
  }

  Heap { width: 5, rooms, entrance: 0 }
}
