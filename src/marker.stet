// An incremental tri-colour marker, which works breadth first.
//
// Every room that it shades joins a queue and stays there, and one counter says how many of the
// queue's doors it has read. So a room is grey until the counter has passed it, and then black,
// and the marker can stop between any two doors.
import bytes { Bytes }
import ./barrier { Change }
import ./heap { Heap, RoomId, Side }
import ./rules { Marking }

pub type Colour = white | grey | black

// Why a room was shaded.
pub type Cause =
  | root
  | door(from: RoomId, side: Side, is_rewired: Bool)
  | barrier(change: Change, at: RoomId)
  | safepoint(at: RoomId)

pub data Shading { room: RoomId, turn: Size, cause: Cause }

pub type Mark = unmarked | queued(place: u16) | born_black

pub type Marker {
  pub readonly marks: List<Mark>,
  pub readonly queue: List<Shading>,
  pub readonly doors_read: Size,
}
  claim @doors_read <= 4 * @queue.size
  claim every room, mark in @marks {
    if mark is :queued(place) { place < @queue.size and @queue[place].room == room }
  }

pub Marker is Bytes

pub spec fn Marker.marking(self) -> Marking {
  Marking {
    is_marked: @marks.map(mark => mark is not :unmarked),
    queue: @queue.map(shading => shading.room),
    doors_read: @doors_read,
  }
}

pub fn Marker.new(floor: Heap) -> Marker {
  var marks = List.filled(floor.rooms.size, Mark.unmarked)
  marks[floor.entrance] = :queued(0)
  Marker { marks, queue: [Shading { room: floor.entrance, turn: 0, cause: :root }], doors_read: 0 }
}

pub fn Marker.is_intact(self, room_count: Size) -> Bool {
  @marks.size == room_count and every place in 0..@queue.size { @queue[place].room < room_count }
}

pub fn Marker.is_done(self) -> Bool { @doors_read == 4 * @queue.size }

pub fn Marker.is_marked(self, room: RoomId) -> Bool { @marks[room] is not :unmarked }

// Whether the marker is finished with this doorway, and won't look at it again.
pub fn Marker.has_passed(self, room: RoomId, side: Side) -> Bool {
  match @marks[room] {
    :unmarked => false
    :queued(place) => 4 * Int(place) + Int(side) < @doors_read
    :born_black => true
  }
}

pub fn Marker.colour(self, room: RoomId) -> Colour {
  if not @is_marked(room) { :white } else if @has_passed(room, :west) { :black } else { :grey }
}

pub fn Marker.grey_count(self) -> Int { @queue.size - @doors_read / 4 }

// Returns the doorway that the marker reads next.
pub fn Marker.next_door(self) -> (RoomId, Side)? {
  if @is_done() { return none }
  (@queue[@doors_read / 4].room, Side.all[@doors_read % 4])
}

// Turns a white room grey.
pub fn Marker.shade(edit self, room: RoomId, turn: Size, cause: Cause) {
  claim @marking() == (old self).marking().shaded(room)

  if @is_marked(room) { return }
  @marks[room] = :queued(u16(@queue.size))
  @queue.push(Shading { room, turn, cause })
}

// A room that's made during marking is born black, so its doors are never read.
pub fn Marker.allocate(edit self, room: RoomId) {
  claim @marking() == (old self).marking().blackened(room)

  @marks[room] = :born_black
}

// Does one turn's work: reads `pace` doorways, or stops early after one in a hall.
pub fn Marker.advance(edit self, floor: Heap, pace: Size, turn: Size) {
  claim if (old self).is_intact(floor.rooms.size) { @is_intact(floor.rooms.size) }
  claim @marking() == (old self).marking().after_turn(floor, pace)

  for read in 0..pace {
    invariant @marking().after_turn(floor, pace - read)
      == (old self).marking().after_turn(floor, pace)

    (room, side) = @next_door() else return
    if floor.door(room, side) is some(target) {
      @shade(target, turn, :door(room, side, floor.rooms[room].is_rewired[Int(side)]))
    }

    @doors_read += 1
    if floor.rooms[room].kind is :hall { return }
  }
}
