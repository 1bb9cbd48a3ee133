// A floor as a heap: each room is an object with four fields, and each door is a reference.
//
// Rooms lie on a grid, and a room's id is its cell's number. A door is on one side of its room,
// but may lead anywhere.

pub type RoomId = u16
pub type Door = RoomId?
pub type Doors = [Door; 4]

// Columns are named by letters.
pub type Width = Int where 1 <= it <= 26

// The marker reads a room's doors in this order.
pub table Side | dx: Int | dy: Int | arrow: Str {
  north        | 0       | -1      | "↑"
  east         | 1       | 0       | "→"
  south        | 0       | 1       | "↓"
  west         | -1      | 0       | "←"
}

pub table Side.opposite(self) -> Side {
  :north => :south
  :east  => :west
  :south => :north
  :west  => :east
}

pub type Kind =
  | rock  // free memory, where a room can be dug
  | plain
  | hall       // a large array, of which the marker reads one door a turn
  | sealed     // an immutable object, whose doors can't be changed
  | safepoint  // entering it shows the collector all that the player carries
  | assist     // entering it gives the marker extra turns

pub data Room {
  kind: Kind,
  doors: Doors = [none; 4],
  is_rewired: [Bool; 4] = [false; 4],  // which doors the player has changed
}

pub data Heap { width: Width, rooms: List<Room>, entrance: RoomId }

pub fn Heap.door(self, room: RoomId, side: Side) -> Door { @rooms[room].doors[Int(side)] }

pub fn Heap.rewire(edit self, room: RoomId, side: Side, door: Door) {
  @rooms[room].doors[Int(side)] = door
  @rooms[room].is_rewired[Int(side)] = true
}

// Makes the cell a plain room with just this door.
pub fn Heap.allocate(edit self, cell: RoomId, side: Side, door: Door) {
  @rooms[cell] = Room { kind: :plain }
  @rewire(cell, side, door)
}

pub fn Heap.height(self) -> Int { @rooms.size.ceil_div(@width) }

// Returns the room's column and row.
pub fn Heap.position(self, room: RoomId) -> (Int, Int) { (Int(room) % @width, Int(room) / @width) }

// Returns none for a position that's off the grid.
pub fn Heap.cell_at(self, x: Int, y: Int) -> RoomId? {
  if not (0 <= x < @width and y >= 0) { return none }
  cell = y * @width + x
  if cell < @rooms.size { RoomId(cell) } else { none }
}

// Returns the next cell on the grid, whether or not a door leads there.
pub fn Heap.beside(self, room: RoomId, side: Side) -> RoomId? {
  (x, y) = @position(room)
  @cell_at(x + side.dx, y + side.dy)
}

pub fn column_name(x: Int) -> Char { Char(u8(Int('A') + x)) }

// Returns a name such as C7.
pub fn Heap.name(self, room: RoomId) -> Text {
  (x, y) = @position(room)
  "{column_name(x)}{y + 1}"
}

// A plain, fresh traversal from the entrance, which knows nothing of the marker. Returns whether
// each room was reached.
pub fn Heap.reachable(self) -> List<Bool> {
  var is_reached = List.filled(@rooms.size, false), found: List<RoomId> = [@entrance], next = 0
  is_reached[@entrance] = true
  while next < found.size {
    for door in @rooms[found[next]].doors {
      if door is some(target) and not is_reached[target] {
        is_reached[target] = true
        found.push(target)
      }
    }

    next += 1
  }

  is_reached
}
