// A floor as a heap: each room is an object with four fields, and each door is a reference.
//
// Rooms lie on a grid, and a room's id is its cell's number. A door is on one side of its room,
// but may lead anywhere.

pub type RoomId = u16
pub type Door = RoomId?
pub type Doors = [Door; 4]

// Columns are named by letters.
pub type Width = Int where 1 <= it <= 26

// The marker reads a room's doors in this order.
pub table Side | dx: Int | dy: Int | arrow: Str {
  north        | 0       | -1      | "↑"
  east         | 1       | 0       | "→"
  south        | 0       | 1       | "↓"
  west         | -1      | 0       | "←"
}

pub table Side.opposite(self) -> Side {
  :north => :south
  :east  => :west
  :south => :north
  :west  => :east
}

pub type Kind =
  | rock  // free memory, where a room can be dug
  | plain
  | hall       // a large array, of which the marker reads one door a turn
  | sealed     // an immutable object, whose doors can't be changed
  | safepoint  // entering it shows the collector all that the player carries
  | assist     // entering it gives the marker extra turns

pub data Room {
  kind: Kind,
  doors: Doors = [none; 4],
  is_rewired: [Bool; 4] = [false; 4],  // which doors the player has changed
}

pub data Heap { width: Width, rooms: List<Room>, entrance: RoomId }

// Whether the door, if there is one, leads to a cell of this floor.
pub fn Heap.has(self, door: Door) -> Bool {
  if door is some(room) { room < @rooms.size } else { true }
}

pub fn Heap.has_all(self, doors: [Door]) -> Bool {
  every at in 0..doors.size { @has(doors[at]) }
}

pub fn Heap.is_intact(self) -> Bool {
  @rooms.size <= RoomId.max_value() and @has(@entrance) and every room in 0..@rooms.size {
    every side in 0..4 { @has(@rooms[room].doors[side]) }
  }
}

pub fn Heap.door(self, room: RoomId, side: Side) -> Door { @rooms[room].doors[Int(side)] }

pub fn Heap.rewire(edit self, room: RoomId, side: Side, door: Door) {
  if @door(room, side) != door { @rooms[room].is_rewired[Int(side)] = true }
  @rooms[room].doors[Int(side)] = door
}

// Makes the cell a plain room with just this door.
pub fn Heap.allocate(edit self, cell: RoomId, side: Side, door: Door) {
  @rooms[cell] = Room { kind: :plain }
  @rewire(cell, side, door)
}

pub fn Heap.height(self) -> Int { @rooms.size.ceil_div(@width) }

// Returns the room's column and row.
pub fn Heap.position(self, room: RoomId) -> (Int, Int) { (Int(room) % @width, Int(room) / @width) }

// Returns none for a position that's off the grid.
pub fn Heap.cell_at(self, x: Int, y: Int) -> RoomId? {
  if not (0 <= x < @width and y >= 0) { return none }
  cell = y * @width + x
  if cell < @rooms.size { RoomId(cell) } else { none }
}

// Returns the next cell on the grid, whether or not a door leads there.
pub fn Heap.beside(self, room: RoomId, side: Side) -> RoomId? {
  (x, y) = @position(room)
  @cell_at(x + side.dx, y + side.dy)
}

pub fn column_name(x: Int) -> Char { Char(u8(Int('A') + x)) }

// Returns a name such as C7.
pub fn Heap.name(self, room: RoomId) -> Text {
  var name = ""
  add_name(edit name, @width, room)
  name
}

pub fn add_name(edit text: Text, width: Width, room: RoomId) {
  text.push_char(column_name(Int(room) % width))
  text.add_int(Int(room) / width + 1)
}

pub spec fn Heap.has_door(self, from: Int, to: Int) -> Bool {
  0 <= from < @rooms.size
    and any side in 0..4 { @rooms[from].doors[side] is some(room) and room == to }
}

// Whether a walk from the entrance gets to the room through at most `steps` doors.
pub spec fn Heap.is_within(self, room: Int, steps: Int) -> Bool {
  if room == @entrance { return true }
  if steps <= 0 { return false }
  any from in 0..@rooms.size { @has_door(from, room) and @is_within(from, steps - 1) }
}

pub spec data Steps { count: Int }

pub spec fn Heap.is_reachable(self, room: Int) -> Bool {
  any steps: Steps { @is_within(room, steps.count) }
}

// Whether these rooms include the entrance, and no door leads out of them.
pub spec fn Heap.is_closed(self, is_inside: [Bool]) -> Bool {
  @entrance < is_inside.size
    and is_inside[@entrance]
    and every from in 0..min(is_inside.size, @rooms.size) {
      every side in 0..4 {
        if is_inside[from] and @rooms[from].doors[side] is some(to) {
          to < is_inside.size and is_inside[to]
        }
      }
    }
}

// No walk leaves a closed set of rooms.
pub proof fn stays_inside(floor: Heap, is_inside: [Bool], room: Int, steps: Int) {
  require floor.is_closed(is_inside)
  claim if floor.is_within(room, steps) { 0 <= room < is_inside.size and is_inside[room] }

  if steps > 0 {
    prove every from in 0..floor.rooms.size {
      if floor.is_within(from, steps - 1) { from < is_inside.size and is_inside[from] }
    } by {
      stays_inside(floor, is_inside, from, steps - 1)
    }
  }
}

pub proof fn holds_all_reachable(floor: Heap, is_inside: [Bool], room: Int) {
  require floor.is_closed(is_inside)
  claim if floor.is_reachable(room) { 0 <= room < is_inside.size and is_inside[room] }

  prove every steps: Steps {
    if floor.is_within(room, steps.count) { 0 <= room < is_inside.size and is_inside[room] }
  } by {
    stays_inside(floor, is_inside, room, steps.count)
  }
}

pub proof fn one_door_further(floor: Heap, from: Int, to: Int) {
  require floor.is_reachable(from), floor.has_door(from, to)
  claim floor.is_reachable(to)

  prove every steps: Steps {
    if floor.is_within(from, steps.count) { floor.is_reachable(to) }
  } by {
    reached_in(floor, to, Steps { count: max(steps.count, 0) + 1 })
  }
}

proof fn reached_in(floor: Heap, room: Int, steps: Steps) {
  require floor.is_within(room, steps.count)
  claim floor.is_reachable(room)
}

// A plain, fresh traversal from the entrance, which knows nothing of the marker. Returns whether
// each room was reached.
pub fn Heap.reachable(self) -> List<Bool> {
  claim result.size == @rooms.size
  claim every room in 0..result.size { result[room] == @is_reachable(room) }

  var is_reached = List.filled(@rooms.size, false), found: List<RoomId> = [@entrance], next = 0
  is_reached[@entrance] = true
  while next < found.size {
    invariant every room in found { room < is_reached.size and is_reached[room] }

    from = found[next]
    for door in @rooms[from].doors {
      invariant every room in 0..is_reached.size {
        if is_reached[room] {
          @is_reachable(room) and any at in 0..found.size { found[at] == room }
        }
      }

      invariant every at in 0..next { @leads_inside(found[at], 4, is_reached) }

      if door is some(target) and not is_reached[target] {
        proof one_door_further(self, from, target)
        is_reached[target] = true
        found.push(target)
      }
    }

    next += 1
  }

  prove every room in 0..is_reached.size {
    if @is_reachable(room) { is_reached[room] }
  } by {
    holds_all_reachable(self, is_reached, room)
  }

  is_reached
}

// Whether the room's first few doors all lead to rooms in the set.
spec fn Heap.leads_inside(self, room: Int, sides: Int, is_inside: [Bool]) -> Bool {
  0 <= room < @rooms.size and every side in 0..4 {
    if side < sides and @rooms[room].doors[side] is some(to) {
      to < is_inside.size and is_inside[to]
    }
  }
}
