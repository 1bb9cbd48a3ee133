// How a Board's cells and doors stand for a heap's rooms.
import ../grid { Cell, cell_count, nowhere, stride }
import ../heap { Door, Heap, Kind, Room, RoomId, Side }
import ../rules
import ../search { Doors }

pub spec data Shape { width: Int, room_count: Int }

pub spec fn Shape.fits(self) -> Bool {
  1 <= @width <= grid.max_width and 0 <= @room_count <= grid.max_height * @width
}

// Whether the cell is on the floor, as a room or as rock.
pub spec fn Shape.has(self, cell: Int) -> Bool {
  opaque

  claim if result { @fits() and stride <= cell < (@width + 1) * stride }

  x = cell / stride - 1
  @fits() and 0 <= x < @width and cell % stride * @width + x < @room_count
}

pub spec fn Shape.cell(self, room: Int) -> Int {
  opaque

  if @width < 1 { nowhere } else { (room % @width + 1) * stride + room / @width }
}

pub spec fn Shape.room(self, cell: Int) -> RoomId {
  opaque

  claim if @has(cell) { result < @room_count and @cell(result) == cell }

  if @has(cell) { RoomId(cell % stride * @width + cell / stride - 1) } else { 0 }
}

pub spec fn Shape.door(self, cell: Int) -> Door {
  if cell == nowhere { none } else { @room(cell) }
}

pub spec fn Shape.doors(self, cells: [Cell; 4]) -> heap.Doors {
  [@door(cells[0]), @door(cells[1]), @door(cells[2]), @door(cells[3])]
}

pub proof fn has_every_room(shape: Shape, room: Int) {
  require shape.fits(), 0 <= room < shape.room_count
  claim shape.has(shape.cell(room)) and shape.room(shape.cell(room)) == room
}

// A step on the grid is a step among the rooms.
pub proof fn neighbours_agree(shape: Shape, cell: Int, side: Side) {
  require shape.has(cell)

  spec (room, next) = (Int(shape.room(cell)), cell + side.dx * stride + side.dy)
  spec beside = room + side.dx + side.dy * shape.width
  claim shape.has(next)
    == (0 <= room % shape.width + side.dx < shape.width and 0 <= beside < shape.room_count)
  claim if shape.has(next) { shape.room(next) == beside }
}

pub spec data Terrain { shape: Shape, kinds: [Kind; cell_count], doors: Doors }

pub spec fn Terrain.is_room(self, cell: Int) -> Bool {
  @shape.has(cell) and @kinds[cell] is not :rock
}

pub spec fn Terrain.is_target(self, cell: Int) -> Bool { cell == nowhere or @is_room(cell) }

// Rock has no doors, and no door leads into rock or off the floor.
pub spec fn Terrain.is_closed(self) -> Bool {
  @shape.fits() and every cell in 0..cell_count {
    every side in 0..4 {
      if @shape.has(cell) {
        @doors[side][cell] == nowhere or (@is_room(cell) and @is_room(@doors[side][cell]))
      }
    }
  }
}

pub spec fn Terrain.shows(self, floor: Heap) -> Bool {
  @is_closed()
    and floor.width == @shape.width
    and floor.rooms.size == @shape.room_count
    and (every cell in 0..cell_count {
      if @shape.has(cell) { floor.rooms[@shape.room(cell)].kind == @kinds[cell] }
    })
    and every cell in 0..cell_count {
      every side in 0..4 {
        if @is_room(cell) {
          floor.rooms[@shape.room(cell)].doors[side] == @shape.door(@doors[side][cell])
        }
      }
    }
}

// The two differ at most in cells that are off the floor.
pub spec fn Terrain.is_like(self, other: Terrain) -> Bool {
  @shape == other.shape and every cell in 0..cell_count {
    if @shape.has(cell) {
      @kinds[cell] == other.kinds[cell]
        and every side in 0..4 { @doors[side][cell] == other.doors[side][cell] }
    }
  }
}

pub spec fn Terrain.rewired(self, room: Cell, side: Side, target: Cell) -> Terrain {
  var doors = @doors
  doors[Int(side)][room] = target
  Terrain { ..self, doors }
}

pub proof fn shows_rewired(ground: Terrain, floor: Heap, room: Cell, side: Side, target: Cell) {
  require ground.shows(floor), ground.is_room(room), ground.is_target(target)
  claim ground.rewired(room, side, target)
    .shows(rules.rewired(floor, ground.shape.room(room), side, ground.shape.door(target)))
}

pub spec fn Terrain.allocated(self, cell: Cell) -> Terrain {
  var kinds = @kinds
  kinds[cell] = :plain
  Terrain { ..self, kinds }
}

pub proof fn shows_allocated(ground: Terrain, floor: Heap, cell: Cell) {
  require ground.shows(floor), ground.shape.has(cell), not ground.is_room(cell)
  claim ground.allocated(cell).shows(rules.allocated(floor, ground.shape.room(cell)))
}

// If no door leads out of a set of cells that has the entrance, then it has every reachable room.
pub proof fn holds_all_reachable(ground: Terrain, floor: Heap, is_outside: [Bool], goal: Cell) {
  require ground.shows(floor), is_outside.size == cell_count, ground.is_room(goal)
  require floor.entrance < floor.rooms.size
  require ground.is_room(ground.shape.cell(floor.entrance))
  require not is_outside[ground.shape.cell(floor.entrance)]
  require every cell in 0..cell_count {
    every side in 0..4 {
      if ground.is_room(cell) and not is_outside[cell] { not is_outside[ground.doors[side][cell]] }
    }
  }

  claim if floor.is_reachable(ground.shape.room(goal)) { not is_outside[goal] }

  shape = ground.shape
  is_inside = range_list(0, floor.rooms.size)
    .map(room => ground.is_room(shape.cell(room)) and not is_outside[shape.cell(room)])
  prove every room in 0..floor.rooms.size { shape.room(shape.cell(room)) == room } by {
    has_every_room(shape, room)
  }

  heap.holds_all_reachable(floor, is_inside, shape.room(goal))
}

// A heap that a closed terrain stands for.
pub spec fn Terrain.heap(self, entrance: Cell) -> Heap {
  opaque

  claim if @is_closed() { @shows(result) and result.entrance == @shape.room(entrance) }

  if not @shape.fits() { return Heap { width: 1, rooms: [], entrance: 0 } }
  rooms = range_list(0, @shape.room_count).map(room => @room_in(@shape.cell(room)))
  Heap { width: @shape.width, rooms, entrance: @shape.room(entrance) }
}

spec fn Terrain.room_in(self, cell: Int) -> Room {
  if not (0 <= cell < cell_count) { return Room { kind: :rock } }
  targets = [@doors[0][cell], @doors[1][cell], @doors[2][cell], @doors[3][cell]]
  Room { kind: @kinds[cell], doors: @shape.doors(targets) }
}
