// What makes a Board faithful to a position of the rules. Every move has to keep this true.
part of board

spec fn Board.terrain(self) -> Terrain { Terrain { shape: @shape(), kinds: @kinds, doors: @doors } }

spec fn Board.route(self) -> Route { Route.of(@marker.found.scan(), @terrain()) }

spec fn Board.shows_heap(self) -> Bool {
  @terrain().shows(@heap)
    and @terrain().is_room(@entrance)
    and @terrain().is_room(@treasure)
    and @heap.entrance == @shape().room(@entrance)
}

spec fn Board.has_player(self) -> Bool {
  @terrain().is_room(@player)
    and (every key in @keys { @terrain().is_target(key) })
    and if @stencil is some(traced) {
      every target in traced { @terrain().is_target(target) }
    } else {
      true
    }
}

spec fn Board.shows_marking(self) -> Bool {
  @marker.is_true(@terrain(), @treasure, @marking) and @marker.knows_end(@treasure)
}

spec fn BoardMarker.is_true(self, ground: Terrain, treasure: Cell, marking: Marking) -> Bool {
  seen = @found.scan()
  lookahead.is_lookahead(seen, ground, @doors_read, @scanned)
    and lookahead.agrees(seen, ground.shape, treasure, @doors_read, marking)
    and @rooms.has_doorways(seen, ground.shape, @scanned.ceil_div(4))
    and @rooms.has_halls(Route.of(seen, ground), @scanned.ceil_div(4))
    and (seen.is_marked(treasure, @doors_read) or @rooms.has_next_hall(@next_hall, @doors_read))
}

spec fn BoardMarker.knows_end(self, treasure: Cell) -> Bool {
  if @ends_at == not_yet {
    not @found.scan().is_found(treasure) and @scanned < 4 * @found.size
  } else {
    turns.ends_at(@found.scan(), treasure, @ends_at) and @ends_at <= @scanned
  }
}

// A room's first doorway is known just if it's among those that the scan has begun on.
spec fn Progress.has_doorways(self, seen: Scan, shape: Shape, begun: Int) -> Bool {
  (every place, find in seen.queue {
    0 <= find.cell < cell_count
      and @first_doorway[find.cell] == if place < begun { 4 * place } else { not_yet }
  })
    and every cell in 0..cell_count {
      if shape.has(cell) { seen.is_found(cell) or @first_doorway[cell] == not_yet }
    }
}

spec fn Progress.has_halls(self, route: Route, begun: Int) -> Bool {
  @hall_count < cell_count
    and @halls[@hall_count] == not_yet
    and (every at in 0..@hall_count {
      @halls[at] % 4 == 0 and @halls[at] < 4 * begun and route.is_slow(@halls[at])
    })
    and (every later in 0..@hall_count {
      every at in 0..later { @halls[at] < @halls[later] }
    })
    and every place in 0..begun {
      if route.is_slow(4 * place) {
        any at in 0..@hall_count { @halls[at] == 4 * place }
      }
    }
}

// The list has every hall that's before this doorway.
spec fn Progress.lists_halls(self, route: Route, end: Int) -> Bool {
  any begun in 0..=cell_count { @has_halls(route, begun) and end <= 4 * begun }
}

spec fn Progress.has_next_hall(self, next: Int, now: Int) -> Bool {
  0 <= next <= @hall_count < cell_count
    and every at in 0..@hall_count { (at < next) == (@halls[at] + 4 <= now) }
}

// The scan has read one more doorway of a room that it had begun.
proof fn reads_on(
  rooms: Progress,
  seen: Scan,
  ground: Terrain,
  treasure: Cell,
  marking: Marking,
  now: Int,
  ahead: Int,
) {
  spec begun = ahead / 4 + 1

  require ground.is_closed(), ahead < 4 * seen.queue.size
  require lookahead.is_lookahead(seen, ground, now, ahead)
  require lookahead.agrees(seen, ground.shape, treasure, now, marking)
  require rooms.has_doorways(seen, ground.shape, begun),
    rooms.has_halls(Route.of(seen, ground), begun)

  spec next = seen.after_doorway(ground.doors, ahead)
  claim lookahead.is_lookahead(next, ground, now, ahead + 1)
  claim lookahead.agrees(next, ground.shape, treasure, now, marking)
  claim rooms.has_doorways(next, ground.shape, begun)
    and rooms.has_halls(Route.of(next, ground), begun)
  claim next.is_marked(treasure, now) == seen.is_marked(treasure, now)
    and next.queue.size >= seen.queue.size

  lookahead.reads_on(seen, ground, now, ahead)
}

proof fn reads_room(
  rooms: Progress,
  seen: Scan,
  ground: Terrain,
  treasure: Cell,
  marking: Marking,
  now: Int,
  place: Int,
) {
  require ground.is_closed(), 0 <= place < seen.queue.size
  require lookahead.is_lookahead(seen, ground, now, 4 * place)
  require lookahead.agrees(seen, ground.shape, treasure, now, marking)
  require rooms.has_doorways(seen, ground.shape, place + 1),
    rooms.has_halls(Route.of(seen, ground), place + 1)

  spec next = seen.after_room(ground.doors, place)
  claim lookahead.is_lookahead(next, ground, now, 4 * place + 4)
  claim lookahead.agrees(next, ground.shape, treasure, now, marking)
  claim rooms.has_doorways(next, ground.shape, place + 1)
    and rooms.has_halls(Route.of(next, ground), place + 1)

  north = seen.after_doorway(ground.doors, 4 * place)
  east = north.after_doorway(ground.doors, 4 * place + 1)
  south = east.after_doorway(ground.doors, 4 * place + 2)
  reads_on(rooms, seen, ground, treasure, marking, now, 4 * place)
  reads_on(rooms, north, ground, treasure, marking, now, 4 * place + 1)
  reads_on(rooms, east, ground, treasure, marking, now, 4 * place + 2)
  reads_on(rooms, south, ground, treasure, marking, now, 4 * place + 3)
}

// The counter that `run_marker` moves goes as far as the rules' marker does.
proof fn takes_turn(before: Board, after: BoardMarker) {
  spec was = before.marker
  spec hall = Int(was.rooms.halls.get(was.next_hall) else 0)
  spec goal = was.doors_read + before.pace

  require before.is_faithful(), goal <= was.scanned or was.ends_at != not_yet
  require after.doors_read == min(min(goal, was.scanned), max(hall, was.doors_read) + 1)
  require after.next_hall == was.next_hall + Int(after.doors_read == hall + 4)
  require after == BoardMarker { ..was, doors_read: after.doors_read, next_hall: after.next_hall }

  claim after.is_true(
    before.terrain(),
    before.treasure,
    before.marking.after_turn(before.heap, before.pace),
  )

  (seen, ground, now, end) = (was.found.scan(), before.terrain(), was.doors_read, was.scanned)
  route = Route.of(seen, ground)
  turns.ends_together(seen, ground, before.treasure, before.marking, now, end)
  if not seen.is_marked(before.treasure, now) {
    turns.stops_at_hall(route, now, before.pace, max(hall, now), end)
    turns.turn_agrees(
      seen, ground, before.heap, before.treasure, before.marking, now, before.pace, end, end,
    )
  }
}

// Waiting takes the rules' marker to the end of the scan.
proof fn waits(state: Board) {
  spec seen = state.marker.found.scan()
  spec now = state.marker.doors_read
  spec end = state.marker.ends_at
  spec last = state.position().after_waiting()

  require state.is_faithful(), end != not_yet

  claim last == Position {
    ..state.position(),
    marking: last.marking,
    turn: state.turn + state.route().turns(now, state.pace, end),
  }

  claim lookahead.agrees(seen, state.shape(), state.treasure, max(now, end), last.marking)
  claim state.marker.rooms.lists_halls(state.route(), end)

  turns.waiting_agrees(
    seen,
    state.terrain(),
    state.treasure,
    state.position(),
    now,
    end,
    state.marker.scanned,
  )
}

spec fn Progress.has_forgotten(
  self,
  before: Progress,
  found: Search,
  first: Int,
  end: Int,
) -> Bool {
  every cell in 0..cell_count {
    is_forgotten = any place in max(first, 0)..min(end, cell_count) {
      search.unpacked(found.queue[place]).cell == cell
    }

    @first_doorway[cell] == if is_forgotten { not_yet } else { before.first_doorway[cell] }
  }
}

spec fn Progress.has_dropped(self, before: Progress, doorway: Int) -> Bool {
  @hall_count <= before.hall_count < cell_count
    and @halls[@hall_count] == not_yet
    and every at in 0..before.hall_count {
      if at < @hall_count { @halls[at] == before.halls[at] } else { before.halls[at] >= doorway }
    }
}

proof fn rewinds(before: Board, after: BoardMarker, doorway: Int) {
  spec was = before.marker
  spec seen = after.found.scan()
  spec count = after.rooms.hall_count

  require before.is_faithful(), was.doors_read <= doorway < was.scanned
  require after.doors_read == was.doors_read,
    after.next_hall == was.next_hall,
    after.scanned == doorway
  require seen.is_rewound(was.found.scan(), doorway)
  require after.rooms.has_forgotten(
    was.rooms,
    was.found,
    doorway.ceil_div(4),
    was.scanned.ceil_div(4),
  )
  require after.rooms.has_dropped(was.rooms, doorway),
    count == 0 or after.rooms.halls[count - 1] < doorway
  require after.ends_at == if seen.is_found(before.treasure) { was.ends_at } else { not_yet }

  claim after.is_true(before.terrain(), before.treasure, before.marking)
  claim after.knows_end(before.treasure)

  (later, ground, now) = (was.found.scan(), before.terrain(), was.doors_read)
  lookahead.rewinds(seen, later, ground, now, doorway, was.scanned)
  lookahead.same_past_agrees(later, seen, ground.shape, before.treasure, now, before.marking)
  prove every place, find in seen.queue { later.queue[place] == find }
  prove after.rooms.has_doorways(seen, ground.shape, doorway.ceil_div(4))
  prove after.rooms.has_halls(Route.of(seen, ground), doorway.ceil_div(4))
}

spec fn Layout.has_room(self, cell: Int) -> Bool {
  stride <= cell < min((@width + 1) * stride, cell_count)
    and cell % stride < @height
    and @kinds[cell] is not :rock
}

spec fn Layout.has_exit(self, cell: Int, side: Int) -> Bool {
  0 <= cell < cell_count and 0 <= side < 4 and u16(@exits[cell]) & (u16(1) << side) != 0
}

spec fn Layout.has_sound_exits(self, cell: Int) -> Bool {
  every side in 0..4 {
    if @has_exit(cell, side) {
      @has_room(cell) and @has_room(cell + grid.offset(Side.all[side]))
    }
  }
}

spec fn Layout.joins_rooms(self) -> Bool {
  @width <= grid.max_width
    and @height <= grid.max_height
    and @has_room(@entrance)
    and @has_room(@treasure)
    and every cell in stride..cell_count - stride { @has_sound_exits(cell) }
}

spec fn Layout.door(self, cell: Int, side: Int) -> Cell {
  if @has_exit(cell, side) { neighbours[side][cell] } else { nowhere }
}

proof fn lays_out(layout: Layout, ground: Terrain) {
  require layout.joins_rooms()
  require ground.shape == Shape { width: layout.width, room_count: layout.width * layout.height }
  require every cell in 0..grid.cells_used(layout.width) {
    ground.kinds[cell] == layout.kinds[cell]
      and every side in 0..4 { ground.doors[side][cell] == layout.door(cell, side) }
  }

  claim ground.is_closed() and ground.is_room(layout.entrance) and ground.is_room(layout.treasure)

  prove every cell in 0..cell_count { ground.is_room(cell) == layout.has_room(cell) } by {
    unfold ground.shape.has(cell)
  }

  prove every cell in stride..cell_count - stride {
    every side in 0..4 { neighbours[side][cell] == cell + grid.offset(Side.all[side]) }
  }
}

spec fn BoardMarker.is_copy(self, other: BoardMarker, cells_used: Int) -> Bool {
  (@doors_read, @scanned, @ends_at) == (other.doors_read, other.scanned, other.ends_at)
    and (@next_hall, @rooms.hall_count) == (other.next_hall, other.rooms.hall_count)
    and @found.scan() == other.found.scan()
    and (every at in 0..min(cells_used, cell_count) {
      @rooms.first_doorway[at] == other.rooms.first_doorway[at]
    })
    and every at in 0..min(@rooms.hall_count + 1, cell_count) {
      @rooms.halls[at] == other.rooms.halls[at]
    }
}

// It doesn't matter what's left in the cells that are off the floor.
proof fn copies(made: Board, other: Board) {
  require other.is_faithful(), made.terrain().is_like(other.terrain())
  require made.marker.is_copy(other.marker, grid.cells_used(other.width))
  claim made.terrain().shows(other.heap)
  claim made.marker.is_true(made.terrain(), other.treasure, other.marking)

  seen = other.marker.found.scan()
  prove every cell in 0..cell_count {
    made.terrain().is_room(cell) == other.terrain().is_room(cell)
  }

  prove made.route() == other.route()
  prove every doorway in 0..4 * seen.queue.size {
    seen.target(made.doors, doorway) == seen.target(other.doors, doorway)
  }
}

spec fn shape_of(floor: Heap) -> Shape {
  Shape { width: floor.width, room_count: floor.rooms.size }
}

// `cells` has the cell of each of the first few rooms, unless it's rock.
spec fn is_index(cells: [Cell; cell_count], floor: Heap, count: Int) -> Bool {
  every room, cell in cells {
    if room < count and rules.room_at(floor, room).kind is not :rock {
      shape_of(floor).has(cell) and shape_of(floor).room(cell) == room
    } else {
      cell == nowhere
    }
  }
}

// The first few rooms have been copied, and all the rest is rock.
spec fn has_rooms(ground: Terrain, floor: Heap, cells: [Cell; cell_count], count: Int) -> Bool {
  every cell in 0..cell_count {
    id = ground.shape.room(cell)
    room = rules.room_at(floor, id)
    if ground.shape.has(cell) and id < count and room.kind is not :rock {
      ground.kinds[cell] == room.kind
        and every side in 0..4 { look_up(cells, room.doors[side]) == ground.doors[side][cell] }
    } else {
      ground.kinds[cell] is :rock and every side in 0..4 { ground.doors[side][cell] == nowhere }
    }
  }
}

// The first few rooms of the marker's queue have been queued, and nothing is scanned ahead.
spec fn BoardMarker.has_resumed(self, ground: Terrain, plain: Marker, count: Int) -> Bool {
  seen = @found.scan()
  begun = min(count, plain.doors_read.ceil_div(4))
  seen.is_tidy()
    and seen.queue.size == count <= plain.queue.size
    and (every place, find in seen.queue {
      ground.is_room(find.cell)
        and ground.shape.room(find.cell) == plain.queue[place].room
        and find.time == 0
    })
    and @rooms.has_doorways(seen, ground.shape, begun)
    and @rooms.has_halls(Route.of(seen, ground), begun)
    and @rooms.has_next_hall(@next_hall, plain.doors_read)
}

// Just the first few rooms of the queue have been found, and those born black that are below `end`.
spec fn BoardMarker.has_marks(self, shape: Shape, plain: Marker, count: Int, end: Int) -> Bool {
  every cell in 0..cell_count {
    if shape.has(cell) {
      @found.scan().is_found(cell) == match plain.marks.get(shape.room(cell)) else :unmarked {
        :unmarked => false
        :queued(place) => place < count
        :born_black => shape.room(cell) < end
      }
    }
  }
}

spec fn Board.is_reachable(self, cell: Cell) -> Bool {
  @terrain().is_room(cell) and @heap.is_reachable(@shape().room(cell))
}

proof fn reaches_targets(state: Board, from: Cell) {
  require state.shows_heap(), state.is_reachable(from)
  claim every side in 0..4 {
    state.doors[side][from] == nowhere or state.is_reachable(state.doors[side][from])
  } by {
    target = state.doors[side][from]
    if target != nowhere {
      heap.one_door_further(state.heap, state.shape().room(from), state.shape().room(target))
    }
  }
}
