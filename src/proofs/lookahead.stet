// What makes a scan a true look ahead, and how that stands for the rules' own marker.
import ../grid { Cell, cell_count, nowhere }
import ../heap { Heap, Side }
import ../rules { Marking }
import ./scan { Find, Scan }
import ./terrain { Shape, Terrain }

// The marker is really at the doorway `now`, and the scan has read on from there to `ahead`.
pub spec fn is_lookahead(seen: Scan, ground: Terrain, now: Int, ahead: Int) -> Bool {
  seen.is_tidy()
    and 0 <= now <= ahead <= 4 * seen.queue.size
    and (every find in seen.queue { ground.is_room(find.cell) and find.time <= ahead })
    and (every find in seen.queue {
      if find.time > now { seen.target(ground.doors, find.time - 1) == find.cell }
    })
    and every doorway in now..ahead {
      seen.is_marked(seen.target(ground.doors, doorway), doorway + 1)
    }
}

// The scan, as it was at that time, is this marking.
pub spec fn shows(seen: Scan, shape: Shape, time: Int, marking: Marking) -> Bool {
  marking.doors_read == time
    and marking.is_marked.size == shape.room_count
    and marking.queue.size <= seen.queue.size
    and (every place, find in seen.queue { (place < marking.queue.size) == (find.time <= time) })
    and (every place, room in marking.queue { room == shape.room(seen.queue[place].cell) })
    and every cell in 0..cell_count {
      if shape.has(cell) { marking.has(shape.room(cell)) == seen.is_marked(cell, time) }
    }
}

// A scan stops at the treasure, and the rules' marker finishes its turn. So once the treasure is
// marked, that's all that the two agree on.
pub spec fn agrees(seen: Scan, shape: Shape, treasure: Cell, time: Int, marking: Marking) -> Bool {
  shows(seen, shape, time, marking)
    or (seen.is_marked(treasure, time) and marking.has(shape.room(treasure)))
}

// The two differ only in what they've scanned ahead.
pub spec fn has_same_past(seen: Scan, other: Scan, now: Int) -> Bool {
  (every cell in 0..cell_count { seen.is_marked(cell, now) == other.is_marked(cell, now) })
    and (every place, find in seen.queue {
      if find.time <= now { place < other.queue.size and other.queue[place] == find }
    })
    and every place, find in other.queue {
      if find.time <= now { place < seen.queue.size and seen.queue[place] == find }
    }
}

pub proof fn same_past_agrees(
  seen: Scan,
  other: Scan,
  shape: Shape,
  treasure: Cell,
  now: Int,
  marking: Marking,
) {
  require has_same_past(seen, other, now), agrees(seen, shape, treasure, now, marking)
  claim agrees(other, shape, treasure, now, marking)
}

// A queue of different rooms leaves out the border, so there's always space for one more.
proof fn has_space(seen: Scan, ground: Terrain) {
  require seen.is_tidy(), every find in seen.queue { ground.is_room(find.cell) }
  claim seen.queue.size < cell_count

  pigeonhole_in_range(seen.queue, find => find.cell, 1, cell_count)
}

pub proof fn reads_on(seen: Scan, ground: Terrain, now: Int, ahead: Int) {
  require is_lookahead(seen, ground, now, ahead), ground.is_closed(), ahead < 4 * seen.queue.size

  spec next = seen.after_doorway(ground.doors, ahead)
  claim is_lookahead(next, ground, now, ahead + 1)
  claim has_same_past(seen, next, now)

  has_space(seen, ground)
}

pub proof fn rewinds(seen: Scan, later: Scan, ground: Terrain, now: Int, time: Int, ahead: Int) {
  require is_lookahead(later, ground, now, ahead), now <= time < ahead, seen.is_rewound(later, time)
  claim is_lookahead(seen, ground, now, time)
  claim has_same_past(later, seen, now)
  claim time < 4 * seen.queue.size
}

// A door can change if it isn't one that the scan ahead rests on.
pub proof fn survives_rewiring(
  seen: Scan,
  ground: Terrain,
  now: Int,
  ahead: Int,
  room: Cell,
  side: Side,
  target: Cell,
) {
  require is_lookahead(seen, ground, now, ahead)
  require every place, find in seen.queue {
    if find.cell == room { not (now <= 4 * place + Int(side) < ahead) }
  }

  claim is_lookahead(seen, ground.rewired(room, side, target), now, ahead)
}

// A room is shaded while nothing is scanned ahead, or else it had a mark already.
pub proof fn shades(
  seen: Scan,
  ground: Terrain,
  treasure: Cell,
  now: Int,
  ahead: Int,
  marking: Marking,
  room: Cell,
) {
  require is_lookahead(seen, ground, now, ahead), agrees(seen, ground.shape, treasure, now, marking)
  require ground.is_room(room), now == ahead or seen.is_marked(room, now)

  spec next = seen.offered(room, now)
  claim is_lookahead(next, ground, now, ahead)
  claim agrees(next, ground.shape, treasure, now, marking.shaded(ground.shape.room(room)))

  has_space(seen, ground)
}

// A room is dug, and is born black.
pub proof fn allocates(
  seen: Scan,
  ground: Terrain,
  treasure: Cell,
  now: Int,
  ahead: Int,
  marking: Marking,
  cell: Cell,
) {
  require is_lookahead(seen, ground, now, ahead), agrees(seen, ground.shape, treasure, now, marking)
  require ground.shape.has(cell), not ground.is_room(cell)

  spec next = Scan { ..seen, is_new: seen.is_new.with_item_at(cell, false) }
  claim is_lookahead(next, ground.allocated(cell), now, ahead)
  claim agrees(next, ground.shape, treasure, now, marking.blackened(ground.shape.room(cell)))
}

// The marker catches up with one doorway of its scan.
pub proof fn catches_up(
  seen: Scan,
  ground: Terrain,
  floor: Heap,
  now: Int,
  ahead: Int,
  marking: Marking,
) {
  require is_lookahead(seen, ground, now, ahead), now < ahead
  require ground.shows(floor), shows(seen, ground.shape, now, marking)
  claim not marking.is_done() and marking.next_room(floor).kind == ground.kinds[seen.holder(now)]
  claim shows(seen, ground.shape, now + 1, marking.after_doorway(floor))

  (shape, target, size) = (ground.shape, seen.target(ground.doors, now), marking.queue.size)
  prove seen.queue[now / 4].time <= now

  if not seen.is_marked(target, now) {
    prove size < seen.queue.size and seen.queue[size] == Find { cell: target, time: now + 1 }
  }
}
