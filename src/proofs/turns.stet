// How far a turn takes the marker along its scan, and how many turns that takes in all.
import ../grid { Cell, cell_count }
import ../heap { Heap, Kind }
import ../rules { Marking, Position }
import ./lookahead { agrees, is_lookahead, shows }
import ./scan { Scan }
import ./terrain { Terrain }

// The kind of each room in the queue.
pub spec data Route { kinds: List<Kind> }

pub spec fn Route.of(seen: Scan, ground: Terrain) -> Route {
  Route { kinds: seen.queue.map(find => ground.kinds.get(find.cell) else :rock) }
}

pub spec fn Route.is_slow(self, doorway: Int) -> Bool {
  0 <= doorway < 4 * @kinds.size and @kinds[doorway / 4] is :hall
}

// Where a turn that starts from the doorway `at` stops, if the scan goes as far as `end`.
pub spec fn Route.turn_end(self, at: Int, pace: Int, end: Int) -> Int {
  decreases pace
  claim if pace > 0 and at < end { at < result <= end } else { result == at }

  if pace <= 0 or at >= end { return at }
  if @is_slow(at) { at + 1 } else { @turn_end(at + 1, pace - 1, end) }
}

pub spec fn Route.turns(self, at: Int, pace: Int, end: Int) -> Int {
  decreases end - at

  if pace <= 0 or at >= end { 0 } else { 1 + @turns(@turn_end(at, pace, end), pace, end) }
}

// `hall` is the next doorway that's in a hall, or else it's past the end.
pub spec fn Route.is_clear(self, at: Int, hall: Int, end: Int) -> Bool {
  at <= hall
    and (hall >= end or @is_slow(hall))
    and every doorway in at..min(hall, end) { not @is_slow(doorway) }
}

pub proof fn stops_at_hall(route: Route, at: Int, pace: Int, hall: Int, end: Int) {
  require route.is_clear(at, hall, end), at <= end, pace >= 0
  decreases pace
  claim route.turn_end(at, pace, end) == min(min(at + pace, end), hall + 1)

  if pace > 0 and at < min(hall, end) { stops_at_hall(route, at + 1, pace - 1, hall, end) }
}

// The turn that reads a hall's first doorway may have read up to `pace - 1` others.
pub proof fn turns_to_hall(route: Route, at: Int, pace: Int, hall: Int, end: Int) {
  require route.is_clear(at, hall, end), hall < end, pace > 0
  decreases hall - at
  claim route.turns(at, pace, end) == (hall - at) / pace + 1 + route.turns(hall + 1, pace, end)

  stops_at_hall(route, at, pace, hall, end)
  if at + pace <= hall { turns_to_hall(route, at + pace, pace, hall, end) }
}

pub proof fn turns_in_hall(route: Route, at: Int, pace: Int, left: Int, end: Int) {
  require at <= left <= end, pace > 0, every doorway in at..left { route.is_slow(doorway) }
  decreases left - at
  claim route.turns(at, pace, end) == left - at + route.turns(left, pace, end)

  if at < left { turns_in_hall(route, at + 1, pace, left, end) }
}

pub proof fn turns_past_halls(route: Route, at: Int, pace: Int, end: Int) {
  require pace > 0, every doorway in at..end { not route.is_slow(doorway) }
  decreases end - at
  claim route.turns(at, pace, end) == max(end - at, 0).ceil_div(pace)

  if at < end {
    stops_at_hall(route, at, pace, end, end)
    turns_past_halls(route, min(at + pace, end), pace, end)
  }
}

// The rules' marker stops where the Board's does, as long as the scan doesn't run out too soon.
pub proof fn turn_agrees(
  seen: Scan,
  ground: Terrain,
  floor: Heap,
  treasure: Cell,
  marking: Marking,
  now: Int,
  pace: Int,
  end: Int,
  ahead: Int,
) {
  require is_lookahead(seen, ground, now, ahead), now <= end <= ahead, ground.shows(floor)
  require agrees(seen, ground.shape, treasure, now, marking), ground.is_room(treasure)
  require now + pace <= end or end == 4 * seen.queue.size or seen.is_marked(treasure, end)
  decreases pace

  spec stop = Route.of(seen, ground).turn_end(now, pace, end)
  claim agrees(seen, ground.shape, treasure, stop, marking.after_turn(floor, pace))

  // Once the treasure is marked, the two agree whatever else they read.
  if not seen.is_marked(treasure, now) and pace > 0 and now < end {
    lookahead.catches_up(seen, ground, floor, now, ahead, marking)
    next = marking.after_doorway(floor)
    turn_agrees(seen, ground, floor, treasure, next, now + 1, pace - 1, end, ahead)
  }
}

// The floor is over once `end` doorways have been read, and no sooner.
pub spec fn ends_at(seen: Scan, treasure: Cell, end: Int) -> Bool {
  if seen.is_found(treasure) {
    any find in seen.queue { find.cell == treasure and find.time == end }
  } else {
    end == 4 * seen.queue.size
  }
}

pub proof fn ends_together(
  seen: Scan,
  ground: Terrain,
  treasure: Cell,
  marking: Marking,
  now: Int,
  ahead: Int,
) {
  require is_lookahead(seen, ground, now, ahead), agrees(seen, ground.shape, treasure, now, marking)
  require ground.is_room(treasure)

  spec is_spotted = marking.has(ground.shape.room(treasure))
  claim is_spotted == seen.is_marked(treasure, now)
  claim is_spotted or marking.is_done() == (now == 4 * seen.queue.size)

  if now < 4 * seen.queue.size { prove seen.queue[now / 4].time <= now }
}

pub proof fn waiting_agrees(
  seen: Scan,
  ground: Terrain,
  treasure: Cell,
  start: Position,
  now: Int,
  end: Int,
  ahead: Int,
) {
  require is_lookahead(seen, ground, now, ahead), ends_at(seen, treasure, end), end <= ahead
  require agrees(seen, ground.shape, treasure, now, start.marking), ground.shows(start.heap)
  require ground.is_room(treasure), start.treasure == ground.shape.room(treasure)
  decreases end - now

  spec route = Route.of(seen, ground)
  spec last = start.after_waiting()
  claim last == Position {
    ..start,
    marking: last.marking,
    turn: start.turn + route.turns(now, start.pace, end),
  }

  claim agrees(seen, ground.shape, treasure, max(now, end), last.marking)

  ends_together(seen, ground, treasure, start.marking, now, ahead)
  prove start.is_over() == (now >= end)
  if now < end {
    turn_agrees(seen, ground, start.heap, treasure, start.marking, now, start.pace, end, ahead)
    next = Position { ..start.marked_on(), turn: start.turn + 1 }
    waiting_agrees(seen, ground, treasure, next, route.turn_end(now, start.pace, end), end, ahead)
  }
}
