// Why a complete barrier holds: everything that can happen keeps the tri-colour invariant.
part of rules

// Whether the door, if it leads to a room at all, leads to a marked one.
spec fn covers(marking: Marking, door: Door) -> Bool {
  if door is some(room) { room >= marking.is_marked.size or marking.has(room) } else { true }
}

spec fn will_read(marking: Marking, room: Int, side: Int) -> Bool {
  any place, queued in marking.queue { queued == room and 4 * place + side >= marking.doors_read }
}

// The tri-colour invariant: a marked room's door leads to a marked room, or has yet to be read.
spec fn misses_nothing(marking: Marking, floor: Heap) -> Bool {
  marking.is_marked.size == floor.rooms.size
    and 0 <= marking.doors_read <= 4 * marking.queue.size
    and covers(marking, floor.entrance)
    and every room, is_marked in marking.is_marked {
      every side in 0..4 {
        if is_marked {
          covers(marking, floor.rooms[room].doors[side]) or will_read(marking, room, side)
        }
      }
    }
}

spec fn is_watertight(now: Position) -> Bool {
  now.level == barrier.complete
    and now.treasure < now.heap.rooms.size
    and misses_nothing(now.marking, now.heap)
}

proof fn finds_treasure(last: Position) {
  require is_watertight(last), last.is_over()
  claim last.outcome() is not :hidden

  if last.marking.is_done() {
    size = last.heap.rooms.size
    is_inside =
      range_list(0, max(size, 1 << 16)).map(room => room >= size or last.marking.is_marked[room])
    heap.holds_all_reachable(last.heap, is_inside, last.treasure)
  }
}

proof fn survives_turn(marking: Marking, floor: Heap, pace: Int) {
  require misses_nothing(marking, floor)
  decreases pace
  claim misses_nothing(marking.after_turn(floor, pace), floor)

  if pace > 0 and not marking.is_done() {
    survives_turn(marking.after_doorway(floor), floor, pace - 1)
  }
}

proof fn survives_turns(marking: Marking, floor: Heap, pace: Int, turns: Int) {
  require misses_nothing(marking, floor)
  claim misses_nothing(marking.after_turns(floor, pace, turns), floor)

  if turns > 0 {
    survives_turns(marking, floor, pace, turns - 1)
    survives_turn(marking.after_turns(floor, pace, turns - 1), floor, pace)
  }
}

proof fn survives_showing(marking: Marking, floor: Heap, doors: [Door], count: Int) {
  require misses_nothing(marking, floor)
  claim misses_nothing(marking.shown(doors, count), floor)

  if 0 < count <= doors.size { survives_showing(marking, floor, doors, count - 1) }
}

proof fn survives_entering(now: Position, room: RoomId) {
  require is_watertight(now)
  claim is_watertight(now.entered(room))

  survives_turns(now.marking, now.heap, now.pace, 3)
  survives_showing(now.marking, now.heap, now.keys, key_count)
}

// The barrier shades the target of every new door.
proof fn survives_storing(
  now: Position,
  side: Side,
  door: Door,
  removal: barrier.Change,
  insertion: barrier.Change,
) {
  require is_watertight(now)
  claim is_watertight(now.stored(side, door, removal, insertion))
}

proof fn survives_digging(now: Position, side: Side, onward: Door) {
  require is_watertight(now)
  claim is_watertight(now.dug(side, onward))
}

proof fn survives_stamping(now: Position, doors: Doors, sides: Int) {
  require is_watertight(now)
  claim is_watertight(now.stamped(doors, sides))

  if 0 < sides <= 4 {
    survives_stamping(now, doors, sides - 1)
    survives_storing(
      now.stamped(doors, sides - 1),
      Side.all[sides - 1],
      doors[sides - 1],
      :stamp,
      :stamp,
    )
  }
}

proof fn survives_move(now: Position, move: Move) {
  require is_watertight(now)
  claim is_watertight(now.after(move))

  // Each kind of move keeps the invariant, and then so does the marker's turn.
  if move is :go(side) { survives_entering(now, now.door(side) else now.player) }
  if move is :home { survives_entering(now, now.heap.entrance) }
  if move is :fit(key, side) {
    survives_storing(now, side, now.keys[key], :fit, :fit)
    survives_storing(now, side, now.keys[key], :overwrite_old, :overwrite_new)
  }

  if move is :brick(side) { survives_storing(now, side, none, :brick, :brick) }
  if move is :dig(key, side) { survives_digging(now, side, now.keys[key]) }
  if move is :stamp { survives_stamping(now, now.stencil else [none; 4], 4) }
  if move is :swap(first, second) {
    survives_storing(now, first, now.door(second), :swap, :swap)
    survives_storing(
      now.stored(first, now.door(second), :swap, :swap),
      second,
      now.door(first),
      :swap,
      :swap,
    )
  }

  survives_turn(now.acted(move).marking, now.acted(move).heap, now.acted(move).pace)
}

proof fn survives_waiting(now: Position) {
  require is_watertight(now)
  decreases now.marking.work_left()
  claim is_watertight(now.after_waiting())

  if not now.is_over() {
    survives_turn(now.marking, now.heap, now.pace)
    survives_waiting(Position { ..now.marked_on(), turn: now.turn + 1 })
  }
}

proof fn survives_script(now: Position, moves: [Move]) {
  require is_watertight(now)
  decreases moves.size
  claim if now.end(moves) is some(last) { is_watertight(last) }

  survives_waiting(now)
  if moves.size > 0 {
    survives_move(now, moves[0])
    survives_script(now.after(moves[0]), moves[1..])
  }
}
