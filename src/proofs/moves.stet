// Lemmas about moves and waiting, which the proofs of the code use.
part of rules

// It makes no difference whether a turn is counted before its move or after.
pub proof fn turn_is_ignored(start: Position, move: Move, turn: Int) {
  claim Position { ..start, turn }.acted(move) == Position { ..start.acted(move), turn } by {
    unfold start.acted(move)
    unfold Position { ..start, turn }.acted(move)
    stamp_ignores_turn(start, start.stencil else [none; 4], 4, turn)
  }
}

proof fn stamp_ignores_turn(start: Position, doors: Doors, sides: Int, turn: Int) {
  claim Position { ..start, turn }.stamped(doors, sides)
    == Position { ..start.stamped(doors, sides), turn }

  if sides > 0 { stamp_ignores_turn(start, doors, sides - 1, turn) }
}

pub proof fn waiting_is_a_move(start: Position) {
  claim start.is_over() or start.after(:wait).after_waiting() == start.after_waiting()
}

pub proof fn passing_is_waiting(start: Position, move: Move) {
  claim if start.is_pass(move) { start.after(move) == start.after(:wait) }
}

// A move that changes no door and meets no hazard is no more to the marker than a wait.
pub proof fn idle_move_waits(start: Position, move: Move) {
  spec next = start.after(move)
  spec is_safe = room_at(next.heap, next.player).kind is not (:assist | :safepoint)
  spec is_idle = move is :wait | :cut_key(_, _) | :trace or (move is :go(_) | :home and is_safe)
  claim if is_idle and not start.is_over() {
    next.after_waiting().outcome() == start.after_waiting().outcome()
      and next.after_waiting().turn == start.after_waiting().turn
  }

  unfold start.acted(move)
  if is_idle {
    waiting_ignores_player(Position { ..start.marked_on(), turn: start.turn + 1 }, next)
  }
}

proof fn waiting_ignores_player(start: Position, other: Position) {
  require other
    == Position { ..start, player: other.player, keys: other.keys, stencil: other.stencil }
  decreases start.marking.work_left()
  claim other.after_waiting().outcome() == start.after_waiting().outcome()
  claim other.after_waiting().turn == start.after_waiting().turn

  if not start.is_over() {
    turn = start.turn + 1
    waiting_ignores_player(
      Position { ..start.marked_on(), turn },
      Position { ..other.marked_on(), turn },
    )
  }
}

pub proof fn ends_from_there(start: Position, moves: [Move], rest: [Move]) {
  decreases moves.size
  claim if start.after_all(moves) is some(next) { start.end(moves + rest) == next.end(rest) }

  if moves.last() is some(move) {
    ends_from_there(start, moves[..moves.size - 1], [move] + rest)
  }
}

proof fn showing_marks(start: Marking, doors: [Door], count: Int, room: RoomId) {
  require 0 <= count <= doors.size, room < start.is_marked.size
  claim start.shown(doors, count).is_marked.size == start.is_marked.size
  claim start.shown(doors, count).has(room)
    == (start.has(room) or any at in 0..count { doors[at] == room })

  if count > 0 { showing_marks(start, doors, count - 1, room) }
}

proof fn stamp_marks(start: Position, doors: Doors, sides: Int, room: RoomId) {
  require 0 <= sides <= 4, room < start.marking.is_marked.size

  spec (after, was) = (start.stamped(doors, sides), room_at(start.heap, start.player).doors)
  claim after.level == start.level and after.player == start.player
  claim after.marking.is_marked.size == start.marking.is_marked.size
  claim every side in sides..4 { room_at(after.heap, start.player).doors[side] == was[side] }
  claim after.marking.has(room)
    == (start.marking.has(room)
      or (start.level >= 7 and any side in 0..sides { was[side] == room or doors[side] == room }))

  if sides > 0 { stamp_marks(start, doors, sides - 1, room) }
}
