// The rules of one floor, as a model for claims. None of this is built into the program.
//
// A position has all that decides how a floor ends, and none of what's kept for explanations or for
// speed. Each function has an answer for any input, even for a room that doesn't exist.
part proofs/complete, proofs/moves

import ./barrier { Change, Level }
import ./game { Move, Outcome, Pace, Refusal, key_count }
import ./heap { Door, Doors, Heap, Kind, Room, RoomId, Side }

pub spec fn room_at(floor: Heap, room: Int) -> Room {
  if 0 <= room < floor.rooms.size { floor.rooms[room] } else { Room { kind: :rock } }
}

pub spec fn rewired(floor: Heap, room: RoomId, side: Side, door: Door) -> Heap {
  var changed = floor
  if room < floor.rooms.size {
    changed.rooms[room].doors[Int(side)] = door
    if floor.rooms[room].doors[Int(side)] != door {
      changed.rooms[room].is_rewired[Int(side)] = true
    }
  }

  changed
}

pub spec fn allocated(floor: Heap, room: RoomId) -> Heap {
  var changed = floor
  if room < floor.rooms.size { changed.rooms[room] = Room { kind: :plain } }
  changed
}

// The marker reads the four doorways of each room in its queue, in order.
pub spec data Marking { is_marked: List<Bool>, queue: List<RoomId>, doors_read: Int }

pub spec fn Marking.has(self, room: RoomId) -> Bool { room < @is_marked.size and @is_marked[room] }

pub spec fn Marking.is_done(self) -> Bool { not (0 <= @doors_read < 4 * @queue.size) }

// A room that's born black is marked, and never queued.
pub spec fn Marking.blackened(self, room: RoomId) -> Marking {
  if room >= @is_marked.size { return self }
  Marking { ..self, is_marked: @is_marked.with_item_at(room, true) }
}

pub spec fn Marking.shaded(self, door: Door) -> Marking {
  room = door else return self
  if room >= @is_marked.size or @is_marked[room] { return self }
  Marking { ..self, is_marked: @is_marked.with_item_at(room, true), queue: @queue + [room] }
}

pub spec fn Marking.next_room(self, floor: Heap) -> Room {
  room_at(floor, if @is_done() { -1 } else { Int(@queue[@doors_read / 4]) })
}

pub spec fn Marking.after_doorway(self, floor: Heap) -> Marking {
  if @is_done() { return self }
  Marking { ..@shaded(@next_room(floor).doors[@doors_read % 4]), doors_read: @doors_read + 1 }
}

// Each doorway that's read makes this less, which is why a floor always ends.
pub spec fn Marking.work_left(self) -> Int {
  4 * (@queue.size + @is_marked.count(is_marked => not is_marked)) - @doors_read
}

// A turn reads `pace` doorways, or stops early after one in a hall.
pub spec fn Marking.after_turn(self, floor: Heap, pace: Int) -> Marking {
  decreases pace
  claim if pace > 0 and not @is_done() { result.work_left() < @work_left() } else { result == self }
  claim every room: RoomId {
    if @has(room) { result.has(room) }
  }

  if pace <= 0 or @is_done() { return self }
  next = @after_doorway(floor)
  if @next_room(floor).kind is :hall { next } else { next.after_turn(floor, pace - 1) }
}

pub spec data Position {
  heap: Heap,
  marking: Marking,
  level: Level,
  pace: Pace,
  treasure: RoomId,
  player: RoomId,
  keys: [Door; key_count],
  stencil: Doors?,
  turn: Int,
}

pub spec fn Position.start(floor: Heap, treasure: RoomId, level: Level, pace: Pace) -> Position {
  is_marked = range_list(0, floor.rooms.size).map(room => room == floor.entrance)
  Position {
    heap: floor,
    marking: Marking { is_marked, queue: [floor.entrance], doors_read: 0 },
    level,
    pace,
    treasure,
    player: floor.entrance,
    keys: [none; key_count],
    stencil: none,
    turn: 0,
  }
}

// Whether this is the first turn of some floor, under that barrier.
pub spec fn Position.is_start(self, level: Level) -> Bool {
  self == Position.start(@heap, @treasure, level, @pace)
}

pub spec fn Position.is_over(self) -> Bool { @marking.has(@treasure) or @marking.is_done() }

// This is the verdict, once the floor is over.
pub spec fn Position.outcome(self) -> Outcome {
  if @marking.has(@treasure) { return :spotted }
  if @heap.is_reachable(@treasure) { :hidden } else { :swept }
}

pub spec fn Position.door(self, side: Side) -> Door { room_at(@heap, @player).doors[Int(side)] }

// The cell that digging on that side would make into a room.
pub spec fn Position.site(self, side: Side) -> RoomId? {
  x = Int(@player) % @heap.width + side.dx
  cell = Int(@player) + side.dx + side.dy * @heap.width
  is_on_grid = 0 <= x < @heap.width and 0 <= cell < @heap.rooms.size and cell <= RoomId.max_value()
  if is_on_grid and @door(side) is none and @heap.rooms[cell].kind is :rock {
    RoomId(cell)
  } else {
    none
  }
}

pub spec fn Position.refusal(self, move: Move) -> Refusal? {
  if @is_over() { return :game_over }
  match move {
    :home | :wait | :trace => none
    :go(side) | :cut_key(_, side) => if @door(side) is none { :no_door } else { none }
    _ if room_at(@heap, @player).kind is :sealed => :sealed
    :brick(side) if @door(side) is none => :no_door
    :fit(key, _) | :dig(key, _) if @keys[key] is none => :blank_key
    :dig(_, side) if @site(side) is none => :no_rock
    :stamp if @stencil is none => :blank_stencil
    :swap(first, second) if first == second => :same_side
    else => none
  }
}

pub spec fn Position.shaded(self, door: Door) -> Position {
  Position { ..self, marking: @marking.shaded(door) }
}

pub spec fn Position.reported(self, change: Change, door: Door) -> Position {
  if barrier.watches(@level, change) { @shaded(door) } else { self }
}

pub spec fn Position.marked_on(self) -> Position {
  Position { ..self, marking: @marking.after_turn(@heap, @pace) }
}

pub spec fn Position.stored(
  self,
  side: Side,
  door: Door,
  removal: Change,
  insertion: Change,
) -> Position {
  seen = @reported(removal, @door(side)).reported(insertion, door)
  Position { ..seen, heap: rewired(@heap, @player, side, door) }
}

pub spec fn Position.dug(self, side: Side, onward: Door) -> Position {
  cell = @site(side) else return self
  heap = rewired(rewired(allocated(@heap, cell), cell, side, onward), @player, side, cell)
  Position { ..self, heap, marking: @reported(:dig, onward).marking.blackened(cell) }
}

// The first few doorways have been stamped.
pub spec fn Position.stamped(self, doors: Doors, sides: Int) -> Position {
  if not (0 < sides <= 4) { return self }
  @stamped(doors, sides - 1).stored(Side.all[sides - 1], doors[sides - 1], :stamp, :stamp)
}

pub spec fn Position.swapped(self, first: Side, second: Side) -> Position {
  @stored(first, @door(second), :swap, :swap).stored(second, @door(first), :swap, :swap)
}

// The collector has seen the first few of these references.
pub spec fn Marking.shown(self, doors: [Door], count: Int) -> Marking {
  if not (0 < count <= doors.size) { return self }
  @shown(doors, count - 1).shaded(doors[count - 1])
}

pub spec fn Marking.after_turns(self, floor: Heap, pace: Int, turns: Int) -> Marking {
  decreases turns

  if turns <= 0 { self } else { @after_turns(floor, pace, turns - 1).after_turn(floor, pace) }
}

pub spec fn Position.entered(self, room: RoomId) -> Position {
  marking = match room_at(@heap, room).kind {
    :safepoint => @marking.shown(@keys, key_count).shown(@stencil else [none; 4], 4)
    :assist => @marking.after_turns(@heap, @pace, 3)
    :rock | :plain | :hall | :sealed => @marking
  }

  Position { ..self, player: room, marking }
}

pub spec fn Position.with_key(self, key: game.Key, door: Door) -> Position {
  var keys = @keys
  keys[key] = door
  Position { ..self, keys }
}

// The move has been made, and the marker has yet to take its turn.
pub spec fn Position.acted(self, move: Move) -> Position {
  opaque

  match move {
    :go(side) => @entered(@door(side) else @player)
    :home => @entered(@heap.entrance)
    :wait => self
    :cut_key(key, side) => @with_key(key, @door(side))
    :fit(key, side) if @door(side) is none => @stored(side, @keys[key], :fit, :fit)
    :fit(key, side) => @stored(side, @keys[key], :overwrite_old, :overwrite_new)
    :brick(side) => @stored(side, none, :brick, :brick)
    :dig(key, side) => @dug(side, @keys[key])
    :trace => Position { ..self, stencil: room_at(@heap, @player).doors }
    :stamp => @stamped(@stencil else [none; 4], 4)
    :swap(first, second) => @swapped(first, second)
  }
}

pub spec fn Position.after(self, move: Move) -> Position {
  Position { ..@acted(move).marked_on(), turn: @turn + 1 }
}

// Whether the move does nothing but pass the turn. Only an edited save has a hazard at its
// entrance.
pub spec fn Position.is_pass(self, move: Move) -> Bool {
  is_safe = room_at(@heap, @player).kind is not (:assist | :safepoint)
  move is :wait or (move is :home and @player == @heap.entrance and is_safe)
}

pub spec fn Position.after_waiting(self) -> Position {
  decreases @marking.work_left()
  claim result.is_over()

  if @is_over() { self } else { Position { ..@marked_on(), turn: @turn + 1 }.after_waiting() }
}

// How a script ends. The moves are played until the floor is over, and then there's waiting for
// that. It's none if a move is refused first.
pub spec fn Position.end(self, moves: [Move]) -> Position? {
  decreases moves.size
  claim if result is some(last) { last.is_over() }

  if @is_over() or moves.size == 0 { return @after_waiting() }
  if @refusal(moves[0]) is not none { return none }
  @after(moves[0]).end(moves[1..])
}

pub spec fn Position.is_won_by(self, moves: [Move]) -> Bool {
  @end(moves) is some(last) and last.outcome() is :hidden
}

// Where the moves lead, or none if one of them is refused.
pub spec fn Position.after_all(self, moves: [Move]) -> Position? {
  claim if result is some(last) { last.turn == @turn + moves.size }

  move = moves.last() else return self
  before = try @after_all(moves[..moves.size - 1])
  if before.refusal(move) is none { before.after(move) } else { none }
}

// No script hides the treasure from a complete barrier, whether a Game plays it or a Board.
pub proof fn cannot_be_beaten(floor: Heap, treasure: RoomId, pace: Pace, moves: [Move]) {
  require treasure < floor.rooms.size
  claim not Position.start(floor, treasure, barrier.complete, pace).is_won_by(moves)

  start = Position.start(floor, treasure, barrier.complete, pace)
  survives_script(start, moves)
  if start.end(moves) is some(last) { finds_treasure(last) }
}

// What each floor's briefing says that the collector notices of a move. It's written from the
// briefings, and not from `barrier.Change` or the functions above.
spec fn Position.gives_away(self, move: Move, room: RoomId) -> Bool {
  match move {
    :wait | :cut_key(_, _) | :trace => false
    :go(side) => @door(side) is some(next) and @shows_at(next, room)
    :home => @shows_at(@heap.entrance, room)
    :fit(key, side) if @door(side) is none => @level >= 2 and @keys[key] == room
    :brick(side) => @level >= 3 and @door(side) == room
    :fit(key, side) => (@level >= 4 and @keys[key] == room) or (@level >= 6 and @door(side) == room)
    :dig(key, _) => @level >= 5 and @keys[key] == room
    :stamp => @level >= 7 and (room_at(@heap, @player).doors.has(room) or @has_traced(room))
    :swap(first, second) => @level == 8 and (@door(first) == room or @door(second) == room)
  }
}

spec fn Position.shows_at(self, next: RoomId, room: RoomId) -> Bool {
  room_at(@heap, next).kind is :safepoint and (@keys.has(room) or @has_traced(room))
}

spec fn Position.has_traced(self, room: RoomId) -> Bool {
  @stencil is some(doors) and doors.has(room)
}

spec fn Position.enters_assist(self, move: Move) -> Bool {
  match move {
    :go(side) => @door(side) is some(next) and room_at(@heap, next).kind is :assist
    :home => room_at(@heap, @heap.entrance).kind is :assist
    else => false
  }
}

// On every floor, a move marks just the rooms that it gives away, and one that it digs. No mark is
// taken back. Entering an assist is left out, since that's the marker's own work.
pub proof fn marks_what_is_noticed(start: Position, move: Move, room: RoomId) {
  require start.refusal(move) is none, not start.enters_assist(move)
  require room < start.marking.is_marked.size

  spec is_dug = move is :dig(_, side) and start.site(side) == room
  claim start.acted(move).marking.has(room)
    == (start.marking.has(room) or start.gives_away(move, room) or is_dug)

  unfold start.acted(move)
  stencil = start.stencil else [none; 4]
  stamp_marks(start, stencil, 4, room)
  showing_marks(start.marking, start.keys, key_count, room)
  showing_marks(start.marking.shown(start.keys, key_count), stencil, 4, room)
}
