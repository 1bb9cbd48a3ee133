// One floor in play: the player's moves, the barrier's response to them, and the verdict.
import bytes { Bytes }
import ./barrier { Change, Level }
import ./heap { Door, Doors, Heap, RoomId, Side }
import ./marker { Marker }
import ./rules { Position }

pub const key_count = 3

// How many extra turns the marker gets when the player enters an assist.
pub const assist_turns = 3

pub type Key = Int where 0 <= it < key_count

// How many doorways the marker reads in a turn.
pub type Pace = u16 where it >= 1

// Each move takes one turn.
pub type Move =
  | go(Side)
  | home  // return to the entrance
  | wait
  | cut_key(Key, Side)  // copy a door's reference to a key
  | fit(Key, Side)      // store a key's reference in a doorway, over any door that's there
  | brick(Side)         // store null
  | dig(Key, Side)      // allocate a room beyond an empty doorway, whose one door is the key's
  | trace               // copy all four of this room's doorways to the stencil
  | stamp               // copy the stencil over all four, as memcpy would
  | swap(Side, Side)    // exchange two of this room's doorways

pub table Refusal | message: LogLine {
  game_over       | "this floor is over"
  no_door         | "there's no door on that side"
  blank_key       | "that key is blank"
  blank_stencil   | "the stencil is blank, so trace a room first"
  no_rock         | "digging needs an empty doorway with rock behind it"
  same_side       | "a swap needs two different sides"
  sealed          | "this room is sealed, so its doors can't be changed"
}

pub type Outcome =
  | hidden   // reachable and unmarked when marking ended, which wins
  | spotted  // marked
  | swept    // unmarked but unreachable, and so really garbage

pub type Game {
  pub readonly heap: Heap,
  pub readonly marker: Marker,
  pub readonly level: Level,
  pub readonly pace: Pace,
  pub readonly treasure: RoomId,
  pub readonly player: RoomId,
  pub readonly keys: [Door; key_count] = [none; key_count],
  pub readonly stencil: Doors? = none,
  pub readonly turn: Size = 0,
}

pub Game is Bytes

pub spec fn Game.position(self) -> Position {
  Position {
    heap: @heap,
    marking: @marker.marking(),
    level: @level,
    pace: @pace,
    treasure: @treasure,
    player: @player,
    keys: @keys,
    stencil: @stencil,
    turn: @turn,
  }
}

pub fn Game.new(take floor: Heap, treasure: RoomId, level: Level, pace: Pace) -> Game {
  claim result.position() == Position.start(floor, treasure, level, pace)

  Game { marker: Marker.new(floor), player: floor.entrance, heap: floor, level, pace, treasure }
}

pub fn Game.with_pace(take self, pace: Pace) -> Game {
  claim result.position() == Position { ..@position(), pace }

  Game { ..self, pace }
}

// Whether every room that the game refers to exists. Only a game from an edited save can fail this.
pub fn Game.is_intact(self) -> Bool {
  @heap.is_intact()
    and @heap.has(@treasure)
    and @heap.has(@player)
    and @heap.has_all(@keys)
    and @heap.has_all(@stencil else [none; 4])
    and @marker.is_intact(@heap.rooms.size)
}

// A mark is never taken back, so the floor ends as soon as the treasure has one.
pub fn Game.is_over(self) -> Bool {
  claim result == @position().is_over()

  @marker.is_marked(@treasure) or @marker.is_done()
}

// Returns none while the floor is still in play.
pub fn Game.outcome(self) -> Outcome? {
  claim (result == :hidden)
    == (@marker.is_done() and not @marker.is_marked(@treasure) and @heap.is_reachable(@treasure))
  claim (result == :spotted) == @marker.is_marked(@treasure)
  claim (result is none) == not @is_over()
  claim result == if @position().is_over() { @position().outcome() } else { none }

  if @marker.is_marked(@treasure) { return :spotted }
  if not @marker.is_done() { return none }
  if @heap.reachable()[@treasure] { :hidden } else { :swept }
}

// Returns the door on that side of the player's room.
pub fn Game.door(self, side: Side) -> Door { @heap.door(@player, side) }

// Returns every reference that's on a key or the stencil.
pub fn Game.carried(self) -> List<Door> {
  var doors = copy @keys[..]
  if @stencil is some(traced) { doors.extend(traced) }
  doors
}

// Going home is only a wait for a player who's there already, and meets no hazard there. A plan
// from `Floor.at_pace` may pass the time that way, and so may the player. Comparing simplified
// moves lets either key keep to the plan, and keeps a hint from sending home a player who's there.
pub fn Game.simplified(self, move: Move) -> Move {
  claim result == if @position().is_pass(move) { Move.wait } else { move }

  if move is not :home or @player != @heap.entrance { return move }
  if @heap.rooms[@player].kind is :assist | :safepoint { move } else { :wait }
}

// Returns why the move can't be made, or none if it can.
pub fn Game.refusal(self, move: Move) -> Refusal? {
  claim result == @position().refusal(move)

  if @is_over() { return :game_over }
  if changes_doors(move) and @heap.rooms[@player].kind is :sealed { return :sealed }
  match move {
    :go(side) | :cut_key(_, side) | :brick(side) if @door(side) is none => :no_door
    :fit(key, _) | :dig(key, _) if @keys[key] is none => :blank_key
    :dig(_, side) if @digging_site(@player, side) is none => :no_rock
    :stamp if @stencil is none => :blank_stencil
    :swap(first, second) if first == second => :same_side
    else => none
  }
}

// Returns the cell that digging on that side of the room would allocate.
pub fn Game.digging_site(self, room: RoomId, side: Side) -> RoomId? {
  claim if room == @player { result == @position().site(side) }

  cell = try @heap.beside(room, side)
  if @heap.door(room, side) is none and @heap.rooms[cell].kind is :rock { cell } else { none }
}

table changes_doors(move: Move) -> Bool {
  :go(_) or :home or :wait or :cut_key(_, _) or :trace           => false
  :fit(_, _) or :brick(_) or :dig(_, _) or :stamp or :swap(_, _) => true
}

// Makes the move, and then gives the marker its turn.
pub fn Game.play(edit self, move: Move) {
  claim fails == ((old self).refusal(move) is not none)
  claim if fails reason { (old self).position().refusal(move) == reason }
  claim if succeeds { (old self).position().refusal(move) is none }
  claim if succeeds { @position() == (old self).position().after(move) }
  claim if fails { identical(self, old self) }
  claim if (old self).is_intact() { @is_intact() and @heap.rooms.size == old @heap.rooms.size }

  if @refusal(move) is some(reason) { fail reason }
  proof rules.turn_is_ignored(@position(), move, @turn + 1)
  @turn += 1
  @act(move)
  @run_marker()
}

fn Game.act(edit self, move: Move) {
  claim if (old self).is_intact() { @is_intact() }
  claim @position() == (old self).position().acted(move)

  proof unfold @position().acted(move)
  match move {
    :go(side) => @enter(@door(side) else panic("a move without a door is refused"))
    :home => @enter(@heap.entrance)
    :wait => {}
    :cut_key(key, side) => @keys[key] = @door(side)
    :fit(key, side) if @door(side) is none => @store(side, @keys[key], :fit, :fit)
    :fit(key, side) => @store(side, @keys[key], :overwrite_old, :overwrite_new)
    :brick(side) => @store(side, none, :brick, :brick)
    :dig(key, side) => @dig(side, @keys[key])
    :trace => @stencil = @heap.rooms[@player].doors
    :stamp => @stamp(@stencil else panic("a blank stencil is refused"))
    :swap(first, second) => @swap(first, second)
  }
}

// Plays the moves until the floor is over, and waits for that if they run out first.
pub fn Game.play_out(edit self, moves: [Move]) {
  spec end = (old self).position().end(moves)
  claim if succeeds { end == @position() } else { end is none }

  for at, move in moves {
    invariant @position().end(moves[at..]) == end

    if @is_over() { return }
    @play(move)
  }

  while not @is_over() {
    invariant end == @position().after_waiting()

    @play(:wait)
  }
}

// Returns where the moves lead, or none if one of them is refused.
pub fn Game.after_all(self, moves: [Move]) -> Game? {
  claim if result is some(end) { @position().after_all(moves) == end.position() }

  var later = copy self
  for at, move in moves {
    invariant @position().after_all(moves[..at]) == later.position()

    later.play(move) catch _ { return none }
  }

  later
}

// Returns how the floor would end if the player did nothing more.
pub fn Game.after_waiting(self) -> Game {
  claim result.position() == @position().after_waiting()

  var idle = copy self
  idle.play_out([]) catch _ { panic("waiting is never refused") }
  idle
}

fn Game.run_marker(edit self) { @marker.advance(@heap, @pace, @turn) }

fn Game.enter(edit self, room: RoomId) {
  claim if (old self).is_intact() { @is_intact() }
  claim @position() == (old self).position().entered(room)

  @player = room
  match @heap.rooms[room].kind {
    :safepoint => @show_pockets()
    :assist => for turns in 0..assist_turns {
      invariant @marker.marking() == (old @marker).marking().after_turns(@heap, @pace, turns)

      @run_marker()
    }
    :rock | :plain | :hall | :sealed => {}
  }
}

// The collector scans the player's stack.
fn Game.show_pockets(edit self) {
  claim if (old self).is_intact() { @is_intact() }

  @show(@keys)
  @show(@stencil else [none; 4])
}

fn Game.show(edit self, doors: [Door]) {
  claim if (old self).is_intact() { @is_intact() }
  claim @marker.marking() == (old @marker).marking().shown(doors, doors.size)

  for at, door in doors {
    invariant @marker.marking() == (old @marker).marking().shown(doors, at)

    if door is some(target) { @marker.shade(target, @turn, :safepoint(@player)) }
  }
}

fn Game.dig(edit self, side: Side, onward: Door) {
  claim if (old self).is_intact() and @heap.has(onward) { @is_intact() }
  claim @position() == (old self).position().dug(side, onward)

  cell = @digging_site(@player, side) else panic("digging without rock is refused")
  @report(:dig, onward)
  @heap.allocate(cell, side, onward)
  @marker.allocate(cell)
  @heap.rewire(@player, side, cell)
}

fn Game.stamp(edit self, doors: Doors) {
  claim if (old self).is_intact() and @heap.has_all(doors) { @is_intact() }
  claim @position() == (old self).position().stamped(doors, 4)

  for at, side in Side.all { @store(side, doors[at], :stamp, :stamp) }
}

fn Game.swap(edit self, first: Side, second: Side) {
  (first_door, second_door) = (@door(first), @door(second))
  @store(first, second_door, :swap, :swap)
  @store(second, first_door, :swap, :swap)
}

// Changes a door of the player's room. The barrier sees the old reference leave as `removal`, and
// the new one arrive as `insertion`.
fn Game.store(edit self, side: Side, door: Door, removal: Change, insertion: Change) {
  claim if (old self).is_intact() and @heap.has(door) { @is_intact() }
  claim @position() == (old self).position().stored(side, door, removal, insertion)

  @report(removal, @door(side))
  @report(insertion, door)
  @heap.rewire(@player, side, door)
}

// The write barrier.
fn Game.report(edit self, change: Change, door: Door) {
  if barrier.watches(@level, change) and door is some(target) {
    @marker.shade(target, @turn, :barrier(change, @player))
  }
}
