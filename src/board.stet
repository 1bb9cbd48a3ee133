// A fast form of `Game`, in one flat value. Both are proved to follow rules.stet, and board.tests
// compares them too. This file has the player's moves, and board_marker.stet has the marker.
part board_marker, proofs/faithful

import cpu/simd512
import ./barrier { Change, Level }
import ./game { Game, Move, Outcome, Pace, Refusal, key_count }
import ./grid { Cell, block_size, cell_count, nowhere, stride }
import ./heap { Door, Heap, Kind, RoomId, Side, Width }
import ./marker { Cause, Marker, Shading }
import ./proofs/lookahead
import ./proofs/scan { Scan }
import ./proofs/terrain { Shape, Terrain }
import ./proofs/turns { Route }
import ./rules { Marking, Position }
import ./search { Doors, Entry, Search, entry_cell, entry_time, is_from_door }
import ./story { Blame, Ending }
import ./tables { tabulate }

// The cells past the floor's border may hold what an earlier floor left there.
pub type Board {
  pub readonly width: Width = 1,
  pub readonly room_count: Size = 0,
  pub readonly level: Level = 1,
  pace: Pace = 1,
  pub readonly entrance: Cell = nowhere,
  pub readonly treasure: Cell = nowhere,
  pub readonly player: Cell = nowhere,
  pub readonly keys: [Cell; key_count] = [nowhere; key_count],
  pub readonly stencil: [Cell; 4]? = none,
  pub readonly turn: Size = 0,
  pub readonly kinds: [Kind; cell_count] = [Kind.rock; cell_count],
  pub readonly doors: Doors = [[nowhere; cell_count]; 4],
  rewired: [u8; cell_count] = [0; cell_count],  // a bit for each side changed ahead of the marker
  marker: BoardMarker = BoardMarker {},
  alarms: List<Shading> = [],  // what the barrier and the safepoints have shaded
  // What the cells and the marker stand for.
  heap: ProofOnly<Heap> = proof_only(Heap { width: 1, rooms: [], entrance: 0 }),
  marking: ProofOnly<Marking> = proof_only(Marking { is_marked: [], queue: [], doors_read: 0 }),
}

pub spec fn Board.shape(self) -> Shape { Shape { width: @width, room_count: @room_count } }

pub spec fn Board.position(self) -> Position {
  shape = @shape()
  Position {
    heap: @heap,
    marking: @marking,
    level: @level,
    pace: @pace,
    treasure: shape.room(@treasure),
    player: shape.room(@player),
    keys: [shape.door(@keys[0]), shape.door(@keys[1]), shape.door(@keys[2])],
    stencil: if @stencil is some(traced) { shape.doors(traced) } else { none },
    turn: @turn,
  }
}

// Whether the board really holds its position. A new one doesn't, until it's set up.
pub spec fn Board.is_faithful(self) -> Bool { @shows_heap() and @has_player() and @shows_marking() }

pub fn Board.new() -> Board { Board {} }

// A floor that hasn't been rewired, so that every door leads to the next cell.
pub data Layout {
  width: Width,
  height: Size,
  entrance: Cell,
  treasure: Cell,
  kinds: [Kind; cell_count] = [Kind.rock; cell_count],
  exits: [u8; cell_count] = [0; cell_count],  // a bit for each side that has a door
}

// Whether the entrance and the treasure are rooms of the floor, and every door joins two.
pub simd fn Layout.is_closed(self) -> Bool {
  claim if result { @joins_rooms() }

  simd512.enable()
  if @width > grid.max_width or @height > grid.max_height { return false }
  var is_room = [u8(0); cell_count], strays: u8 = 0
  (end, height) = (u16(grid.cells_used(@width) - stride), u16(@height))
  for cell in stride..cell_count - stride {
    invariant every at in 0..cell_count { is_room[at] == u8(at < cell and @has_room(at)) }

    is_on_floor = (u16(cell) < end) & (u16(cell) % stride < height)
    is_room[cell] = if is_on_floor & (Int(@kinds[cell]) != Int(Kind.rock)) { 1 } else { 0 }
  }

  for cell in stride..cell_count - stride {
    invariant if strays == 0 {
      every at in stride..cell { @has_sound_exits(at) }
    }

    (north, east) = (is_room[cell - 1], is_room[cell + stride])
    (south, west) = (is_room[cell + 1], is_room[cell - stride])
    sides = if is_room[cell] == 0 { 0 } else { north | (east <<% 1) | (south <<% 2) | (west <<% 3) }
    strays |= @exits[cell] & ~sides
  }

  strays == 0 and is_room[@entrance] == 1 and is_room[@treasure] == 1
}

// Begins a game on this floor, in place of whatever the board held.
pub simd fn Board.set_up(edit self, layout: Layout, level: Level, pace: Pace) {
  claim @is_faithful()
  claim @position() == Position.start(@heap, @shape().room(@treasure), level, pace)

  simd512.enable()
  if not layout.is_closed() { panic("a generated floor has a door to nowhere") }
  (@width, @room_count, @level, @pace) = (layout.width, layout.width * layout.height, level, pace)
  (@entrance, @treasure, @player) = (layout.entrance, layout.treasure, layout.entrance)
  (@keys, @stencil, @turn) = ([nowhere; key_count], none, 0)
  @alarms.clear()
  for block in 0..cell_count by block_size {
    invariant every at in 0..block { @kinds[at] == layout.kinds[at] }

    if block >= grid.cells_used(layout.width) { break }
    for k in 0..block_size {
      (@kinds[block + k], @rewired[block + k]) = (layout.kinds[block + k], 0)
    }

    for side in 0..4 {
      for k in 0..block_size {
        invariant every way in 0..4 {
          every at in 0..cell_count {
            if at < block + (if way < side { block_size } else if way == side { k } else { 0 }) {
              @doors[way][at] == layout.door(at, way)
            }
          }
        }

        has_door = u16(layout.exits[block + k]) & (u16(1) << side) != 0
        @doors[side][block + k] = if has_door { neighbours[side][block + k] } else { nowhere }
      }
    }
  }

  proof lays_out(layout, @terrain())
  @heap = proof_only(@terrain().heap(@entrance))
  @start_marking()
}

const neighbours: Doors = tabulate([[nowhere; cell_count]; 4], side => {
  tabulate([nowhere; cell_count], cell => Cell.of(cell + grid.offset(Side.all[side])) else nowhere)
})

// This is like an assignment, but only copies the part that the floor uses.
pub simd fn Board.copy_from(edit self, other: Board) {
  proved require other.is_faithful()
  claim @is_faithful() and @position() == other.position()

  simd512.enable()
  (@width, @room_count, @level, @pace) = (other.width, other.room_count, other.level, other.pace)
  (@entrance, @treasure, @player) = (other.entrance, other.treasure, other.player)
  (@keys, @stencil, @turn) = (other.keys, other.stencil, other.turn)
  @alarms.clear()
  @alarms.extend(other.alarms)
  used = grid.cells_used(other.width)
  grid.copy_blocks(edit @kinds, other.kinds, used)
  grid.copy_blocks(edit @rewired, other.rewired, used)
  for side in 0..4 { grid.copy_blocks(edit @doors[side], other.doors[side], used) }

  @marker.copy_from(other.marker, used)
  (@heap, @marking) = (other.heap, other.marking)
  proof copies(self, other)
}

// The marker's scan counts doorways and not turns, so it holds at any pace.
pub fn Board.set_pace(edit self, pace: Pace) {
  proved require @is_faithful()
  claim @is_faithful() and @position() == Position { ..(old self).position(), pace }

  @pace = pace
}

// Returns none for a game that's too large, or that has a reference into rock or a room that's
// queued twice. Only an edited save has those.
pub fn Board.of(state: Game) -> Board? {
  claim if result is some(made) { made.is_faithful() and made.position() == state.position() }

  floor = state.heap
  if floor.width > grid.max_width or floor.height() > grid.max_height { return none }
  if state.marker.marks.size != floor.rooms.size { return none }

  cells = cells_of(floor)
  var made = Board {
    width: floor.width,
    room_count: floor.rooms.size,
    level: state.level,
    pace: state.pace,
    entrance: try look_up(cells, floor.entrance),
    treasure: try look_up(cells, state.treasure),
    player: try look_up(cells, state.player),
    keys: try look_up_all(cells, state.keys),
    stencil: if state.stencil is some(traced) { try look_up_all(cells, traced) } else { none },
    turn: state.turn,
    heap: proof_only(floor),
    marking: proof_only(state.marker.marking()),
  }

  if made.copy_rooms(floor, cells) and made.resume_marking(state.marker, cells) {
    made
  } else {
    none
  }
}

// Returns each room's cell, or nowhere if it's rock.
inline fn cells_of(floor: Heap) -> [Cell; cell_count] {
  proved require shape_of(floor).fits()
  claim is_index(result, floor, floor.rooms.size)

  var cells = [nowhere; cell_count], x = 0, y = 0
  for id, room in floor.rooms {
    invariant 0 <= x < floor.width and 0 <= y and y * floor.width + x == id
    invariant is_index(cells, floor, id)

    if room.kind is not :rock { cells[id] = grid.cell_at(x, y) }
    (x, y) = if x + 1 == floor.width { (0, y + 1) } else { (x + 1, y) }
  }

  cells
}

// Returns false if a door leads into rock.
inline fn Board.copy_rooms(edit self, floor: Heap, cells: [Cell; cell_count]) -> Bool {
  proved require @shape() == shape_of(floor),
    @shape().fits(),
    is_index(cells, floor, floor.rooms.size)
  proved require has_rooms(@terrain(), floor, cells, 0)
  claim if result { @terrain().shows(floor) }

  for id, room in floor.rooms {
    invariant has_rooms(@terrain(), floor, cells, id)

    cell = cells[id]
    if cell == nowhere { continue }
    targets = look_up_all(cells, room.doors) else return false
    @kinds[cell] = room.kind
    for side in 0..4 {
      @doors[side][cell] = targets[side]
      @rewired[cell] |= u8(room.is_rewired[side]) << side
    }
  }

  true
}

inline fn look_up_all<n>(cells: [Cell; cell_count], doors: [Door; n]) -> [Cell; n]? {
  claim if result is some(targets) {
    every at in 0..n { look_up(cells, doors[at]) == targets[at] }
  }

  var targets = [nowhere; n]
  for at, door in doors { targets[at] = try look_up(cells, door) }
  targets
}

// Returns none for a door into rock, or off the floor.
fn look_up(cells: [Cell; cell_count], door: Door) -> Cell? {
  room = door else return nowhere
  cell = try cells.get(room)
  if cell == nowhere { none } else { cell }
}

pub fn Board.room(self, cell: Cell) -> RoomId {
  claim if @shape().has(cell) { result == @shape().room(cell) }

  (x, y) = grid.position(cell)
  RoomId(y * @width + x)
}

pub fn Board.door(self, room: Cell, side: Side) -> Cell { @doors[Int(side)][room] }

// Whether the room has an empty doorway on that side, with rock behind it.
pub fn Board.can_dig(self, room: Cell, side: Side) -> Bool {
  spec site = Int(room) + grid.offset(side)
  claim if @shape().fits() {
    result == (@door(room, side) == nowhere and @shape().has(site) and @kinds[site] is :rock)
  }

  cell = grid.beside(room, side)
  (x, y) = grid.position(cell)
  @door(room, side) == nowhere
    and @kinds[cell] is :rock
    and 0 <= x < @width
    and y * @width + x < @room_count
}

// Makes the move, and then gives the marker its turn.
pub inline fn Board.play(edit self, move: Move) {
  proved require @is_faithful()
  claim @is_faithful()
  claim if succeeds {
    (old self).position().refusal(move) is none and @position() == (old self).position().after(move)
  }

  claim if fails reason {
    (old self).position().refusal(move) == reason and identical(self, old self)
  }

  if @is_over() { fail Refusal.game_over }
  match move {
    :go(side) => {
      target = @door(@player, side)
      if target == nowhere { fail Refusal.no_door }
      @enter(target)
    }
    :wait => {}
    else => @act(move)
  }

  @turn += 1
  @run_marker()
}

// Plays the moves until the floor is over, and waits for that if they run out first.
pub fn Board.play_out(edit self, moves: [Move]) {
  spec end = (old self).position().end(moves)
  proved require @is_faithful()
  claim @is_faithful() and if succeeds { end == @position() } else { end is none }

  for at, move in moves {
    invariant @is_faithful() and @position().end(moves[at..]) == end

    if @is_over() { return }
    @play(move)
  }

  @wait_for_end()
}

// These are the moves that are rarer than walking and waiting.
fn Board.act(edit self, move: Move) {
  proved require @is_faithful(), not @position().is_over()
  claim @is_faithful()
  claim if succeeds {
    (old self).position().refusal(move) is none and @position() == (old self).position().acted(move)
  }

  claim if fails reason {
    (old self).position().refusal(move) == reason and identical(self, old self)
  }

  proof unfold @position().acted(move)
  match move {
    :go(_) | :wait => panic("`play` makes these itself")
    :home => @enter(@entrance)
    :cut_key(key, side) => @keys[key] = @existing_door(side)
    :trace => @stencil = @doors_of(@player)
    _ if @kinds[@player] is :sealed => fail Refusal.sealed
    :fit(key, side) if @door(@player, side) == nowhere => @store(side, @key(key), :fit, :fit)
    :fit(key, side) => @store(side, @key(key), :overwrite_old, :overwrite_new)
    :brick(side) => {
      _ = @existing_door(side)
      @store(side, nowhere, :brick, :brick)
    }
    :dig(key, side) => @dig(side, @key(key))
    :stamp => @stamp(@stencil else fail Refusal.blank_stencil)
    :swap(first, second) => {
      if first == second { fail Refusal.same_side }
      (first_door, second_door) = (@door(@player, first), @door(@player, second))
      @store(first, second_door, :swap, :swap)
      @store(second, first_door, :swap, :swap)
    }
  }
}

inline fn Board.doors_of(self, room: Cell) -> [Cell; 4] {
  [@doors[0][room], @doors[1][room], @doors[2][room], @doors[3][room]]
}

fn Board.existing_door(self, side: Side) -> Cell {
  if @door(@player, side) == nowhere { fail Refusal.no_door }
  @door(@player, side)
}

fn Board.key(self, key: game.Key) -> Cell {
  if @keys[key] == nowhere { fail Refusal.blank_key }
  @keys[key]
}

inline fn Board.enter(edit self, room: Cell) {
  proved require @is_faithful(), @terrain().is_room(room)
  claim @is_faithful() and @position() == (old self).position().entered(@shape().room(room))

  @player = room
  if @kinds[room] is :safepoint | :assist { @meet_hazard() }
}

fn Board.meet_hazard(edit self) {
  proved require @is_faithful(), @kinds[@player] is :safepoint | :assist
  claim @is_faithful() and @position() == (old self).position().entered(@shape().room(@player))

  if @kinds[@player] is :assist {
    for extra in 0..game.assist_turns {
      invariant @is_faithful() and @marking == (old @marking).after_turns(@heap, @pace, extra)

      @run_marker()
    }

    return
  }

  @show(@keys, proof_only(@position().keys))
  @show(@stencil else [nowhere; 4], proof_only(@position().stencil else [none; 4]))
}

// A safepoint sees these cells, which stand for those doors.
inline fn Board.show<n>(edit self, targets: [Cell; n], doors: ProofOnly<[Door; n]>) {
  proved require @is_faithful()
  proved require every at, target in targets {
    @terrain().is_target(target) and doors[at] == @shape().door(target)
  }

  claim @is_faithful() and @marking == (old @marking).shown(doors, n)

  for at, target in targets {
    invariant @is_faithful() and @marking == (old @marking).shown(doors, at)

    @raise_alarm(target, none)
  }
}

fn Board.stamp(edit self, traced: [Cell; 4]) {
  proved require @is_faithful(), every target in traced { @terrain().is_target(target) }
  claim @is_faithful() and @position() == (old self).position().stamped(@shape().doors(traced), 4)

  for at, side in Side.all { @store(side, traced[at], :stamp, :stamp) }
}

fn Board.dig(edit self, side: Side, onward: Cell) {
  proved require @is_faithful(), @terrain().is_room(onward)
  claim @is_faithful() and fails == ((old self).position().site(side) is none)
  claim if succeeds {
    @position() == (old self).position().dug(side, @shape().door(onward))
  }

  claim if fails { identical(self, old self) }

  proof terrain.neighbours_agree(@shape(), @player, side)
  if not @can_dig(@player, side) { fail Refusal.no_rock }
  cell = grid.beside(@player, side)
  @report(:dig, onward)
  @allocate(cell)
  @rewire(cell, side, onward)
  @rewire(@player, side, cell)
}

// Makes rock into a room that has no doors, and is born black.
fn Board.allocate(edit self, cell: Cell) {
  spec room = (old self).shape().room(cell)
  proved require @is_faithful(), @shape().has(cell), @kinds[cell] is :rock
  claim @is_faithful() and @terrain() == (old self).terrain().allocated(cell)
  claim @heap == rules.allocated(old @heap, room) and @marking == (old @marking).blackened(room)

  proof {
    terrain.shows_allocated(@terrain(), @heap, cell)
    lookahead.allocates(
      @marker.found.scan(),
      @terrain(),
      @treasure,
      @marker.doors_read,
      @marker.scanned,
      @marking,
      cell,
    )
  }

  @kinds[cell] = :plain
  @marker.allocate(cell)
  @heap = proof_only(rules.allocated(@heap, room))
  @marking = proof_only(@marking.blackened(room))
}

fn Board.store(edit self, side: Side, target: Cell, removal: Change, insertion: Change) {
  proved require @is_faithful(), @terrain().is_target(target)
  claim @is_faithful()
    and @position() == (old self).position().stored(side, @shape().door(target), removal, insertion)

  @report(removal, @door(@player, side))
  @report(insertion, target)
  @rewire(@player, side, target)
}

fn Board.rewire(edit self, room: Cell, side: Side, target: Cell) {
  proved require @is_faithful(), @terrain().is_room(room), @terrain().is_target(target)
  claim @is_faithful()
    and @heap == rules.rewired(old @heap, @shape().room(room), side, @shape().door(target))

  @forget_door(room, side)
  proof {
    terrain.shows_rewired(@terrain(), @heap, room, side, target)
    lookahead.survives_rewiring(
      @marker.found.scan(),
      @terrain(),
      @marker.doors_read,
      @marker.scanned,
      room,
      side,
      target,
    )
  }

  @heap = proof_only(rules.rewired(@heap, @shape().room(room), side, @shape().door(target)))
  @rewired[room] |= u8(@door(room, side) != target and not @has_passed(room, side)) << Int(side)
  @doors[Int(side)][room] = target
}

// The write barrier.
fn Board.report(edit self, change: Change, target: Cell) {
  proved require @is_faithful(), @terrain().is_target(target)
  claim @is_faithful()
    and @position() == (old self).position().reported(change, @shape().door(target))

  if barrier.watches(@level, change) { @raise_alarm(target, change) }
}

// Shades the room for the barrier, or with no change, for a safepoint.
inline fn Board.raise_alarm(edit self, target: Cell, change: Change?) {
  proved require @is_faithful(), @terrain().is_target(target)
  claim @is_faithful() and @position() == (old self).position().shaded(@shape().door(target))

  if target == nowhere or not @shade(target) { return }
  at = @room(@player)
  cause: Cause = if change is some(seen) { :barrier(seen, at) } else { :safepoint(at) }
  @alarms.push(Shading { room: @room(target), turn: @turn + 1, cause })
}

// A plain, fresh traversal from the entrance, which shares nothing with the marker.
fn Board.reaches_treasure(self) -> Bool {
  spec ground = @terrain()
  spec is_true = @shows_heap()
  claim if is_true { result == @heap.is_reachable(ground.shape.room(@treasure)) }

  var is_new = [true; cell_count], found = [nowhere; cell_count], size = 1, next = 0
  (is_new[nowhere], is_new[@entrance], found[0]) = (false, false, @entrance)
  while next < size and is_new[@treasure] {
    invariant 0 <= next <= size <= cell_count and not is_new[nowhere] and not is_new[@entrance]
    invariant if is_true {
      every at in 0..size { @is_reachable(found[at]) }
    }

    invariant every cell in 1..cell_count {
      is_new[cell] or any at in 0..size { found[at] == cell }
    }

    invariant every at in 0..next {
      every side in 0..4 { not is_new[@doors[side][found[at]]] }
    }

    proof if is_true { reaches_targets(self, found[next]) }
    size = add_new(edit found, size, edit is_new, @doors_of(found[next]))
    next += 1
  }

  proof if is_true and is_new[@treasure] {
    terrain.holds_all_reachable(ground, @heap, is_new, @treasure)
  }

  not is_new[@treasure]
}

// Adds the new targets to the first `size` of `found`, and returns how many that makes.
inline fn add_new(
  edit found: [Cell; cell_count],
  size: Int,
  edit is_new: [Bool; cell_count],
  targets: [Cell; 4],
) -> Int {
  claim size <= result <= cell_count and every at in 0..size { found[at] == (old found)[at] }
  claim every at in size..result { (old is_new)[found[at]] and targets.has(found[at]) }
  claim every cell in 0..cell_count {
    is_new[cell] == ((old is_new)[cell] and not targets.has(Cell(cell)))
  }

  claim every target in targets {
    if (old is_new)[target] {
      any at in size..result { found[at] == target }
    }
  }

  // Every target is stored, and only counted if it's new, since a branch couldn't be predicted.
  var were_new = [0; 4], count = 0
  for side in 0..4 {
    were_new[side] = Int(is_new[targets[side]])
    is_new[targets[side]] = false
  }

  edit added = found[size..size + 4]
  for side in 0..4 {
    added[count] = targets[side]
    count += were_new[side]
  }

  size + count
}

pub fn Board.outcome(self) -> Outcome {
  require @is_over()
  claim if @is_faithful() { @position().is_over() and result == @position().outcome() }

  if @marker.has_found(@treasure) { return :spotted }
  if @reaches_treasure() { :hidden } else { :swept }
}

// The blame is only known if the board has been played from its first turn.
pub fn Board.ending(self) -> Ending {
  require @is_over()
  claim if @is_faithful() {
    result.outcome == @position().outcome() and result.turn == @turn
  }

  outcome = @outcome()
  blame = if outcome is :spotted { @blame() } else { none }
  Ending { outcome, turn: @turn, width: @width, treasure: @room(@treasure), blame }
}

// Returns how the floor would end if the player did nothing more, and how many turns that takes.
pub fn forecast(state: Game) -> (Outcome, Int) {
  spec last = state.position().after_waiting()
  claim result.0 == last.outcome() and result.1 == last.turn - state.turn
  tested claim same as plain_forecast

  var idle = Board.of(state) else return plain_forecast(state)
  idle.wait_for_end()
  (idle.outcome(), idle.turn - state.turn)
}

fn plain_forecast(state: Game) -> (Outcome, Int) {
  idle = state.after_waiting()
  (idle.outcome() else panic("waiting ends the floor"), idle.turn - state.turn)
}
