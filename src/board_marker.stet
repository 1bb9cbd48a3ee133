// A Board's marker. It scans ahead of where it really is, in a tight loop that knows nothing of
// turns, so a turn only has to move a counter. When the player does something that changes what
// the marker will find, the scan is taken back to that point.
part of board

// This is later than any doorway's number.
const not_yet = 30_000

// How many doorways a scan goes past those that are needed now.
const look_ahead = 96

type Doorway = Int where 0 <= it <= not_yet

type BoardMarker {
  doors_read: Doorway = 0,
  scanned: Doorway = 0,
  ends_at: Doorway = not_yet,  // the floor is over once this many have been read
  next_hall: Size = 0,
  // These two include what the scan has found ahead of the marker.
  found: Search = Search.new(),
  rooms: Progress = Progress {},
}

// The rooms that the scan has started on.
type Progress {
  first_doorway: [i16; cell_count] = [not_yet; cell_count],  // negative if it's born black
  halls: [u16; cell_count] = [not_yet; cell_count],  // their first doorways, and then not_yet
  hall_count: Size = 0,
}

fn BoardMarker.has_found(self, room: Cell) -> Bool { not @found.is_new[room] }

fn BoardMarker.allocate(edit self, room: Cell) {
  @found.is_new[room] = false
  @rooms.first_doorway[room] = -4
}

inline fn Progress.begin_room(edit self, room: Cell, place: Int, kind: Kind) {
  @first_doorway[room] = i16(4 * place)
  if kind is :hall {
    @halls[@hall_count] = u16(4 * place)
    @hall_count += 1
    @halls[@hall_count] = not_yet
  }
}

inline fn BoardMarker.copy_from(edit self, other: BoardMarker, cells_used: Int) {
  claim @is_copy(other, cells_used)

  (@doors_read, @scanned, @ends_at) = (other.doors_read, other.scanned, other.ends_at)
  (@next_hall, @rooms.hall_count) = (other.next_hall, other.rooms.hall_count)
  @found.copy_from(other.found)
  grid.copy_blocks(edit @rooms.first_doorway, other.rooms.first_doorway, cells_used)
  grid.copy_blocks(edit @rooms.halls, other.rooms.halls, other.rooms.hall_count + 1)
}

inline fn Board.start_marking(edit self) {
  proved require @shows_heap()
  claim @shows_marking() and @marking == Position.start(@heap, 0, @level, @pace).marking

  edit state = @marker
  (state.doors_read, state.scanned, state.ends_at) = (0, 0, not_yet)
  (state.next_hall, state.rooms.hall_count, state.rooms.halls[0]) = (0, 0, not_yet)
  state.rooms.first_doorway.fill(not_yet)
  state.found.clear()
  state.found.place(@entrance, 0)
  @marking = proof_only(Position.start(@heap, 0, @level, @pace).marking)
  @look_for_end()
}

// Takes up where a Game's marker is. `cells` has each room's cell. Returns false if the marker
// isn't one that play could lead to.
fn Board.resume_marking(edit self, plain: Marker, cells: [Cell; cell_count]) -> Bool {
  proved require @shows_heap(), is_index(cells, @heap, @room_count), @marker == BoardMarker {}
  proved require @marking == plain.marking(), plain.marks.size == @room_count
  claim if result { @shows_marking() }

  @marker.found.clear()
  for place, shading in plain.queue {
    invariant @marker.has_resumed(@terrain(), plain, place)
    invariant @marker.has_marks(@shape(), plain, place, 0)

    cell = look_up(cells, shading.room) else return false
    if plain.marks[shading.room] != :queued(u16(place)) { return false }
    @marker.found.place(cell, 0)
    if 4 * place < plain.doors_read { @marker.rooms.begin_room(cell, place, @kinds[cell]) }
    if 4 * place + 4 <= plain.doors_read { @marker.next_hall = @marker.rooms.hall_count }
  }

  for room, mark in plain.marks {
    invariant @marker.has_resumed(@terrain(), plain, plain.queue.size)
    invariant @marker.has_marks(@shape(), plain, plain.queue.size, room)

    if mark is not :born_black { continue }
    if cells[room] == nowhere or cells[room] == @treasure { return false }
    @marker.allocate(cells[room])
  }

  (@marker.doors_read, @marker.scanned) = (plain.doors_read, plain.doors_read)
  @look_for_end()
  true
}

pub fn Board.is_over(self) -> Bool {
  claim if @is_faithful() { result == @position().is_over() }

  proof if @is_faithful() {
    turns.ends_together(
      @marker.found.scan(),
      @terrain(),
      @treasure,
      @marking,
      @marker.doors_read,
      @marker.scanned,
    )
  }

  @marker.doors_read >= @marker.ends_at
}

// Whether the marker is finished with this doorway, and won't look at it again.
pub fn Board.has_passed(self, room: Cell, side: Side) -> Bool {
  Int(@marker.rooms.first_doorway[room]) + Int(side) < @marker.doors_read
}

// A turn reads `pace` doorways, or stops early after one in a hall.
inline fn Board.run_marker(edit self) {
  proved require @is_faithful()
  claim @is_faithful() and @position() == (old self).position().marked_on()

  goal = @marker.doors_read + @pace
  if goal > @marker.scanned and @marker.ends_at == not_yet { @scan(goal + look_ahead) }

  spec before = self
  edit state = @marker
  hall = Int(state.rooms.halls[state.next_hall])
  state.doors_read = min(min(goal, state.scanned), max(hall, state.doors_read) + 1)
  state.next_hall += Int(state.doors_read == hall + 4)
  proof takes_turn(before, state)
  @marking = proof_only(@marking.after_turn(@heap, @pace))
}

// Returns how many turns of waiting would end the floor.
pub fn Board.turns_left(edit self) -> Size {
  proved require @is_faithful()
  claim @is_faithful() and @position() == (old self).position()
  claim @marker.ends_at != not_yet and result == @position().after_waiting().turn - @turn

  if @marker.ends_at == not_yet { @scan(not_yet) }
  end = @marker.ends_at
  proof waits(self)
  if @marker.doors_read >= end { return 0 }
  @marker.rooms.count_turns(@marker.next_hall, @marker.doors_read, end, @pace, proof_only(@route()))
}

// Returns how many turns it takes to read from one doorway to another.
inline fn Progress.count_turns(
  self,
  next_hall: Size,
  start: Doorway,
  end: Doorway,
  pace: Pace,
  route: ProofOnly<Route>,
) -> Size {
  proved require start < end, @has_next_hall(next_hall, start)
  proved require @lists_halls(route, end)
  claim result == route.turns(start, pace, end)

  var at: Int = start, count = 0
  for next in next_hall..@hall_count {
    invariant start <= at <= end
      and count + route.turns(at, pace, end) == route.turns(start, pace, end)
    invariant at == end or @has_next_hall(next, at)

    hall = Int(@halls[next])
    if hall >= end or at >= end { break }
    (entered, left) = (max(at, hall), min(hall + 4, end))
    proof {
      turns.turns_to_hall(route, at, pace, entered, end)
      turns.turns_in_hall(route, entered + 1, pace, left, end)
    }

    count += (entered - at) / pace + left - entered
    at = left
  }

  proof turns.turns_past_halls(route, at, pace, end)
  count + max(end - at, 0).ceil_div(pace)
}

pub fn Board.wait_for_end(edit self) {
  proved require @is_faithful()
  claim @is_faithful() and @position() == (old self).position().after_waiting()

  left = @turns_left()
  proof waits(self)
  @marking = proof_only(@position().after_waiting().marking)
  @turn += left
  @marker.doors_read = max(@marker.doors_read, @marker.ends_at)
  @marker.next_hall = @marker.rooms.hall_count
}

// Scans up to that doorway, or until the floor's end is known.
fn Board.scan(edit self, until: Int) {
  proved require @is_faithful(), @marker.ends_at == not_yet
  claim @is_faithful() and @marker.doors_read == old @marker.doors_read
  claim @marker.scanned >= until or @marker.ends_at != not_yet

  spec ground = @terrain()
  edit state = @marker
  while state.scanned % 4 != 0 {
    proof reads_on(
      state.rooms,
      state.found.scan(),
      ground,
      @treasure,
      @marking,
      state.doors_read,
      state.scanned,
    )
    state.found.read_doorway(@doors, state.scanned)
    state.scanned += 1
  }

  var next = state.scanned / 4
  for place in state.scanned / 4..min(until / 4 + 1, cell_count) {
    spec seen = state.found.scan()

    invariant next == place
    invariant lookahead.is_lookahead(seen, ground, state.doors_read, 4 * next)
    invariant lookahead.agrees(seen, ground.shape, @treasure, state.doors_read, @marking)
    invariant state.rooms.has_doorways(seen, ground.shape, next)
    invariant state.rooms.has_halls(Route.of(seen, ground), next)

    // Finding more halls doesn't change which one the marker meets next.
    invariant state.rooms.has_next_hall(state.next_hall, state.doors_read)

    if place >= state.found.size or state.has_found(@treasure) { break }
    room = entry_cell(state.found.queue[place])
    state.rooms.begin_room(room, place, @kinds[room])
    proof reads_room(
      state.rooms,
      state.found.scan(),
      ground,
      @treasure,
      @marking,
      state.doors_read,
      place,
    )
    state.found.read_room(@doors, place)
    next = place + 1
  }

  state.scanned = 4 * next

  @look_for_end()
}

fn Board.look_for_end(edit self) {
  proved require @marker.is_true(@terrain(), @treasure, @marking), @marker.ends_at == not_yet
  claim @marker.knows_end(@treasure)

  if @marker.has_found(@treasure) {
    @marker.ends_at = entry_time(@treasure_entry())
  } else if @marker.scanned == 4 * @marker.found.size {
    @marker.ends_at = @marker.scanned
  }
}

fn Board.treasure_entry(self) -> Entry {
  claim any find in @marker.found.scan().queue {
    find.cell == @treasure and find.time == entry_time(result)
  }

  @marker.found.queue[..@marker.found.size].last_where(entry => entry_cell(entry) == @treasure)
    else panic("the treasure has been found")
}

// Forgets what the scan found at this doorway and the later ones.
fn Board.rewind(edit self, doorway: Doorway) {
  proved require @is_faithful(), doorway >= @marker.doors_read
  claim @is_faithful() and @marker.scanned == min(old @marker.scanned, doorway)

  edit state = @marker
  if doorway >= state.scanned { return }
  state.rooms.forget_doorways(state.found, doorway.ceil_div(4), state.scanned.ceil_div(4))
  state.rooms.forget_halls(doorway)
  state.found.rewind(doorway)
  state.scanned = doorway
  if not state.has_found(@treasure) { state.ends_at = not_yet }
  proof rewinds(old self, state, doorway)
}

// These are for the rooms at some places in the queue.
inline fn Progress.forget_doorways(edit self, found: Search, first: Size, end: Size) {
  claim @has_forgotten(old self, found, first, end)

  for place in first..end { @first_doorway[entry_cell(found.queue[place])] = not_yet }
}

inline fn Progress.forget_halls(edit self, doorway: Doorway) {
  proved require @hall_count < cell_count, @halls[@hall_count] == not_yet
  claim @has_dropped(old self, doorway) and (@hall_count == 0 or @halls[@hall_count - 1] < doorway)

  while @hall_count > 0 and @halls[@hall_count - 1] >= doorway {
    @hall_count -= 1
    @halls[@hall_count] = not_yet
  }
}

// Call this before a door changes.
fn Board.forget_door(edit self, room: Cell, side: Side) {
  proved require @is_faithful()
  claim @is_faithful() and every place, find in @marker.found.scan().queue {
    if find.cell == room {
      not (@marker.doors_read <= 4 * place + Int(side) < @marker.scanned)
    }
  }

  doorway = Int(@marker.rooms.first_doorway[room]) + Int(side)
  if @marker.doors_read <= doorway < @marker.scanned { @rewind(doorway) }
}

// Turns a white room grey now, and returns whether it was white.
fn Board.shade(edit self, room: Cell) -> Bool {
  proved require @is_faithful(), @terrain().is_room(room)
  claim @is_faithful() and @position() == (old self).position().shaded(@shape().room(room))

  if not @has_passed(room, :north) { @rewind(@marker.doors_read) }
  spec before = self
  edit state = @marker
  was_white = not state.has_found(room)
  if was_white {
    if not state.has_found(@treasure) {
      state.ends_at = if room == @treasure { state.doors_read } else { not_yet }
    }

    state.found.place(room, state.doors_read)
  }

  proof lookahead.shades(
    before.marker.found.scan(),
    before.terrain(),
    @treasure,
    state.doors_read,
    state.scanned,
    @marking,
    room,
  )
  @marking = proof_only(@marking.shaded(@shape().room(room)))
  was_white
}

// Sets `moves` to the walk that the marker's scan took to the treasure's door. The player
// mustn't have done anything yet.
pub fn Board.trace_approach(self, edit moves: List<Move>) {
  moves.clear()
  _ = @marker.found.trace_back(@marker.found.source(@treasure_entry()).0, edit moves)
  moves.reverse()
}

fn Board.is_rewired(self, room: Cell, side: Side) -> Bool { @rewired[room] >> Int(side) & 1 == 1 }

simd fn Board.has_rewired(self) -> Bool {
  var sides: u8 = 0
  for each in @rewired[..grid.cells_used(@width)] { sides |= each }
  sides != 0
}

// Follows the treasure's trail back to where it began, if the player may have had a part in it.
fn Board.blame(self) -> Blame {
  last = @treasure_entry()
  var first = last, followed: (RoomId, Side)? = none
  has_meddled = not @alarms.is_empty() or @has_rewired()
  while has_meddled and is_from_door(first) {
    (holder, side) = @marker.found.source(first)
    from = entry_cell(holder)
    if followed is none and @is_rewired(from, side) { followed = (@room(from), side) }
    first = holder
  }

  began = @room(entry_cell(first))
  origin = @alarms.first_where(alarm => alarm.room == began)
    else Shading { room: @room(@entrance), turn: 0, cause: :root }
  if not is_from_door(last) { return Blame { first: origin, last: origin, followed } }

  (holder, side) = @marker.found.source(last)
  from = entry_cell(holder)
  cause = Cause.door(@room(from), side, @is_rewired(from, side))
  Blame { first: origin, last: Shading { room: @room(@treasure), turn: @turn, cause }, followed }
}
