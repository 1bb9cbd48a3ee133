// A Board's marker. It scans ahead of where it really is, in a tight loop that knows nothing of
// turns, so a turn only has to move a counter. When the player does something that changes what
// the marker will find, the scan is taken back to that point.
part of board

// This is later than any doorway's number.
const not_yet = 30_000

// How many doorways a scan goes past those that are needed now.
const look_ahead = 96

type Doorway = Int where 0 <= it <= not_yet

type Forecast {
  doors_read: Doorway = 0,
  scanned: Doorway = 0,
  ends_at: Doorway = not_yet,  // the floor is over once this many have been read
  next_hall: Size = 0,
  // These two include what's only been forecast.
  found: Search = Search.new(),
  rooms: Progress = Progress {},
}

// The rooms that the scan has started on.
type Progress {
  first_doorway: [i16; cell_count] = [not_yet; cell_count],  // negative if it's born black
  halls: [u16; cell_count] = [not_yet; cell_count],  // their first doorways, and then not_yet
  hall_count: Size = 0,
}

fn Forecast.has_found(self, room: Cell) -> Bool { not @found.is_new[room] }

fn Forecast.allocate(edit self, room: Cell) {
  @found.is_new[room] = false
  @rooms.first_doorway[room] = -4
}

inline fn Progress.begin_room(edit self, room: Cell, place: Int, kind: Kind) {
  @first_doorway[room] = i16(4 * place)
  if kind is :hall {
    @halls[@hall_count] = u16(4 * place)
    @hall_count += 1
    @halls[@hall_count] = not_yet
  }
}

inline fn Forecast.copy_from(edit self, other: Forecast, cells_used: Int) {
  (@doors_read, @scanned, @ends_at) = (other.doors_read, other.scanned, other.ends_at)
  (@next_hall, @rooms.hall_count) = (other.next_hall, other.rooms.hall_count)
  @found.copy_from(other.found)
  grid.copy_blocks(edit @rooms.first_doorway, other.rooms.first_doorway, cells_used)
  grid.copy_blocks(edit @rooms.halls, other.rooms.halls, other.rooms.hall_count + 1)
}

inline fn Board.start_marking(edit self) {
  edit state = @marker
  (state.doors_read, state.scanned, state.ends_at) = (0, 0, not_yet)
  (state.next_hall, state.rooms.hall_count, state.rooms.halls[0]) = (0, 0, not_yet)
  state.rooms.first_doorway.fill(not_yet)
  state.found.restart(_ => true)
  state.found.place(@entrance, 0)
  @look_for_end()
}

// Takes up where a Game's marker is. `cells` has each room's cell. Returns false if the marker
// isn't one that play could lead to.
fn Board.resume_marking(edit self, plain: marker.Marker, cells: [Cell; cell_count]) -> Bool {
  for place, shading in plain.queue {
    cell = look_up(cells, shading.room) else return false
    if plain.marks[shading.room] != :queued(u16(place)) { return false }
    @marker.found.place(cell, 0)
    if 4 * place < plain.doors_read { @marker.rooms.begin_room(cell, place, @kinds[cell]) }
    if 4 * place + 4 <= plain.doors_read { @marker.next_hall = @marker.rooms.hall_count }
  }

  for room, mark in plain.marks {
    if mark is not :born_black or cells[room] == nowhere { continue }
    if cells[room] == @treasure { return false }
    @marker.allocate(cells[room])
  }

  (@marker.doors_read, @marker.scanned) = (plain.doors_read, plain.doors_read)
  @look_for_end()
  true
}

pub fn Board.is_over(self) -> Bool { @marker.doors_read >= @marker.ends_at }

// Whether the marker is finished with this doorway, and won't look at it again.
pub fn Board.has_passed(self, room: Cell, side: Side) -> Bool {
  Int(@marker.rooms.first_doorway[room]) + Int(side) < @marker.doors_read
}

// A turn reads `pace` doorways, or stops early after one in a hall.
inline fn Board.run_marker(edit self) {
  goal = @marker.doors_read + @pace
  if goal > @marker.scanned and @marker.ends_at == not_yet { @scan(goal + look_ahead) }

  edit state = @marker
  hall = Int(state.rooms.halls[state.next_hall])
  state.doors_read = min(min(goal, state.scanned), max(hall, state.doors_read) + 1)
  state.next_hall += Int(state.doors_read == hall + 4)
}

// Returns how many turns of waiting would end the floor.
pub fn Board.turns_left(edit self) -> Size {
  if @marker.ends_at == not_yet { @scan(not_yet) }
  end = @marker.ends_at
  var at = @marker.doors_read, turns = 0
  for hall in @marker.rooms.halls[@marker.next_hall..@marker.rooms.hall_count] {
    if hall >= end or at >= end { break }
    (entered, left) = (max(at, hall), min(Int(hall) + 4, end))
    turns += (entered - at) / @pace + left - entered
    at = left
  }

  turns + max(end - at, 0).ceil_div(@pace)
}

pub fn Board.wait_for_end(edit self) {
  @turn += @turns_left()
  @marker.doors_read = max(@marker.doors_read, @marker.ends_at)
}

// Scans up to that doorway, or until the floor's end is known.
fn Board.scan(edit self, until: Int) {
  edit state = @marker
  while state.scanned % 4 != 0 {
    state.found.read_doorway(@doors, state.scanned)
    state.scanned += 1
  }

  var next = state.scanned / 4
  for place in state.scanned / 4..min(until / 4 + 1, cell_count) {
    if place >= state.found.size or state.has_found(@treasure) { break }
    room = entry_cell(state.found.queue[place])
    state.rooms.begin_room(room, place, @kinds[room])
    state.found.read_room(@doors, place)
    next = place + 1
  }

  state.scanned = 4 * next

  @look_for_end()
}

fn Board.look_for_end(edit self) {
  if @marker.has_found(@treasure) {
    @marker.ends_at = entry_time(@treasure_entry())
  } else if @marker.scanned == 4 * @marker.found.size {
    @marker.ends_at = @marker.scanned
  }
}

fn Board.treasure_entry(self) -> Entry {
  @marker.found.queue[..@marker.found.size].last_where(entry => entry_cell(entry) == @treasure)
    else panic("the treasure has been found")
}

// Forgets what was forecast for this doorway and the later ones.
fn Board.rewind(edit self, doorway: Doorway) {
  edit state = @marker
  if doorway >= state.scanned { return }
  for entry in state.found.queue[doorway.ceil_div(4)..state.scanned.ceil_div(4)] {
    state.rooms.first_doorway[entry_cell(entry)] = not_yet
  }

  state.found.rewind(doorway)
  while state.rooms.hall_count > 0 and state.rooms.halls[state.rooms.hall_count - 1] >= doorway {
    state.rooms.hall_count -= 1
    state.rooms.halls[state.rooms.hall_count] = not_yet
  }

  state.scanned = doorway
  if not state.has_found(@treasure) { state.ends_at = not_yet }
}

// Call this before a door changes.
fn Board.forget_door(edit self, room: Cell, side: Side) {
  doorway = Int(@marker.rooms.first_doorway[room]) + Int(side)
  if @marker.doors_read <= doorway < @marker.scanned { @rewind(doorway) }
}

// Turns a white room grey now, and returns whether it was white.
fn Board.shade(edit self, room: Cell) -> Bool {
  if @has_passed(room, :north) { return false }
  @rewind(@marker.doors_read)
  if @marker.has_found(room) { return false }

  @marker.found.place(room, @marker.doors_read)
  if room == @treasure { @marker.ends_at = @marker.doors_read }
  true
}

// Sets `moves` to the walk that the marker is forecast to take to the treasure's door. The player
// mustn't have done anything yet.
pub fn Board.trace_approach(self, edit moves: List<Move>) {
  moves.clear()
  _ = @marker.found.trace_back(@marker.found.source(@treasure_entry()).0, edit moves)
  moves.reverse()
}

// Returns the first and last steps of the treasure's trail.
fn Board.blame(self) -> (Shading, Shading) {
  last = @treasure_entry()
  var first = last
  while not @alarms.is_empty() and is_from_door(first) { first = @marker.found.source(first).0 }

  began = @room(entry_cell(first))
  origin = @alarms.first_where(alarm => alarm.room == began)
    else Shading { room: @room(@entrance), turn: 0, cause: :root }
  if not is_from_door(last) { return (origin, origin) }

  (holder, side) = @marker.found.source(last)
  from = entry_cell(holder)
  is_rewired = @rewired[from] >> Int(side) & 1 == 1
  (
    origin,
    Shading { room: @room(@treasure), turn: @turn, cause: :door(@room(from), side, is_rewired) },
  )
}
