// A Board's marker. It scans ahead of where it really is, in a tight loop that knows nothing of
// turns, so a turn only has to move a counter. When the player does something that changes what
// the marker will find, the scan is taken back to that point.
//
// Doorways are numbered in the order that they're read, four to each room in the queue.
part of board

// This is later than any doorway's number.
const not_yet = 30_000

// How many doorways a scan goes past those that are needed now.
const look_ahead = 96

// A room in the queue. The low 15 bits are its cell, the next is set if it came from an alarm and
// not through a door, and the top 16 are how many doorways have been read when it's shaded.
type Entry = u32

const alarm_bit: Entry = 1 << 15

fn entry_cell(entry: Entry) -> Cell { Cell(entry & (alarm_bit - 1)) }
fn entry_time(entry: Entry) -> Int { Int(entry >> 16) }

type Doorway = Int where 0 <= it <= not_yet

type Forecast {
  doors_read: Doorway = 0,
  scanned: Doorway = 0,
  ends_at: Doorway = not_yet,  // the floor is over once this many have been read
  queue_size: Size = 0,
  hall_count: Size = 0,
  next_hall: Size = 0,
  // These four include what's only been forecast.
  queue: [Entry; cell_count] = [0; cell_count],
  is_white: [Bool; cell_count] = [true; cell_count],
  first_doorway: [i16; cell_count] = [not_yet; cell_count],  // negative if it's born black
  halls: [u16; cell_count] = [not_yet; cell_count],          // their first doorways, in order
}

fn Forecast.has_found(self, room: Cell) -> Bool { not @is_white[room] }

fn Forecast.push(edit self, entry: Entry) {
  @queue[@queue_size] = entry
  @queue_size += 1
  @is_white[entry_cell(entry)] = false
}

fn Forecast.allocate(edit self, room: Cell) {
  @is_white[room] = false
  @first_doorway[room] = -4
}

inline fn Forecast.begin_room(edit self, room: Cell, doorway: Int, kind: Kind) {
  @first_doorway[room] = i16(doorway)
  if kind is :hall {
    @halls[@hall_count] = u16(doorway)
    @hall_count += 1
  }
}

// Takes up where a Game's marker is. `cells` has each room's cell. Returns false if the marker
// isn't one that play could lead to.
fn Board.resume_marking(edit self, plain: marker.Marker, cells: [Cell; cell_count]) -> Bool {
  @marker.is_white[nowhere] = false
  for place, shading in plain.queue {
    cell = look_up(cells, shading.room) else return false
    if plain.marks[shading.room] != :queued(u16(place)) { return false }
    @marker.push(Entry(cell))
    if 4 * place < plain.doors_read { @marker.begin_room(cell, 4 * place, @kinds[cell]) }
    if 4 * place + 4 <= plain.doors_read { @marker.next_hall = @marker.hall_count }
  }

  for room, mark in plain.marks {
    if mark is :born_black and cells[room] != nowhere { @marker.allocate(cells[room]) }
  }

  (@marker.doors_read, @marker.scanned) = (plain.doors_read, plain.doors_read)
  @look_for_end()
  true
}

pub fn Board.is_over(self) -> Bool { @marker.doors_read >= @marker.ends_at }

// Whether the marker is finished with this doorway, and won't look at it again.
pub fn Board.has_passed(self, room: Cell, side: Side) -> Bool {
  Int(@marker.first_doorway[room]) + Int(side) < @marker.doors_read
}

// A turn reads `pace` doorways, or stops early after one in a hall.
inline fn Board.run_marker(edit self) {
  goal = @marker.doors_read + @pace
  if goal > @marker.scanned and @marker.ends_at == not_yet { @scan(goal + look_ahead) }

  edit state = @marker
  hall = Int(state.halls[state.next_hall])
  state.doors_read = min(min(goal, state.scanned), max(hall, state.doors_read) + 1)
  state.next_hall += Int(state.doors_read == hall + 4)
}

// Returns how many turns of waiting would end the floor.
pub fn Board.turns_left(edit self) -> Size {
  if @marker.ends_at == not_yet { @scan(not_yet) }
  end = @marker.ends_at
  var at = @marker.doors_read, turns = 0
  for hall in @marker.halls[@marker.next_hall..@marker.hall_count] {
    if hall >= end or at >= end { break }
    (entered, left) = (max(at, hall), min(Int(hall) + 4, end))
    turns += (entered - at) / @pace + left - entered
    at = left
  }

  turns + max(end - at, 0).ceil_div(@pace)
}

pub fn Board.wait_for_end(edit self) {
  @turn += @turns_left()
  @marker.doors_read = max(@marker.doors_read, @marker.ends_at)
}

// Scans up to that doorway, or until the floor's end is known.
fn Board.scan(edit self, until: Int) {
  edit state = @marker
  while state.scanned % 4 != 0 {
    target = @doors[state.scanned % 4][entry_cell(state.queue[state.scanned / 4])]
    state.scanned += 1
    if state.is_white[target] { state.push(Entry(state.scanned) << 16 | target) }
  }

  // A door's target is always stored, and only counted if it's white, to avoid a branch.
  (treasure, last) = (@treasure, until / 4)
  var place = state.scanned / 4, size = state.queue_size
  while place < size and place <= last and state.is_white[treasure] {
    room = entry_cell(state.queue[place])
    state.begin_room(room, 4 * place, @kinds[room])
    targets = [@doors[0][room], @doors[1][room], @doors[2][room], @doors[3][room]]
    var were_white = [0; 4]
    for side in 0..4 {
      were_white[side] = Int(state.is_white[targets[side]])
      state.is_white[targets[side]] = false
    }

    for side in 0..4 {
      state.queue[size] = Entry((4 * place + side + 1) << 16) + targets[side]
      size += were_white[side]
    }

    place += 1
  }

  (state.scanned, state.queue_size) = (4 * place, size)
  @look_for_end()
}

fn Board.look_for_end(edit self) {
  if @marker.has_found(@treasure) {
    @marker.ends_at = entry_time(@treasure_entry())
  } else if @marker.scanned == 4 * @marker.queue_size {
    @marker.ends_at = @marker.scanned
  }
}

// A treasure that's born black isn't in the queue, and is spotted from the start.
fn Board.treasure_entry(self) -> Entry {
  @marker.queue[..@marker.queue_size].last_where(entry => entry_cell(entry) == @treasure)
    else Entry(@treasure)
}

// Forgets what was forecast for this doorway and the later ones.
fn Board.rewind(edit self, doorway: Doorway) {
  edit state = @marker
  if doorway >= state.scanned { return }
  for entry in state.queue[doorway.ceil_div(4)..state.scanned.ceil_div(4)] {
    state.first_doorway[entry_cell(entry)] = not_yet
  }

  var size = state.queue_size
  while entry_time(state.queue[size - 1]) > doorway {
    size -= 1
    state.is_white[entry_cell(state.queue[size])] = true
  }

  while state.hall_count > 0 and state.halls[state.hall_count - 1] >= doorway {
    state.hall_count -= 1
    state.halls[state.hall_count] = not_yet
  }

  (state.scanned, state.queue_size) = (doorway, size)
  if state.is_white[@treasure] { state.ends_at = not_yet }
}

// Call this before a door changes.
fn Board.forget_door(edit self, room: Cell, side: Side) {
  doorway = Int(@marker.first_doorway[room]) + Int(side)
  if @marker.doors_read <= doorway < @marker.scanned { @rewind(doorway) }
}

// Turns a white room grey now, and returns whether it was white.
fn Board.shade(edit self, room: Cell) -> Bool {
  if @has_passed(room, :north) { return false }
  @rewind(@marker.doors_read)
  if @marker.has_found(room) { return false }

  @marker.push(Entry(@marker.doors_read) << 16 | alarm_bit | room)
  if room == @treasure { @marker.ends_at = @marker.doors_read }
  true
}

// Returns the room and the side whose door led the marker to this entry.
fn Board.source(self, entry: Entry) -> (Entry, Side) {
  doorway = entry_time(entry) - 1
  (@marker.queue[doorway / 4], Side.all[doorway % 4])
}

fn is_from_door(entry: Entry) -> Bool { entry & alarm_bit == 0 and entry_time(entry) > 0 }

// Sets `moves` to the walk that the marker is forecast to take to the treasure's door. The player
// mustn't have done anything yet.
pub fn Board.trace_approach(self, edit moves: List<Move>) {
  moves.clear()
  var entry = @source(@treasure_entry()).0
  while is_from_door(entry) {
    (before, side) = @source(entry)
    moves.push(:go(side))
    entry = before
  }

  moves.reverse()
}

// Returns the first and last steps of the treasure's trail.
fn Board.blame(self) -> (Shading, Shading) {
  last = @treasure_entry()
  var first = last
  while not @alarms.is_empty() and is_from_door(first) { first = @source(first).0 }

  began = @room(entry_cell(first))
  origin = @alarms.first_where(alarm => alarm.room == began)
    else Shading { room: @room(@entrance), turn: 0, cause: :root }
  if not is_from_door(last) { return (origin, origin) }

  (holder, side) = @source(last)
  from = entry_cell(holder)
  is_rewired = @rewired[from] >> Int(side) & 1 == 1
  (
    origin,
    Shading { room: @room(@treasure), turn: @turn, cause: :door(@room(from), side, is_rewired) },
  )
}
