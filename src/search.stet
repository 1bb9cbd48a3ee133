// A breadth-first search through doors, for the fast marker and the fast planner. The verdict has
// its own traversal, `Board.reaches_treasure`, so that it shares nothing with the marker.
//
// Doorways are numbered in the order that they're read, four to each room in the queue.
import ./game { Move }
import ./grid { Cell, cell_count, nowhere }
import ./heap { Side }
import ./proofs/scan { Find, Scan }
import ./tables { tabulate }

// For each side, where every cell's door leads.
pub type Doors = [[Cell; cell_count]; 4]

// A room in the queue. The low 15 bits are its cell, the next is set if it was put there and not
// found through a door, and the top 16 are how many doorways had been read by then.
pub type Entry = u32

const placed_bit: Entry = 1 << 15

pub spec fn unpacked(entry: Entry) -> Find {
  Find { cell: Int(entry) % (1 << 15), time: Int(entry) / (1 << 16) }
}

pub fn entry_cell(entry: Entry) -> Cell { Cell(entry & (placed_bit - 1)) }
pub fn entry_time(entry: Entry) -> Int { Int(entry >> 16) }
pub fn is_from_door(entry: Entry) -> Bool { entry & placed_bit == 0 }

pub type Search {
  pub readonly size: Size = 0,
  pub readonly queue: [Entry; cell_count] = [0; cell_count],
  pub is_new: [Bool; cell_count] = all_but_nowhere,
}
  claim @size <= cell_count

pub spec fn Search.scan(self) -> Scan {
  Scan { queue: @queue[..@size].map(entry => unpacked(entry)), is_new: @is_new }
}

const all_but_nowhere = tabulate([true; cell_count], cell => cell != nowhere)

pub inline fn Search.new() -> Search { Search {} }

pub inline fn Search.clear(edit self) {
  claim @size == 0 and every cell in 0..cell_count { @is_new[cell] == (cell != nowhere) }

  @size = 0
  @is_new.fill(true)
  @is_new[nowhere] = false
}

// Empties the queue, and makes the search keep out of the cells that `is_open` rejects.
pub inline fn Search.restart(edit self, is_open: fn(Int) -> Bool) {
  @size = 0
  for cell in 0..cell_count { @is_new[cell] = is_open(cell) }
  @is_new[nowhere] = false
}

pub inline fn Search.copy_from(edit self, other: Search) {
  claim @scan() == other.scan()

  @size = other.size
  grid.copy_blocks(edit @queue, other.queue, other.size)
  grid.copy_blocks(edit @is_new, other.is_new, cell_count)
}

pub fn Search.place(edit self, room: Cell, time: Int) {
  claim if (old @is_new)[room] { @scan() == (old self).scan().offered(room, time) }

  @push(Entry(time << 16) | placed_bit | room)
}

fn Search.push(edit self, entry: Entry) {
  claim @scan().queue == (old self).scan().queue + [unpacked(entry)]
  claim @scan().is_new == (old self).scan().is_new.with_item_at(unpacked(entry).cell, false)

  @queue[@size] = entry
  @size += 1
  @is_new[entry_cell(entry)] = false
}

pub fn Search.read_doorway(edit self, doors: Doors, doorway: Int) {
  claim if 0 <= doorway < 4 * old @size {
    @scan() == (old self).scan().after_doorway(doors, doorway)
  }

  target = doors[doorway % 4][entry_cell(@queue[doorway / 4])]
  if @is_new[target] { @push(Entry((doorway + 1) << 16) | target) }
}

// Reads all four doorways of the room at this place in the queue.
pub inline fn Search.read_room(edit self, doors: Doors, place: Int) {
  claim if place < old @size { @scan() == (old self).scan().after_room(doors, place) }

  // Every target is stored, and only counted if it's new, since a branch couldn't be predicted.
  (room, size) = (entry_cell(@queue[place]), @size)
  targets = [doors[0][room], doors[1][room], doors[2][room], doors[3][room]]
  var were_new = [0; 4], count = 0
  for side in 0..4 {
    were_new[side] = Int(@is_new[targets[side]])
    @is_new[targets[side]] = false
  }

  edit added = @queue[size..size + 4]
  for side in 0..4 {
    added[count] = Entry(place << 18) + (Entry(side + 1) << 16) + targets[side]
    count += were_new[side]
  }

  @size = size + count
}

// Reads the doors of each room from the place `first`, until the queue runs out, `wanted` has been
// found, or `stops_at` says so for a room. Returns the place of the next room.
pub inline fn Search.spread(
  edit self,
  doors: Doors,
  first: Int,
  wanted: Cell?,
  stops_at: fn(Cell) -> Bool,
) -> Int {
  var next = first
  for place in first..cell_count {
    if place >= @size or (wanted is some(goal) and not @is_new[goal]) { break }
    if stops_at(entry_cell(@queue[place])) { break }
    @read_room(doors, place)
    next = place + 1
  }

  next
}

// Takes back the rooms that were found after this many doorways had been read.
pub fn Search.rewind(edit self, time: Int) {
  claim if (old self).scan().is_tidy() { @scan().is_rewound((old self).scan(), time) }

  spec later = @scan()
  var size = @size
  while entry_time(@queue[size - 1]) > time {
    invariant every cell in 0..cell_count {
      @is_new[cell]
        == (later.is_new[cell] or any place in size..@size { later.queue[place].cell == cell })
    }

    size -= 1
    @is_new[entry_cell(@queue[size])] = true
  }

  @size = size
}

// Returns the entry and the side whose door led to this entry.
pub fn Search.source(self, entry: Entry) -> (Entry, Side) {
  require is_from_door(entry)

  doorway = entry_time(entry) - 1
  (@queue[doorway / 4], Side.all[doorway % 4])
}

// Adds the moves that lead to this entry, last first, and returns the entry that they start from.
pub fn Search.trace_back(self, last: Entry, edit moves: List<Move>) -> Entry {
  claim (old moves).is_prefix_of(moves)

  var entry = last
  while is_from_door(entry) {
    (before, side) = @source(entry)
    moves.push(:go(side))
    entry = before
  }

  entry
}
