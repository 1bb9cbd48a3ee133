// Draws a maze in each lane of a vector. Each takes the same draws in the same order as
// `draw_layout` in floors.stet, which is the one to read for what a maze is like.
//
// A set of sides is four bits, in the order of `Side`.
import cpu/simd
import cpu/simd512
import ./dice { Count, Dice, Lane, Words, lanes, widen }
import ./floors
import ./grid { Cell, cell_count, stride }
import ./heap { Side }
import ./tables { tabulate }

// What's settled before a maze is drawn.
pub data Site { width: u32, height: u32, entrance: Cell, treasure: Cell }

// From its lowest bit, a room has its cell (9 bits), the sides that have doors (4), and the side of
// its way back (4). The rest is first its rank, which is its place in the order that rooms were
// made, then the sides that have rooms, and lastly the draw for its kind.
pub type Room = u32

const cell_mask: Room = 511
const doors_shift = 9
const back_shift = 13
const rest_shift = 17

pub fn cell_of(room: Room) -> Cell { Cell(room & cell_mask) }
pub fn doors_of(room: Room) -> u8 { u8((room >> doors_shift) & 15) }
pub fn kind_draw_of(room: Room) -> Int { Int(room >> rest_shift) }

// A bit for each cell of each lane, with the lanes' words side by side. It starts a column early,
// so that the bit with a cell's number is that of its neighbour to the west.
type CellSet = [u32; (Int(cell_mask) / 32 + 2) * lanes]

const max_rooms = grid.max_width * grid.max_height

// The slots have each lane's rooms by rank, then a spare one, and then a stack of growing rooms.
// A lane with no more of those goes on moving an idle room, which is off the grid, from the bottom
// of its stack to the spare slot.
const spare_slot: u32 = max_rooms
const stack_base: u32 = spare_slot + 1
const idle_room: Room = (spare_slot << rest_shift) | (cell_count + stride)

pub type Mazes {
  pub dice: Dice = Dice.new(),
  pub readonly room_counts: [Count; lanes] = [0; lanes],
  open_cells: CellSet = [0; (Int(cell_mask) / 32 + 2) * lanes],
  slots: [Room; (2 * max_rooms + 3) * lanes] = [idle_room; (2 * max_rooms + 3) * lanes],
}

pub fn Mazes.new() -> Mazes { Mazes {} }

pub fn Mazes.room(self, lane: Lane, rank: Int) -> Room { @slots[rank * lanes + lane] }

// Draws a maze in each lane that has a site. It has no rooms if the rock has cut off too much of
// it.
pub fn Mazes.draw(edit self, sites: [Site?; lanes]) {
  var widths = [u32(0); lanes], heights = [u32(0); lanes]
  for lane, found in sites {
    if found is some(site) { (widths[lane], heights[lane]) = (site.width, site.height) }
  }

  @scatter_rock(widths, heights)
  for lane, found in sites {
    @room_counts[lane] = u32(found is not none)
    site = found else continue
    set_cell(edit @open_cells, lane, site.treasure, false)
    set_cell(edit @open_cells, lane, site.entrance, true)
  }

  var free = copy @open_cells
  for lane, found in sites {
    @slots[(stack_base + 1) * lanes + lane] = idle_room
    site = found else continue
    set_cell(edit free, lane, site.entrance, false)
    @slots[(stack_base + 1) * lanes + lane] = site.entrance
  }

  @grow(edit free)
  @add_ways_back()
  for lane, edit count in @room_counts {
    if count * 4 < widths[lane] * heights[lane] * 3 { count = 0 }
  }

  @furnish()
}

fn set_cell(edit cells: CellSet, lane: Lane, cell: Cell, is_in: Bool) {
  at = Int(cell) + stride
  edit word = cells[at / 32 * lanes + lane]
  word = (word & ~(u32(1) << (at % 32))) | (u32(is_in) << (at % 32))
}

// Returns the two words of each lane's set that have its room's neighbours.
inline fn words_around(cells: CellSet, rooms: [Room; lanes]) -> (Words, Words) {
  var low = [u32(0); lanes], high = [u32(0); lanes]
  for k in 0..lanes {
    low[k] = cells[((rooms[k] & cell_mask) >> 5) * lanes + u32(k)]
  }

  for k in 0..lanes {
    high[k] = cells[((rooms[k] & cell_mask) >> 5) * lanes + u32(k) + lanes]
  }

  (low, high)
}

// Returns the sides of the cell whose neighbours are in a set, given its two words around the cell.
inline fn sides_in(low: u32, high: u32, cell: u32) -> u32 {
  shift = Int(cell & 31)
  window = (low >> shift) | ((high <<% 1) <<% (31 - shift))
  ((window >> (stride - 1)) & 0b101) | (((high >> shift) & 1) << 1) | ((window & 1) << 3)
}

const rock_limit = dice.percent_limit(floors.rock_percent)
const newest_limit = dice.percent_limit(floors.newest_percent)
const way_back_limit = dice.percent_limit(floors.way_back_percent)
const shortcut_limit = dice.percent_limit(floors.shortcut_percent)

simd fn Mazes.scatter_rock(edit self, widths: Words, heights: Words) {
  simd512.enable()
  @open_cells.fill(0)
  var rolling = @dice
  (width, height) = (widths.max() else 0, heights.max() else 0)
  for y in 0..height {
    var row_widths = [u32(0); lanes]
    for k in 0..lanes {
      row_widths[k] = if y < heights[k] { widths[k] } else { 0 }
    }

    wide_widths = widen(row_widths)
    for x in 0..width {
      draws = rolling.roll(k => u64(x) < wide_widths[k])
      at = Int(grid.cell_at(x, y)) + stride
      edit words = @open_cells.chunk(at / 32, lanes)
      bit = u32(1) << (at % 32)
      for k in 0..lanes {
        words[k] |= if (x < row_widths[k]) & (draws[k] >= rock_limit) { bit } else { 0 }
      }
    }
  }

  @dice = rolling
}

// For each side to try first, this has two bits for each set of sides, with the one to choose.
const first_sides = tabulate([u32(0); 4], first => {
  var chosen: u32 = 0
  for sides in 1..16 {
    var side = first
    while (sides >> side) & 1 == 0 { side = (side + 1) % 4 }
    chosen |= u32(side) << (2 * sides)
  }

  chosen
})

// These are by the side that's dug on.
const bit_offsets = tabulate([u32(0); 4], side => u32(stride + grid.offset(Side.all[side])))
const passages = tabulate([Room(0); 4], side => Room(1) << (doors_shift + side))

const ways_back =
  tabulate([Room(0); 4], side => Room(1) << (back_shift + Int(Side.all[side].opposite())))

// Each step picks a growing room, and either digs a passage from it or puts it away by its rank.
simd fn Mazes.grow(edit self, edit free: CellSet) {
  simd512.enable()
  simd.enable_gathers()
  var sizes = copy @room_counts, counts = @room_counts, rolling = copy @dice
  var left = sizes.sum()
  while left > 0 {
    rolls = rolling.roll(_ => true)
    wide_rolls = widen(rolls)
    picks = rolling.pick(sizes, k => wide_rolls[k] >= newest_limit)

    var at = [u32(0); lanes], from = [Room(0); lanes], newest = [Room(0); lanes]
    for k in 0..lanes {
      place = if rolls[k] < newest_limit { sizes[k] } else { dice.scale(picks[k], sizes[k]) + 1 }
      at[k] = (stack_base + place) * lanes + u32(k)
    }

    for k in 0..lanes { from[k] = @slots[at[k]] }
    for k in 0..lanes { newest[k] = @slots[(stack_base + sizes[k]) * lanes + u32(k)] }
    turns = rolling.draw(_ => true)
    (low, high) = words_around(free, from)

    var word_at = [u32(0); lanes], word = [u32(0); lanes], stays = [Room(0); lanes]
    var slot = [u32(0); lanes], stored = [Room(0); lanes], ended: u32 = 0
    var new_counts = [u32(0); lanes], new_sizes = [u32(0); lanes]
    for k in 0..lanes {
      cell = from[k] & cell_mask
      choices = sides_in(low[k], high[k], cell)
      side = (first_sides[turns[k] >> 30] >> Int(2 * choices)) & 3
      digs = choices != 0

      // If there's nowhere to dig, this clears a bit that's clear already.
      bit = cell + bit_offsets[side]
      word_at[k] = (bit >> 5) * lanes + u32(k)
      word[k] = (if bit >> 5 == cell >> 5 { low[k] } else { high[k] }) & ~(u32(1) << Int(bit & 31))
      made = (bit + ways_back[side] - stride) | (counts[k] << rest_shift)
      stays[k] = if digs { from[k] | passages[side] } else { newest[k] }
      stored[k] = if digs { made } else { from[k] }
      place = if digs { stack_base + sizes[k] + 1 } else { from[k] >> rest_shift }
      slot[k] = place * lanes + u32(k)
      ended |= if (not digs) & (sizes[k] == 1) { u32(1) << k } else { 0 }
      new_counts[k] = if digs { counts[k] + 1 } else { counts[k] }
      new_sizes[k] = if digs { sizes[k] + 1 } else { max(sizes[k], 1) - 1 }
    }

    (counts, sizes) = (as_counts(new_counts), as_counts(new_sizes))
    for k in 0..lanes { free[word_at[k]] = word[k] }
    for k in 0..lanes { @slots[at[k]] = stays[k] }
    for k in 0..lanes { @slots[slot[k]] = stored[k] }
    if ended != 0 {
      @dice.copy_lanes(rolling, ended)
      left -= u32(ended.count_ones())
    }
  }

  @room_counts = counts
}

// This checks all the lanes at once, which a plain conversion doesn't.
inline fn as_counts(numbers: Words) -> [Count; lanes] {
  var counts = [Count(0); lanes], misfits: u32 = 0
  for k in 0..lanes {
    counts[k] = min(numbers[k], dice.max_count)
    misfits |= if counts[k] != numbers[k] { u32(1) << k } else { 0 }
  }

  if misfits != 0 { panic("a maze has more rooms than cells") }
  counts
}

// This also finds the sides that have rooms. An open cell beside a room is always a room.
simd fn Mazes.add_ways_back(edit self) {
  simd512.enable()
  simd.enable_gathers()
  var rolling = @dice
  counts = copy @room_counts
  for rank in 0..Int(counts.max() else 0) {
    edit row = @slots.chunk(rank, lanes)
    var rooms = [Room(0); lanes]
    for k in 0..lanes {
      rooms[k] = if rank < counts[k] { row[k] } else { 0 }
    }

    (low, high) = words_around(@open_cells, rooms)

    // The entrance has no way back, and a dead end always has one.
    doors_mask = if rank == 0 { 0 } else { Room(15) << doors_shift }
    wide_rooms = widen(rooms)
    draws = rolling.roll(k => wide_rooms[k] & u64(doors_mask) != 0)
    for k in 0..lanes {
      has_way_back = (rooms[k] & doors_mask == 0) | (draws[k] < way_back_limit)
      back = if has_way_back { (rooms[k] >> back_shift) & 15 } else { 0 }
      neighbours = sides_in(low[k], high[k], rooms[k])
      row[k] =
        (rooms[k] & ((1 << back_shift) - 1)) | (back << doors_shift) | (neighbours << rest_shift)
    }
  }

  @dice = rolling
}

// Draws the shortcuts, and then the kinds.
simd fn Mazes.furnish(edit self) {
  simd512.enable()
  var rolling = @dice
  counts = copy @room_counts
  most = Int(counts.max() else 0)
  for rank in 0..most {
    edit row = @slots.chunk(rank, lanes)
    var rooms = [Room(0); lanes]
    for k in 0..lanes {
      rooms[k] = if rank < counts[k] { row[k] } else { 0 }
    }

    wide_rooms = widen(rooms)
    for side in 0..4 {
      (door, neighbour) = (Room(1) << (doors_shift + side), Room(1) << (rest_shift + side))
      draws = rolling.roll(k => wide_rooms[k] & u64(neighbour) != 0)
      for k in 0..lanes {
        is_added = (rooms[k] & neighbour != 0) & (draws[k] < shortcut_limit)
        rooms[k] = if is_added { rooms[k] | door } else { rooms[k] }
      }
    }

    for k in 0..lanes { row[k] = rooms[k] & ((1 << rest_shift) - 1) }
  }

  wide_counts = tabulate([u64(0); lanes], k => u64(counts[k]))
  for rank in 1..most {
    edit row = @slots.chunk(rank, lanes)
    draws = rolling.roll(k => u64(rank) < wide_counts[k])
    for k in 0..lanes { row[k] |= dice.scale(draws[k], 100) << rest_shift }
  }

  @dice = rolling
}
