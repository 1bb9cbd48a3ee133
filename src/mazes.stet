// Draws eight mazes at once. Each takes the same draws in the same order as `draw_layout` in
// floors.stet, which is the one to read for what a maze is like.
//
// Sets of sides are four bits, in the order of `Side`.
import arrays
import cpu/simd512
import ./dice { Dice, Lane, Row, lanes }
import ./floors { Design }
import ./grid { Cell, cell_count, stride }
import ./heap { Side }

const max_rooms = grid.max_width * grid.max_height

// While a maze grows, a cell is closed, free, or a room. A room is 16 times the side that the
// passage to it was dug on.
const closed: u8 = 0
const free: u8 = 1

fn dug_towards(side: Side) -> u8 { u8(16) << Int(side) }

pub type Mazes {
  pub dice: Dice = Dice.new(),
  // This is 0 for a lane that has no maze.
  pub readonly room_counts: [Size; lanes] = [0; lanes],
  // The rooms in the order that they were made.
  pub readonly rooms: [[Cell; lanes]; max_rooms + 1] = [[0; lanes]; max_rooms + 1],
  // For each of those, the sides that have doors, and above them the draw for its kind.
  pub readonly contents: [[u16; lanes]; max_rooms] = [[0; lanes]; max_rooms],
  cells: [u8; cell_count * lanes] = [closed; cell_count * lanes],
  links: [u16; cell_count * lanes] = [0; cell_count * lanes],
  growing: [[u16; lanes]; max_rooms + 1] = [[0; lanes]; max_rooms + 1],
}

pub fn Mazes.new() -> Mazes { Mazes {} }

// Draws a maze in each lane that has an entrance and a treasure. It has no rooms if the rock has
// cut off too much of it.
pub fn Mazes.draw(edit self, design: Design, ends: [(Cell, Cell)?; lanes]) {
  @scatter_rock(design.width, design.height)
  var sizes = [0; lanes]
  for lane, found in ends {
    (entrance, treasure) = found else continue
    @cells[Int(treasure) * lanes + lane] = closed

    // The entrance is on the west edge, so no room takes this for a passage of its own.
    @cells[Int(entrance) * lanes + lane] = dug_towards(:east)
    (@rooms[0][lane], @growing[0][lane], sizes[lane]) = (entrance, entrance, 1)
  }

  @room_counts = [0; lanes]
  @grow(sizes)
  @find_links(design.height)
  @add_ways_back(@room_counts.max() else 0)
  for lane, edit count in @room_counts {
    if count * 4 >= design.width * design.height * 3 { continue }
    for edit row in @contents[..count] { row[lane] = 0 }
    count = 0
  }

  @furnish(@room_counts.max() else 0)
}

const rock_limit = dice.percent_limit(floors.rock_percent)
const newest_limit = dice.percent_limit(floors.newest_percent)
const way_back_limit = dice.percent_limit(floors.way_back_percent)
const shortcut_limit = dice.percent_limit(floors.shortcut_percent)

simd fn Mazes.scatter_rock(edit self, width: Int, height: Int) {
  simd512.enable()
  @cells.fill(closed)
  var rolling = @dice
  for y in 0..height {
    for x in 0..width {
      draws = rolling.roll(_ => true)
      edit cell = @cells.chunk(grid.cell_at(x, y), lanes)
      for k in 0..lanes {
        cell[k] = if draws[k] < rock_limit { closed } else { free }
      }
    }
  }

  @dice = rolling
}

// What becomes of a growing room: either a passage is dug from it, or it stops growing. The fields
// let one run of instructions do both.
type Growth {
  offset: i8,
  flip: u8,    // turns a free cell into a room
  change: i8,  // in the number of growing rooms
  stops: u16,  // all ones or all zeros
}

// The index is 16 times the side to try first, plus the set of free sides.
const growths: [Growth; 64] = arrays.filled_by(index => {
  for turn in 0..4 {
    side = Side.all[(index / 16 + turn) % 4]
    if (index >> Int(side)) & 1 == 1 {
      return Growth {
        offset: i8(grid.offset(side)),
        flip: free | dug_towards(side),
        change: 1,
        stops: 0,
      }
    }
  }

  Growth { offset: 0, flip: 0, change: -1, stops: 0xffff }
})

// Each step of a maze depends on the one before, and can't be predicted. So the lanes take turns,
// and a step has no branches, which lets the processor work on several at once.
simd fn Mazes.grow(edit self, first_sizes: [Int; lanes]) {
  simd512.enable()
  var sizes = first_sizes, rolling = copy @dice, left = sizes.sum(), step = 0
  while left > 0 {
    rolls = rolling.roll(_ => true)
    draws = rolling.draw(k => rolls[k] >= newest_limit)
    turns = rolling.draw(_ => true)
    var picks = [u64(0); lanes], firsts = [u64(0); lanes], ended: u64 = 0
    for k in 0..lanes {
      picks[k] = if rolls[k] < newest_limit { u64.max_value() } else { draws[k] }
      firsts[k] = (turns[k] >> 62) << 4
    }

    for lane in 0..lanes {
      size = sizes[lane]
      if size == 0 { continue }
      if picks[lane] *% u64(size) < u64(size) { @dice.doubt(lane) }
      sizes[lane] = @grow_once(lane, step, size, Int(picks[lane].mul_high(u64(size))), firsts[lane])
      if sizes[lane] == 0 {
        @room_counts[lane] = step / 2 + 1
        ended |= u64(1) << lane
        left -= 1
      }
    }

    if ended != 0 { @dice.copy_lanes(rolling, ended) }
    step += 1
  }
}

// Returns the new number of growing rooms.
inline fn Mazes.grow_once(edit self, lane: Lane, step: Int, size: Int, at: Int, first: u64) -> Int {
  (from, newest) = (@growing[at][lane], @growing[size - 1][lane])
  here = Int(from) * lanes + lane
  around = Int(@cells[here - stride * lanes])
    + 2 * Int(@cells[here + lanes])
    + 4 * Int(@cells[here + stride * lanes])
    + 8 * Int(@cells[here - lanes])
  growth = growths[Int(first) + (around & 15)]
  to = Cell(Int(from) + growth.offset)
  @cells[Int(to) * lanes + lane] ^= growth.flip

  // Each step so far has added a room or stopped one, which tells how many there are.
  @rooms[(step + size + 1) >> 1][lane] = to
  @growing[size][lane] = to
  @growing[at][lane] = from ^ ((from ^ newest) & growth.stops)
  size + growth.change
}

// A cell's links are three sets: the passages that were dug from it, the sides that have rooms, and
// the way back.
simd fn Mazes.find_links(edit self, height: Int) {
  simd512.enable()
  for first in stride * lanes..(height + 1) * stride * lanes by 32 {
    around = @cells[first - stride * lanes..first + stride * lanes + 32]
    edit found = @links[first..first + 32]
    for k in 0..32 {
      here = stride * lanes + k
      (north, east) = (u16(around[here - stride * lanes]), u16(around[here + lanes]))
      (south, west) = (u16(around[here + stride * lanes]), u16(around[here - lanes]))
      passages = ((north & 16) | (east & 32) | (south & 64) | (west & 128)) >> 4
      neighbours = min(north, 16) & 16 | (min(east, 16) & 16) << 1 | (min(south, 16) & 16) << 2
        | (min(west, 16) & 16) << 3
      dug = u16(around[here]) >> 4
      found[k] = passages | neighbours | ((dug << 2 | dug >> 2) & 15) << 8
    }
  }
}

// A lane with fewer rooms than `count` has no links in the rest, and so draws nothing for them.
simd fn Mazes.add_ways_back(edit self, count: Int) {
  simd512.enable()
  edit rows = @contents[..count]
  for rank, edit row in rows {
    for lane in 0..lanes { row[lane] = @links[Int(@rooms[rank][lane]) * lanes + lane] }
  }

  for lane, filled in @room_counts {
    for edit row in rows[filled..] { row[lane] = 0 }
  }

  var rolling = @dice
  for edit row in rows[min(1, count)..] {
    links = widen(row)
    draws = rolling.roll(k => links[k] & 15 != 0)
    for k in 0..lanes {
      has_way_back = (links[k] & 15 == 0) | (draws[k] < way_back_limit)
      row[k] = u16.wrap(if has_way_back { links[k] | links[k] >> 8 } else { links[k] })
    }
  }

  @dice = rolling
}

// Draws the shortcuts, and then the kinds.
simd fn Mazes.furnish(edit self, count: Int) {
  simd512.enable()
  edit rows = @contents[..count]
  var rolling = @dice
  for edit row in rows {
    var links = widen(row)
    for side in 0..4 {
      (door, neighbour) = (u64(1) << side, u64(16) << side)
      draws = rolling.roll(k => links[k] & neighbour != 0)
      for k in 0..lanes {
        is_added = (links[k] & neighbour != 0) & (draws[k] < shortcut_limit)
        links[k] = if is_added { links[k] | door } else { links[k] }
      }
    }

    for k in 0..lanes { row[k] = u16.wrap(links[k]) }
  }

  for edit row in rows[min(1, count)..] {
    links = widen(row)
    draws = rolling.roll(k => links[k] != 0)
    for k in 0..lanes {
      row[k] = u16.wrap(links[k] & 15 | dice.percent_of(draws[k]) << 4)
    }
  }

  @dice = rolling
}

inline fn widen(row: [u16; lanes]) -> Row {
  var wide = [u64(0); lanes]
  for k in 0..lanes { wide[k] = row[k] }
  wide
}
