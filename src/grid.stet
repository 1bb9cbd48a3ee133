// The grid that the fast code works on. Cells are numbered down each column in turn. Every floor's
// columns are the same distance apart, and have a border of cells that are never rooms, so a
// neighbour is found by adding a constant.
import ./heap { Side }

pub const max_width = 23
pub const max_height = 15
pub const stride = max_height + 1

// Vector code works on this many cells at a time.
pub const block_size = 2 * stride

// There's a column of border on each side, and one more to fill the last block.
pub const cell_count = (max_width + 3) * stride

pub type Cell = u16 where it < cell_count

// An empty doorway or a blank key leads to this cell, which is in the border.
pub const nowhere: Cell = 0

pub fn cell_at(x: Int, y: Int) -> Cell { Cell((x + 1) * stride + y) }

pub fn position(cell: Cell) -> (Int, Int) { (Int(cell) / stride - 1, Int(cell) % stride) }

pub fn offset(side: Side) -> Int { side.dx * stride + side.dy }

pub fn beside(cell: Cell, side: Side) -> Cell { Cell(Int(cell) + offset(side)) }

// Returns how many cells a floor this wide has, with its border.
pub fn cells_used(width: Int) -> Int { (width + 2) * stride }

// Copies at least the first `count` items.
pub inline fn copy_blocks<T: Plain>(edit to: [T; cell_count], from: [T; cell_count], count: Int) {
  claim every at in 0..min(count, cell_count) { identical(to[at], from[at]) }

  for block in 0..cell_count by block_size {
    if block >= count { break }
    for k in 0..block_size { to[block + k] = from[block + k] }
  }
}
