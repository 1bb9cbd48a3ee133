// The grid that the fast code works on. Every floor's rows are the same distance apart, and have a
// border of cells that are never rooms, so a neighbour is found by adding a constant.
import ./heap { RoomId, Side, Width }

pub const max_width = 23
pub const max_height = 15
pub const stride = max_width + 1

// There's a row of border above and below, and this is rounded up to suit vectors.
pub const cell_count = ((max_height + 2) * stride + 31) / 32 * 32

pub type Cell = u16 where it < cell_count

// An empty doorway or a blank key leads to this cell, which is in the border.
pub const nowhere: Cell = 0

pub fn cell_at(x: Int, y: Int) -> Cell { Cell((y + 1) * stride + x) }

pub fn cell_of(room: RoomId, width: Width) -> Cell { cell_at(Int(room) % width, Int(room) / width) }

pub fn room_of(cell: Cell, width: Width) -> RoomId {
  RoomId((Int(cell) / stride - 1) * width + Int(cell) % stride)
}

pub fn offset(side: Side) -> Int { side.dy * stride + side.dx }

pub fn beside(cell: Cell, side: Side) -> Cell { Cell(Int(cell) + offset(side)) }
