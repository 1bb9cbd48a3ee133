// Draws a floor. A room's colour shows in its brackets as well as its shade, so that the map can be
// read on a terminal without colours.
import extra/tui { Color, Frame, Style }
import ./game { Game }
import ./heap { Kind, RoomId, Side }
import ./marker { Colour }
import ./run { Run }

// The row numbers take this many columns, and the column letters take one row.
const margin = 3

const axis_style = Style { dim: true }
const rock_style = Style { color: :numbered(94) }
pub const player_style = Style { color: :numbered(16), background: :numbered(45), bold: true }
pub const treasure_style = Style { color: :numbered(16), background: :numbered(220), bold: true }
const marker_style = Style { color: :numbered(231), background: :numbered(160), bold: true }
const rewired_style = Style { color: :magenta, bold: true }

// A room's brackets, the dot that stands for it at a distance, its shade, and its text's shade.
table look_of(colour: Colour) -> (Str, Str, Str, Color, Color) {
  :white => ("(", ")", "█", :numbered(254), :numbered(16))
  :grey  => ("\{", "}", "▒", :numbered(246), :numbered(16))
  :black => ("[", "]", "░", :numbered(238), :numbered(254))
}

table symbol_of(kind: Kind) -> Str {
  :rock      => ":"
  :plain     => " "
  :hall      => "H"
  :sealed    => "#"
  :safepoint => "!"
  :assist    => "%"
}

// Draws the rooms around the player, with their doors.
pub fn draw_close(edit frame: Frame, current: Run) {
  floor = current.game.heap
  (player_x, player_y) = floor.position(current.game.player)
  (left, right) = window(player_x, (frame.columns - margin + 2) / 5, floor.width)
  (top, bottom) = window(player_y, frame.rows / 2, floor.height())
  draw_axes(edit frame, (left, right), (top, bottom), (5, 2))
  for y in top..bottom {
    for x in left..right {
      cell = floor.cell_at(x, y) else continue
      (column, row) = (margin + (x - left) * 5, 1 + (y - top) * 2)
      draw_room(edit frame, column, row, current, cell)
      if floor.beside(cell, :east) is some(next) {
        draw_across(
          edit frame,
          column + 3,
          row,
          exit(current, cell, :east),
          exit(current, next, :west),
        )
      }

      if floor.beside(cell, :south) is some(next) {
        draw_down(
          edit frame,
          column,
          row + 1,
          exit(current, cell, :south),
          exit(current, next, :north),
        )
      }
    }
  }
}

// Draws every room as one character, which shows how far the marker has spread.
pub fn draw_whole(edit frame: Frame, current: Run) {
  state = current.game
  (player_x, player_y) = state.heap.position(state.player)
  (left, right) = window(player_x, (frame.columns - margin) / 2, state.heap.width)
  (top, bottom) = window(player_y, frame.rows - 1, state.heap.height())
  draw_axes(edit frame, (left, right), (top, bottom), (2, 1))
  for y in top..bottom {
    for x in left..right {
      cell = state.heap.cell_at(x, y) else continue
      draw_dot(edit frame, margin + (x - left) * 2 + 1, 1 + y - top, state, cell)
    }
  }
}

// Returns the range of at most `room_for` cells that keeps `center` nearest its middle.
fn window(center: Int, room_for: Int, size: Int) -> (Int, Int) {
  shown = room_for.clamp(0, size)
  first = (center - shown / 2).clamp(0, size - shown)
  (first, first + shown)
}

fn draw_axes(edit frame: Frame, xs: (Int, Int), ys: (Int, Int), pitch: (Int, Int)) {
  for x in xs.0..xs.1 {
    frame.put(margin + (x - xs.0) * pitch.0 + 1, 0, "{heap.column_name(x)}", axis_style)
  }

  for y in ys.0..ys.1 {
    frame.put(0, 1 + (y - ys.0) * pitch.1, "{y + 1}".pad_start(2), axis_style)
  }
}

fn draw_room(edit frame: Frame, column: Int, row: Int, current: Run, cell: RoomId) {
  state = current.game
  kind = state.heap.rooms[cell].kind
  if not current.is_seen[cell] { return draw_dot(edit frame, column + 1, row, state, cell) }
  if kind is :rock {
    return frame.put(column, row, symbol_of(kind).repeat(3), rock_style)
  }

  (open, close, _, background, color) = look_of(state.marker.colour(cell))
  style = if is_being_read(state, cell) { marker_style } else { Style { color, background } }
  frame.put(column, row, "{open}{symbol_of(kind)}{close}", style)
  if landmark(state, cell) is some((symbol, landmark_style)) {
    frame.put(column + 1, row, symbol, landmark_style)
  } else if cell == state.heap.entrance {
    frame.put(column + 1, row, "<", style)
  }
}

fn draw_dot(edit frame: Frame, column: Int, row: Int, state: Game, cell: RoomId) {
  if state.heap.rooms[cell].kind is :rock { return }
  if landmark(state, cell) is some((symbol, style)) { return frame.put(column, row, symbol, style) }
  if is_being_read(state, cell) { return frame.put(column, row, "M", marker_style) }

  (_, _, dot, color, _) = look_of(state.marker.colour(cell))
  frame.put(column, row, dot, Style { color })
}

fn landmark(state: Game, cell: RoomId) -> (Str, Style)? {
  if cell == state.player { return ("@", player_style) }
  if cell == state.treasure { return ("$", treasure_style) }
  none
}

fn is_being_read(state: Game, cell: RoomId) -> Bool {
  state.marker.next_door() is some((room, _)) and room == cell
}

// A portal is a door that leads somewhere other than the next cell.
type Exit = nothing | passage | portal

fn exit(current: Run, room: RoomId, side: Side) -> Exit {
  floor = current.game.heap
  if not current.is_seen[room] or floor.door(room, side) is none { return :nothing }
  if floor.door(room, side) == floor.beside(room, side) { :passage } else { :portal }
}

table across(eastward: Exit, westward: Exit) -> Str {
  :passage | :passage => "←→"
  :passage | :nothing => "─→"
  :passage | :portal  => "→ "
  :nothing | :passage => "←─"
  :portal  | :passage => " ←"
  _        | _        => "  "
}

table down(southward: Exit, northward: Exit) -> Str {
  :passage | :passage => "↕"
  :passage | _        => "↓"
  _        | :passage => "↑"
  _        | _        => " "
}

// A portal's star touches the room that it leaves.
fn draw_across(edit frame: Frame, column: Int, row: Int, eastward: Exit, westward: Exit) {
  frame.put(column, row, across(eastward, westward), Style {})
  if eastward is :portal { frame.put(column, row, "*", rewired_style) }
  if westward is :portal { frame.put(column + 1, row, "*", rewired_style) }
}

// A portal's star is on the left if it leaves the upper room, and on the right for the lower.
fn draw_down(edit frame: Frame, column: Int, row: Int, southward: Exit, northward: Exit) {
  frame.put(column + 1, row, down(southward, northward), Style {})
  if southward is :portal { frame.put(column, row, "*", rewired_style) }
  if northward is :portal { frame.put(column + 2, row, "*", rewired_style) }
}
