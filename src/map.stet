// Draws a floor. A room's colour shows in its brackets as well as its shade, so that the map can be
// read on a terminal without colours.
import ./game { Game }
import ./heap { Kind, RoomId, Side }
import ./marker { Colour }
import ./run { Run }
import ./screen { Area, Ink, Screen }

// The row numbers take this many columns, and the column letters take one row.
const margin = 3

// A room's brackets and their ink, and the dot that stands for it at a distance and its ink.
table look_of(colour: Colour) -> (Char, Char, Ink, Char, Ink) {
  :white => ('(', ')', :white_room, '█', :white_dot)
  :grey  => ('{', '}', :grey_room, '▒', :grey_dot)
  :black => ('[', ']', :black_room, '░', :black_dot)
}

table symbol_of(kind: Kind) -> Char {
  :rock      => ':'
  :plain     => ' '
  :hall      => 'H'
  :sealed    => '#'
  :safepoint => '!'
  :assist    => '%'
}

// Draws the rooms around the player, with their doors.
pub fn draw_close(edit out: Screen, area: Area, current: Run) {
  floor = current.game.heap
  (player_x, player_y) = floor.position(current.game.player)

  // The last rooms need one more column and row for their portals.
  (left, right) = window(player_x, (area.columns - margin + 1) / 5, floor.width)
  (top, bottom) = window(player_y, (area.rows - 1) / 2, floor.height())
  draw_axes(edit out, area, (left, right), (top, bottom), (5, 2))
  for y in top..bottom {
    for x in left..right {
      cell = floor.cell_at(x, y) else continue
      (column, row) = (margin + (x - left) * 5, 1 + (y - top) * 2)
      draw_room(edit out, area, column, row, current, cell)
      (east, south) = (floor.cell_at(x + 1, y), floor.cell_at(x, y + 1))
      draw_across(edit out, area, column + 3, row, exits_between(current, cell, :east, east))
      draw_down(edit out, area, column, row + 1, exits_between(current, cell, :south, south))

      // The axes leave room for a star, though not for an arrow.
      if x == left and exit(current, cell, :west, floor.cell_at(x - 1, y)) is :portal {
        out.set(area, column - 1, row, '*', :portal)
      }

      if y == top and exit(current, cell, :north, floor.cell_at(x, y - 1)) is :portal {
        out.set(area, column + 2, row - 1, '*', :portal)
      }
    }
  }
}

// Draws every room as one character, which shows how far the marker has spread.
pub fn draw_whole(edit out: Screen, area: Area, current: Run) {
  state = current.game
  (player_x, player_y) = state.heap.position(state.player)
  (left, right) = window(player_x, (area.columns - margin) / 2, state.heap.width)
  (top, bottom) = window(player_y, area.rows - 1, state.heap.height())
  draw_axes(edit out, area, (left, right), (top, bottom), (2, 1))
  for y in top..bottom {
    for x in left..right {
      cell = state.heap.cell_at(x, y) else continue
      draw_dot(edit out, area, margin + (x - left) * 2 + 1, 1 + y - top, state, cell)
    }
  }
}

// Returns the range of at most `room_for` cells that keeps `center` nearest its middle.
fn window(center: Int, room_for: Int, size: Int) -> (Int, Int) {
  shown = room_for.clamp(0, size)
  first = (center - shown / 2).clamp(0, size - shown)
  (first, first + shown)
}

fn draw_axes(edit out: Screen, area: Area, xs: (Int, Int), ys: (Int, Int), pitch: (Int, Int)) {
  for x in xs.0..xs.1 {
    out.set(area, margin + (x - xs.0) * pitch.0 + 1, 0, heap.column_name(x), :dim)
  }

  for y in ys.0..ys.1 {
    _ = out.put(area, Int(y < 9), 1 + (y - ys.0) * pitch.1, "{y + 1}", :dim)
  }
}

fn draw_room(edit out: Screen, area: Area, column: Int, row: Int, current: Run, cell: RoomId) {
  state = current.game
  kind = state.heap.rooms[cell].kind
  if not current.is_seen[cell] {
    return draw_dot(edit out, area, column + 1, row, state, cell)
  }

  if kind is :rock {
    for at in column..column + 3 { out.set(area, at, row, symbol_of(kind), :rock) }
    return
  }

  (open, close, shade, _, _) = look_of(state.marker.colour(cell))
  ink: Ink = if is_being_read(state, cell) { :marker } else { shade }
  (symbol, symbol_ink) = landmark(state, cell)
    else (if cell == state.heap.entrance { '<' } else { symbol_of(kind) }, ink)
  out.set(area, column, row, open, ink)
  out.set(area, column + 1, row, symbol, symbol_ink)
  out.set(area, column + 2, row, close, ink)
}

fn draw_dot(edit out: Screen, area: Area, column: Int, row: Int, state: Game, cell: RoomId) {
  if state.heap.rooms[cell].kind is :rock { return }
  if landmark(state, cell) is some((symbol, ink)) { return out.set(area, column, row, symbol, ink) }
  if is_being_read(state, cell) { return out.set(area, column, row, 'M', :marker) }

  (_, _, _, dot, ink) = look_of(state.marker.colour(cell))
  out.set(area, column, row, dot, ink)
}

fn landmark(state: Game, cell: RoomId) -> (Char, Ink)? {
  if cell == state.player { return ('@', :player) }
  if cell == state.treasure { return ('$', :treasure) }
  none
}

fn is_being_read(state: Game, cell: RoomId) -> Bool {
  state.marker.next_door() is some((room, _)) and room == cell
}

// A portal is a door that leads somewhere other than the next cell.
type Exit = nothing | passage | portal

// `next` is the cell on that side, or none at the edge of the floor.
fn exit(current: Run, room: RoomId, side: Side, next: RoomId?) -> Exit {
  if not current.is_seen[room] { return :nothing }
  target = current.game.heap.door(room, side) else return :nothing
  if target == next { :passage } else { :portal }
}

// Returns the room's exit on that side, and the one that faces it.
fn exits_between(current: Run, room: RoomId, side: Side, next: RoomId?) -> (Exit, Exit) {
  back: Exit = if next is some(cell) {
    exit(current, cell, side.opposite(), room)
  } else {
    :nothing
  }

  (exit(current, room, side, next), back)
}

table across(eastward: Exit, westward: Exit) -> (Char, Char) {
  :passage | :passage => ('←', '→')
  :passage | :nothing => ('─', '→')
  :passage | :portal  => ('→', ' ')
  :nothing | :passage => ('←', '─')
  :portal  | :passage => (' ', '←')
  _        | _        => (' ', ' ')
}

table down(southward: Exit, northward: Exit) -> Char {
  :passage | :passage => '↕'
  :passage | _        => '↓'
  _        | :passage => '↑'
  _        | _        => ' '
}

// A portal's star touches the room that it leaves.
fn draw_across(edit out: Screen, area: Area, column: Int, row: Int, exits: (Exit, Exit)) {
  if exits == (:nothing, :nothing) { return }
  (left, right) = across(exits.0, exits.1)
  out.set(area, column, row, left, :plain)
  out.set(area, column + 1, row, right, :plain)
  if exits.0 is :portal { out.set(area, column, row, '*', :portal) }
  if exits.1 is :portal { out.set(area, column + 1, row, '*', :portal) }
}

// A portal's star is on the left if it leaves the upper room, and on the right for the lower.
fn draw_down(edit out: Screen, area: Area, column: Int, row: Int, exits: (Exit, Exit)) {
  if exits == (:nothing, :nothing) { return }
  out.set(area, column + 1, row, down(exits.0, exits.1), :plain)
  if exits.0 is :portal { out.set(area, column, row, '*', :portal) }
  if exits.1 is :portal { out.set(area, column + 2, row, '*', :portal) }
}
