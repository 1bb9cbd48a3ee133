// A grid of cells to draw on, where every character takes one column.
import extra/tui { Color, Style }

const black: Color = :numbered(16)
const white: Color = :numbered(254)
const grey: Color = :numbered(246)
const charcoal: Color = :numbered(238)

// Every style that the game uses.
pub table Ink | style: Style {
  plain       | Style {}
  dim         | Style { dim: true }
  bold        | Style { bold: true }
  title       | Style { reverse: true }
  problem     | Style { color: :red, reverse: true }
  yellow      | Style { color: :yellow }
  green       | Style { color: :green }
  cyan        | Style { color: :cyan }
  bold_yellow | Style { color: :yellow, bold: true }
  bold_green  | Style { color: :green, bold: true }
  bold_red    | Style { color: :red, bold: true }
  portal      | Style { color: :magenta, bold: true }
  rock        | Style { color: :numbered(94) }
  player      | Style { color: black, background: :numbered(45), bold: true }
  treasure    | Style { color: black, background: :numbered(220), bold: true }
  marker      | Style { color: :numbered(231), background: :numbered(160), bold: true }
  white_room  | Style { color: black, background: white }
  grey_room   | Style { color: black, background: grey }
  black_room  | Style { color: white, background: charcoal }
  white_dot   | Style { color: white }
  grey_dot    | Style { color: grey }
  black_dot   | Style { color: charcoal }
}

const fills = Ink.all.map(ink => ink.style.reverse or ink.style.background is not :usual)

// Whether a space in this ink can be seen.
pub fn Ink.fills_cell(self) -> Bool { fills[Int(self)] }

// A character, and above its 24 bits, its ink.
pub type Cell = u32

pub const blank: Cell = 32

fn cell_of(char: Char, ink: Ink) -> Cell {
  if char == ' ' and not ink.fills_cell() { blank } else { u32(Int(char)) | (u32(Int(ink)) << 24) }
}

pub fn char_of(cell: Cell) -> Char {
  Char.of(cell & 0xff_ffff) else panic("a cell has a character")
}

pub fn ink_of(cell: Cell) -> Ink { Ink.all[cell >> 24] }

// A part of the screen, outside which nothing is drawn.
pub data Area { left: Int, top: Int, columns: Int, rows: Int }

pub type Screen {
  pub readonly columns: Size = 0,
  pub readonly rows: Size = 0,
  cells: List<Cell> = [],
  // What's from this column on stays in place, even on a terminal that draws arrows wide.
  pub gutter: Size = 0,
}

pub fn Screen.new(size: (Int, Int)) -> Screen {
  Screen { columns: size.0, rows: size.1, cells: List.filled(size.0 * size.1, blank) }
}

pub fn Screen.row(self, row: Int) -> [Cell] { @cells[row * @columns..(row + 1) * @columns] }

// Returns as much of this area as is on the screen.
pub fn Screen.area(self, left: Int, top: Int, columns: Int, rows: Int) -> Area {
  require left >= 0, top >= 0

  Area {
    left,
    top,
    columns: max(min(columns, @columns - left), 0),
    rows: max(min(rows, @rows - top), 0),
  }
}

pub inline fn Screen.set(edit self, area: Area, column: Int, row: Int, char: Char, ink: Ink) {
  if 0 <= column < area.columns and 0 <= row < area.rows {
    @cells[(area.top + row) * @columns + area.left + column] = cell_of(char, ink)
  }
}

// Returns the column after the text.
pub fn Screen.put(edit self, area: Area, column: Int, row: Int, text: Str, ink: Ink) -> Int {
  require column >= 0

  if not (0 <= row < area.rows) or column >= area.columns { return column + text.char_count() }
  first = (area.top + row) * @columns + area.left
  column + write(edit @cells[first + column..first + area.columns], text, ink)
}

// Writes as much as fits, and returns how many characters the whole text has.
simd fn write(edit cells: [Cell], text: Str, ink: Ink) -> Int {
  if text.is_ascii() {
    (space, inked) = (cell_of(' ', ink), u32(Int(ink)) << 24)
    for at, byte in text.bytes.first_items(cells.size) {
      cells[at] = if byte == ' ' { space } else { u32(byte) | inked }
    }

    return text.size
  }

  var count = 0
  for char in text.chars {
    if count < cells.size { cells[count] = cell_of(char, ink) }
    count += 1
  }

  count
}

// Fills a row of the area, from this column on.
pub simd fn Screen.fill(edit self, area: Area, column: Int, row: Int, char: Char, ink: Ink) {
  if not (0 <= row < area.rows) or column >= area.columns { return }
  first = (area.top + row) * @columns + area.left
  @cells[first + column..first + area.columns].fill(cell_of(char, ink))
}

// Marks that there's more than this row of the area can show.
pub fn Screen.put_ellipsis(edit self, area: Area, row: Int, ink: Ink) {
  @set(area, area.columns - 1, row, '…', ink)
}

// Fills a row of the area with text, which ends in an ellipsis if it's too long.
pub fn Screen.label(edit self, area: Area, row: Int, text: Str, ink: Ink = :plain) {
  end = @put(area, 0, row, text.trim_end(), ink)
  if end > area.columns { @put_ellipsis(area, row, ink) }
  if ink.fills_cell() { @fill(area, end, row, ' ', ink) }
}

// Text that's been wrapped. Wrapping is slow, so one of these is kept from frame to frame.
pub type Paragraph { text: Text = "", columns: Int = 0, pub readonly rows: List<Text> = [""] }

pub fn Paragraph.new() -> Paragraph { Paragraph {} }

pub fn Paragraph.wrap(edit self, text: Str, columns: Int) {
  if text == @text and columns == @columns { return }
  (@text, @columns) = (text, columns)
  if text.size <= columns and not text.has('\n') {
    @rows = [text]
    return
  }

  @rows.clear()
  var wrapped = tui.wrap([tui.Run { text }], columns)
  for edit runs in wrapped {
    tui.trim_row_end(edit runs)
    @rows.push(runs.map(run => run.text).join(""))
  }
}

// Draws the paragraph from this row down. It ends in an ellipsis if the area is too short.
pub fn Screen.paragraph(edit self, area: Area, top: Int, wrapped: Paragraph, ink: Ink = :plain) {
  for below, text in wrapped.rows { _ = @put(area, 0, top + below, text, ink) }
  if top + wrapped.rows.size > area.rows { @put_ellipsis(area, area.rows - 1, ink) }
}
