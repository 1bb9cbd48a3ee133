// Works out what to send so that a terminal shows a Screen.
import colors { ColorSupport }
import extra/tui
import ./screen { Cell, Ink, Screen, blank, char_of, ink_of }

// The terminal holds back a frame until it's whole, and doesn't wrap at its edge.
const begin_frame = "\x1b[?2026h\x1b[?7l"
const end_frame = "\x1b[0m\x1b[?7h\x1b[?2026l"

// This hides the cursor, has a paste arrive as one event and not as keys, and clears the screen.
const take_over = "\x1b[?25l\x1b[?2004h\x1b[0m\x1b[2J"

// Send this before the terminal goes back to the shell.
pub const hand_back = "\x1b[?2004l"

const reset = "\x1b[0m"

pub type Painter {
  codes: List<Text>,  // for each ink
  shown: Screen? = none,
  ink: Ink = :plain,
  pub readonly output: Text = "",
}

pub fn Painter.new(support: ColorSupport) -> Painter {
  // The screen needs bold and reverse, even on a terminal that claims to have neither.
  palette: ColorSupport = if support is :plain { :no_color } else { support }
  Painter {
    codes: Ink.all.map(ink => {
      code = tui.format_runs([tui.Run { text: "x", style: ink.style }], palette).cut('x').0
      if code.starts_with("\x1b[0") { "{code}" } else { reset + code }
    }),
  }
}

// Makes the next frame send everything.
pub fn Painter.forget(edit self) { @shown = none }

// Sets `output` to what brings the terminal up to date, which may be nothing.
pub fn Painter.paint(edit self, take next: Screen) {
  @output.clear()
  @output.add(begin_frame)
  before = match @shown.take() {
    some(last) if (last.columns, last.rows) == (next.columns, next.rows) => last
    else => {
      @output.add(take_over)
      Screen.new((next.columns, next.rows))
    }
  }

  for row in 0..next.rows { @paint_row(row, before.row(row), next.row(row), next.gutter) }
  if @output.size == begin_frame.size { @output.clear() } else { @output.add(end_frame) }
  @ink = :plain
  @shown = next
}

// Terminals disagree about the widths of arrows and blocks, so a row that's changed is erased and
// sent again, from its start or from the gutter.
fn Painter.paint_row(edit self, row: Int, before: [Cell], cells: [Cell], gutter: Size) {
  if is_same(before, cells) { return }
  first = if is_same(before[..gutter], cells[..gutter]) { gutter } else { 0 }
  @move_to(first, row)
  if @ink.fills_cell() { @change_ink(:plain) }
  @output.add("\x1b[K")
  if first < gutter {
    @send(cells[..gutter])
    @move_to(gutter, row)
  }

  @send(cells[gutter..])
}

simd fn is_same(first: [Cell], second: [Cell]) -> Bool { first == second }

fn Painter.move_to(edit self, column: Int, row: Int) { @output.add("\x1b[{row + 1};{column + 1}H") }

fn Painter.change_ink(edit self, ink: Ink) {
  @output.add(@codes[Int(ink)])
  @ink = ink
}

// The row has been erased, so blanks at its end are left out.
fn Painter.send(edit self, cells: [Cell]) {
  end = (cells.find_last_where(cell => cell != blank) else return) + 1
  var shows_blanks = @ink.fills_cell()
  for cell in cells[..end] {
    if ink_of(cell) != @ink and (cell != blank or shows_blanks) {
      @change_ink(ink_of(cell))
      shows_blanks = @ink.fills_cell()
    }

    @output.push_char(char_of(cell))
  }
}
