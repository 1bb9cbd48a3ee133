// Lets the tests compare a Screen with what extra/tui draws.
import extra/tui { Frame, Run, Style }
import ./screen { Screen }

pub fn frame_of(drawn: Screen) -> Frame {
  var frame = Frame.new((drawn.columns, drawn.rows))
  for row in 0..drawn.rows {
    for column, cell in drawn.row(row) {
      if cell != screen.blank {
        frame.put(column, row, "{screen.char_of(cell)}", screen.ink_of(cell).style)
      }
    }
  }

  frame
}

// Returns each row's characters and styles, leaving out the styles that a space doesn't show.
pub fn appearance(frame: Frame) -> List<List<(Char, Style)>> {
  frame.runs().map(runs => {
    var cells = List<(Char, Style)>()
    for run in runs {
      is_filled = run.style.reverse or run.style.background is not :usual
      for char in run.text.chars {
        cells.push((char, if char == ' ' and not is_filled { Style {} } else { run.style }))
      }
    }

    while cells.last() == (' ', Style {}) { _ = cells.pop() }
    cells
  })
}
