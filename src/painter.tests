import ./frames { appearance, frame_of }

type Stroke { column: u8, row: u8, text: u8, ink: Ink }

const texts = ["a", " ", "( )", "←→", "█  █", "long enough to be cut off"]

test "a terminal shows what it would for extra/tui's Display" (
  frames: List<(u8, List<Stroke>)>,
  palette: ColorSupport,
) {
  var painter = Painter.new(palette), display = tui.Display.new(tui.Modes { palette })
  var ours = tui.Pane.new(12, 3, 0), theirs = tui.Pane.new(12, 3, 0)
  for (gutter, strokes) in frames.first_items(6) {
    var next = Screen.new((12, 3))
    next.gutter = gutter % 13
    for stroke in strokes {
      whole = next.area(0, 0, 12, 3)
      _ = next.put(whole, stroke.column % 12, stroke.row % 3, texts[stroke.text % 6], stroke.ink)
    }

    _ = theirs.push(display.draw(frame_of(next)).bytes)
    painter.paint(next)
    _ = ours.push(painter.output.bytes)
    expect appearance(ours.frame(0)) == appearance(theirs.frame(0))
  }
}

fn Painter.paint_text(edit self, text: Str) -> Text {
  var next = Screen.new((9, 2))
  next.gutter = 5
  next.label(next.area(0, 0, 9, 2), 1, text)
  @paint(next)
  @output.trim_prefix(begin_frame).trim_suffix(end_frame)
}

test "only the side of the gutter that has changed is sent, with all that's to its right" {
  var painter = Painter.new(:ansi256)
  expect painter.paint_text("a→b  c").starts_with(take_over)
  expect painter.paint_text("a→b  c") == "" and painter.output == ""
  expect painter.paint_text("a→b  d") == "\x1b[2;6H\x1b[Kd"
  expect painter.paint_text("a→e  d") == "\x1b[2;1H\x1b[Ka→e\x1b[2;6Hd"

  painter.forget()
  expect painter.paint_text("a→e  d").starts_with(take_over)
}
