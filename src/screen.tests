import ./frames { frame_of }

fn lines_of(drawn: Screen) -> List<Text> {
  frame_of(drawn).text().lines().map(line => "{line.trim_end()}")
}

test "nothing is drawn outside an area, and what doesn't fit ends in an ellipsis" {
  var drawn = Screen.new((8, 4)), wrapped = Paragraph.new()
  area = drawn.area(1, 0, 5, 3)
  drawn.label(area, 0, "too long")
  wrapped.wrap("one two six", area.columns)
  drawn.paragraph(area, 1, wrapped)
  expect lines_of(drawn)[..3] == [" too …", " one", " two …"]
  expect drawn.row(3).all(cell => cell == blank)
}

test "a paragraph is wrapped again when its text or its width changes" {
  var wrapped = Paragraph.new()
  wrapped.wrap("one-way doors", 20)
  expect wrapped.rows == ["one-way doors"]
  wrapped.wrap("one-way doors", 5)
  expect wrapped.rows == ["one-", "way", "doors"]
  wrapped.wrap("a\nb", 5)
  expect wrapped.rows == ["a", "b"]
}
