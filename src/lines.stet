// Numbered lines of output, which can be written in any order.

pub type Lines { text: Text = "", spans: List<(Size, Size)> }

pub fn Lines.new(count: Size) -> Lines { Lines { spans: List.filled(count, (0, 0)) } }

pub inline fn Lines.write(edit self, number: Int, add: fn(edit Text)) {
  start = @text.size
  add(edit @text)
  @text.push('\n')
  @spans[number] = (start, @text.size)
}

pub fn Lines.count(self) -> Size { @spans.size }

// Joins the lines from `first` up to `limit`, without those that were never written.
pub fn Lines.between(self, first: Int, limit: Int) -> List<u8> {
  spans = @spans[first..limit]
  var joined = List<u8>()
  joined.reserve(spans.sum(((start, end)) => end - start))
  for (start, end) in spans { joined.extend(@text.bytes[start..end]) }
  joined
}
