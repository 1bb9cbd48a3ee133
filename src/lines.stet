// Numbered lines of output, which can be written in any order.

pub type Lines { text: Text = "", spans: List<(Size, Size)> }

pub fn Lines.new(count: Size) -> Lines { Lines { spans: List.filled(count, (0, 0)) } }

pub inline fn Lines.write(edit self, number: Int, add: fn(edit Text)) {
  start = @text.size
  add(edit @text)
  @text.push('\n')
  @spans[number] = (start, @text.size)
}

// Returns the lines in order, without those that were never written.
pub fn Lines.joined(self) -> List<u8> {
  var joined = List<u8>()
  if @text.is_empty() { return joined }
  joined.reserve(@text.size)
  for (start, end) in @spans { joined.extend(@text.bytes[start..end]) }
  joined
}
