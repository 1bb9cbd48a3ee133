// Builds the arrays that the fast code looks things up in.

// Returns an array like `shape`, with the item for each index.
pub inline fn tabulate<T: Plain, n>(shape: [T; n], item: fn(Int) -> T) -> [T; n] {
  var items = shape
  for index in 0..n { items[index] = item(index) }
  items
}

expect tabulate([0; 3], index => index * index) == [0, 1, 4]
