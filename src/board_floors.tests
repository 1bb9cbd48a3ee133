// Returns what each seed gives, with its board forecast to the end.
fn fast_floors(seeds: [u64], depth: Depth) -> List<(Board, List<Move>)?> {
  var generator = Generator.new(), found = List<(Board, List<Move>)?>.filled(seeds.size, none)
  generator.generate(seeds, depth, (index, start, solution) => {
    expect found[index] is none
    found[index] = (start, solution)
  })

  found
}

fn compare(seeds: [u64], depth: Depth) {
  for index, found in fast_floors(seeds, depth) {
    (start, solution) = found else panic("a seed was left out")
    floor = floors.generate(seeds[index], depth)
    var expected = Board.of(floor.start) else panic("every floor fits"), actual = copy start
    expect actual.turns_left() == expected.turns_left()
    expect actual == expected and solution == floor.solution
  }
}

test "it gives the plain generator's floors" (first: u64, count: u8, depth: Depth) {
  compare(List.filled_by(count % 12, at => first +% u64(at)), depth)
}

test "it gives them when lanes are used again" {
  compare(List.filled_by(30, at => u64(at)), each(1..8))
}
