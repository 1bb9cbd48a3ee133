fn compare(wanted: [Wanted]) {
  var visits = List.filled(wanted.size, 0)
  generate(wanted, (index, start, solution) => {
    visits[index] += 1
    floor = floors.generate(wanted[index].seed, wanted[index].depth)
    var expected = Board.of(floor.start) else panic("every floor fits"), actual = copy start
    expect solution == floor.solution
    expect (actual.entrance, actual.treasure) == (expected.entrance, expected.treasure)
    used = grid.cells_used(actual.width)
    expect actual.kinds[..used] == expected.kinds[..used]
    for side in 0..4 {
      expect actual.doors[side][..used] == expected.doors[side][..used]
    }

    actual.play_out([])
    expected.play_out([])
    expect actual.ending() == expected.ending()
  })

  expect visits.all(count => count == 1)
}

test "it gives the plain generator's floors, whatever shares the lanes" (wanted: List<Wanted>) {
  compare(wanted.first_items(20))
}

test "it gives them when lanes are used again" {
  depth = each(1..8)
  compare(List.filled_by(30, at => Wanted { seed: u64(at), depth }))
}
