import ./fixtures { board_of }

fn compare(wanted: [Wanted]) {
  var visits = List.filled(wanted.size, 0)
  generate(wanted, (index, solved) => {
    visits[index] += 1
    floor = floors.generate(wanted[index].seed, wanted[index].depth)
    var expected = board_of(floor.start), actual = copy solved.start
    expect solved.solution == floor.solution and solved.depth == wanted[index].depth
    expect (actual.entrance, actual.treasure) == (expected.entrance, expected.treasure)
    used = grid.cells_used(actual.width)
    expect actual.kinds[..used] == expected.kinds[..used]
    for side in 0..4 {
      expect actual.doors[side][..used] == expected.doors[side][..used]
    }

    actual.play_out([])
    expected.play_out([])
    expect actual.ending() == expected.ending()
  })

  expect visits.all(count => count == 1)
}

test "it gives the plain generator's floors, whatever shares the lanes" (wanted: List<Wanted>) {
  compare(wanted.first_items(20))
}

test "it gives them when lanes are used again" {
  depth = each(1..8)
  compare(List.filled_by(30, at => Wanted { seed: u64(at), depth }))
}

// Whether the dice may go astray in this floor's first maze.
fn is_doubtful(floor: Wanted) -> Bool {
  var rng = random.stream(floor.seed, floor.depth), drawn = Mazes.new()
  var sites: [Site?; lanes] = [none; lanes]
  sites[0] = draw_site(edit rng, designs[floor.depth - 1])
  drawn.dice.load(0, rng)
  drawn.draw(sites)
  drawn.dice.unload(0) is none
}

test "a floor that the dice can't be sure of is still the right one" {
  floor = Wanted { seed: each(u64(10_156), 12_750), depth: 3 }
  expect is_doubtful(floor)
  compare([Wanted { seed: 1, depth: 3 }, floor, Wanted { seed: 2, depth: 1 }])
}
