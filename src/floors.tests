import ./fixtures { model_reaches }

test "every floor's solution wins, and waiting loses" (seed: u64, depth: Depth) {
  floor = generate(seed, depth)
  var solved = copy floor.start, idle = copy floor.start
  for move in floor.solution { solved.play(move) }
  while not solved.is_over() { solved.play(:wait) }
  expect solved.outcome() == :hidden

  idle.play_out([])
  expect idle.outcome() == :spotted
}

test "a solution leaves treasure that a slow traversal reaches" {
  floor = generate(1, each(1..8))
  var solved = copy floor.start
  solved.play_out(floor.solution)
  expect model_reaches(solved.heap, solved.treasure)
    and not solved.marker.is_marked(solved.treasure)
}

test "the next floor's barrier defeats a floor's solution" (seed: u64, depth: Depth) {
  floor = generate(seed, depth)
  stricter = Game.new(floor.start.heap, floor.start.treasure, depth + 1, floor.start.pace)
  expect not planner.wins(stricter, floor.solution)
}

test "every room can be reached, and no door leads into rock" (seed: u64, depth: Depth) {
  layout = generate(seed, depth).start.heap
  expect layout.reachable() == layout.rooms.map(room => room.kind is not :rock)
}

test "a seed repeats its floor, and another seed gives another" {
  expect generate(7, 3) == generate(7, 3) and generate(7, 3) != generate(8, 3)
}

test "the last floor has a few hundred rooms" {
  layout = generate(each(u64(1), 2, 3), 7).start.heap
  expect layout.rooms.count(room => room.kind is not :rock) >= 250
}

test "a memo gives the floor that's asked for, whatever was before" {
  var memo = Memo.new()
  for (seed, depth) in [(u64(1), Depth(1)), (1, 1), (1, 2), (2, 2), (1, 1)] {
    expect memo.generate_or_usual(seed, depth, none) == generate(seed, depth)
  }

  paces: List<ChosenPace?> = [5, 5, 1, none]
  for pace in paces {
    expect memo.generate_or_usual(1, 1, pace) == generate_or_usual(1, 1, pace)
  }
}

test "the marker leaves twice the time that it takes to walk to the treasure's door" (
  seed: u64,
  depth: Depth,
) {
  floor = generate(seed, depth)
  var walker = copy floor.start
  for move in floor.solution {
    if Side.all.any(side => walker.door(side) == walker.treasure) { break }
    walker.play(move)
  }

  expect floor.start.after_waiting().turn >= 2 * walker.turn + 6
}

test "each floor has the hazards that it should" {
  (depth, seed) = (each(1..8), each(u64(1), 2))
  kinds = generate(seed, depth).start.heap.rooms.map(room => room.kind)
  expect [Kind.assist, :sealed, :safepoint, :hall].map(kind => kinds.has(kind))
    == [depth >= 2, depth >= 3, depth >= 4, depth >= 5]
}

test "a pace changes nothing else on a floor, which still comes with a win" (
  seed: u64,
  depth: Depth,
  pace: ChosenPace,
) {
  (usual, paced) = (generate(seed, depth), generate_or_usual(seed, depth, pace))
  wanted = Game.new(usual.start.heap, usual.start.treasure, depth, pace)
  expect planner.wins(paced.start, paced.solution)
  if paced.start != wanted {
    expect paced == usual and planner.plan(wanted) is none
    expect not planner.wins(wanted, usual.solution)
  }
}

test "no pace, the usual one and one that can't be beaten all give the usual floor" {
  expect generate_or_usual(1, 1, each(none, 3, 30)) == generate(1, 1)
}

test "a pace that can't be beaten has no floor, but still has a first turn" {
  usual = generate(1, 1)
  var memo = Memo.new()
  expect usual.at_pace(30) is none
  expect memo.start_at(1, 1, 30) == Game.new(usual.start.heap, usual.start.treasure, 1, 30)
  expect memo.start_at(1, 1, none) == usual.start
}

test "a slow pace has a win even where the planner finds none from the start" {
  (seed, depth, pace) = each((110, 5, 1), (248, 5, 1), (1255, 5, 1), (458, 6, 4))
  floor = generate_or_usual(u64(seed), depth, u16(pace))
  expect floor.start.pace == pace and planner.plan(floor.start) is none
  expect planner.wins(floor.start, floor.solution)
}
