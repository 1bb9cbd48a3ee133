import ./fixtures { Cell, Link, heap_of, model_reaches }

test "doors are one-way, and a cycle that nothing leads to isn't reached" {
  floor = heap_of([(0, :east, 1), (2, :west, 1), (2, :south, 5), (5, :north, 2), (1, :north, 8)])
  expect floor.reachable() == [true, true, false, false, false, false, false, false, true]
}

test "the traversal agrees with a slow model" (links: List<Link>, target: Cell) {
  floor = heap_of(links)
  expect floor.reachable()[target] == model_reaches(floor, target)
}

test "the grid doesn't wrap around" {
  floor = heap_of([])
  expect Side.all.map(side => floor.beside(2, side)) == [none, none, 5, 1]
  expect Side.all.map(side => floor.beside(6, side)) == [3, 7, none, none]
}

test "rooms are named by column and row" {
  expect heap_of([]).name(0) == "A1" and heap_of([]).name(5) == "C2"
}
