test "each lane draws what its Rng does, and only when it's wanted" (seed: u64, wanted: List<u8>) {
  var dice = Dice.new(), rngs = List.filled_by(lanes, lane => random.stream(seed, lane))
  for lane, rng in rngs { dice.load(lane, rng) }
  for choice in wanted {
    draws = dice.roll(lane => (choice >> lane) & 1 == 1)
    for lane in 0..lanes {
      if (choice >> lane) & 1 == 1 { expect percent_of(draws[lane]) == rngs[lane].below(100) }
    }
  }

  for lane, rng in rngs {
    if dice.unload(lane) is some(unloaded) { expect unloaded.stand_in() == rng.stand_in() }
  }
}

test "a limit is the least draw for its number" {
  percent = each(1..100)
  expect percent_of(percent_limit(percent)) == percent
  expect percent_of(percent_limit(percent) - 1) == percent - 1
}

test "a draw that an Rng would throw away is noticed" {
  // A generator whose second word is 0 draws 0 next.
  rng = Rng.from_stand_in((1, 0, 2, 3)) else panic("any state but all zeros is valid")
  var dice = Dice.new()
  for lane in 0..lanes {
    dice.load(lane, if lane == 3 { rng } else { random.new(lane) })
  }

  _ = dice.roll(_ => true)
  for lane in 0..lanes { expect (dice.unload(lane) is none) == (lane == 3) }
}
