test "each lane draws what its Rng does, and only when it's wanted" (
  seed: u64,
  rounds: List<(u16, Count)>,
) {
  var dice = Dice.new(), rngs = List.filled_by(lanes, lane => random.stream(seed, lane))
  for lane, rng in rngs { dice.load(lane, rng) }
  var is_same = [true; lanes]
  for (wanted, most) in rounds {
    count = max(most, 1)
    draws = dice.pick([count; lanes], lane => (wanted >> lane) & 1 == 1)
    for lane in 0..lanes {
      if (wanted >> lane) & 1 == 1 and scale(draws[lane], count) != rngs[lane].below(count) {
        is_same[lane] = false
      }
    }
  }

  for lane, rng in rngs {
    unloaded = dice.unload(lane) else continue
    expect is_same[lane] and unloaded.stand_in() == rng.stand_in()
  }
}

test "a limit is the least draw for its number" {
  percent = each(1..100)
  expect scale(percent_limit(percent), 100) == percent
  expect scale(percent_limit(percent) - 1, 100) == percent - 1
}

// Returns a generator that draws this next. The factors undo those of 9 and 5.
fn about_to_draw(draw: u64) -> Rng {
  b = (draw *% 0x8e38_e38e_38e3_8e39).rotate_right(7) *% 0xcccc_cccc_cccc_cccd
  Rng.from_stand_in((1, b, 2, 3)) else panic("any state but all zeros is valid")
}

test "a draw that's on the edge between two numbers is noticed, or else is read rightly" {
  count = each(Count(3), 100, max_count)
  for number in 0..Int(count) {
    edge = u64(((i128(number) << 64) + i128(count) - 1) / i128(count))
    var dice = Dice.new()
    var rngs = List.filled_by(lanes, lane => about_to_draw(edge +% (u64(lane) << 30) -% (8 << 30)))
    for lane, rng in rngs { dice.load(lane, rng) }
    draws = dice.pick([count; lanes], _ => true)
    expect dice.unload(8) is none and dice.unload(15) is not none
    for lane, edit rng in rngs {
      unloaded = dice.unload(lane) else continue
      expect scale(draws[lane], count) == rng.below(count) and unloaded.stand_in() == rng.stand_in()
    }
  }
}
