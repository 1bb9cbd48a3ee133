// Sixteen random generators side by side, one in each lane of a vector. Each gives the numbers that
// `random.Rng` would, by the same algorithm, which is xoshiro256**.
import random { Rng }
import ./grid

pub const lanes = 16

pub type Lane = Int where 0 <= it < lanes
pub type Words = [u32; lanes]

pub type Dice {
  a: [u64; lanes] = [0; lanes],
  b: [u64; lanes] = [0; lanes],
  c: [u64; lanes] = [0; lanes],
  d: [u64; lanes] = [0; lanes],
  // `Rng.below(n)` multiplies n by a fraction of 64 bits, and the dice only use the top 32. That
  // gives the same number unless the product is just short of a whole one, which is also the only
  // time that an Rng throws a draw away to be fair. This is the least that a lane has been short
  // by.
  least_gap: Words = [u32.max_value(); lanes],
}

// The most things that the dice choose among, which is a room for each cell of the largest floor.
pub const max_count = grid.max_width * grid.max_height

pub type Count = u32 where it <= max_count

pub fn Dice.new() -> Dice { Dice {} }

pub fn Dice.load(edit self, lane: Lane, rng: Rng) {
  (@a[lane], @b[lane], @c[lane], @d[lane]) = rng.stand_in()
  @least_gap[lane] = u32.max_value()
}

// Returns none if the lane may have parted ways with its Rng since it was loaded, which happens
// about once in ten million draws.
pub fn Dice.unload(self, lane: Lane) -> Rng? {
  if @least_gap[lane] <= max_count { return none }
  Rng.from_stand_in((@a[lane], @b[lane], @c[lane], @d[lane]))
}

// Copies the lanes whose bits are set.
pub inline fn Dice.copy_lanes(edit self, from: Dice, chosen: u32) {
  for k in 0..lanes {
    is_chosen = chosen & (u32(1) << k) != 0
    @a[k] = if is_chosen { from.a[k] } else { @a[k] }
    @b[k] = if is_chosen { from.b[k] } else { @b[k] }
    @c[k] = if is_chosen { from.c[k] } else { @c[k] }
    @d[k] = if is_chosen { from.d[k] } else { @d[k] }
    @least_gap[k] = if is_chosen { from.least_gap[k] } else { @least_gap[k] }
  }
}

// Returns the top half of each lane's next draw, but only those that `is_wanted` picks move on.
pub inline fn Dice.draw(edit self, is_wanted: fn(Lane) -> Bool) -> Words {
  var draws = [u32(0); lanes]
  for k in 0..lanes {
    (a, b, c, d) = (@a[k], @b[k], @c[k], @d[k])
    moves_on = is_wanted(k)
    draws[k] = u32(((b *% 5).rotate_left(7) *% 9) >> 32)
    @a[k] = if moves_on { a ^ d ^ b } else { a }
    @b[k] = if moves_on { b ^ c ^ a } else { b }
    @c[k] = if moves_on { c ^ a ^ (b <<% 17) } else { c }
    @d[k] = if moves_on { (d ^ b).rotate_left(45) } else { d }
  }

  draws
}

// Draws as `below` would for these counts. `scale` gives the number that a result stands for.
pub inline fn Dice.pick(edit self, counts: [Count; lanes], is_wanted: fn(Lane) -> Bool) -> Words {
  draws = @draw(is_wanted)
  for k in 0..lanes {
    @least_gap[k] = min(@least_gap[k], draws[k] *% (0 -% counts[k]))
  }

  draws
}

pub inline fn scale(draw: u32, count: Count) -> Count { u32((u64(draw) * u64(count)) >> 32) }

// Draws as `below(100)` would. Compare a result with `percent_limit`, or scale it.
pub inline fn Dice.roll(edit self, is_wanted: fn(Lane) -> Bool) -> Words {
  @pick([100; lanes], is_wanted)
}

// Returns the least draw that stands for this number from 0 to 99.
pub fn percent_limit(percent: Int) -> u32 { u32((percent << 32).ceil_div(100)) }

// A draw is faster if `is_wanted` tests numbers that are as wide as the generators' own.
pub inline fn widen(words: Words) -> [u64; lanes] {
  var wide = [u64(0); lanes]
  for k in 0..lanes { wide[k] = words[k] }
  wide
}
