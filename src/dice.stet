// Eight random generators side by side, one in each lane of a vector. Each gives the numbers that
// `random.Rng` would, by the same algorithm, which is xoshiro256**.
import random { Rng }

pub const lanes = 8

pub type Lane = Int where 0 <= it < lanes
pub type Row = [u64; lanes]

pub type Dice {
  a: Row = [0; lanes],
  b: Row = [0; lanes],
  c: Row = [0; lanes],
  d: Row = [0; lanes],
  // To be fair, `Rng.below` throws a draw away once in about 10^18, and these dice never do. So
  // they watch for such a draw, and this falls below `unfair_remainders` if they may have met one.
  least_remainder: Row = [u64.max_value(); lanes],
}

// This is 2^64 % 100.
const unfair_remainders = 16

pub fn Dice.new() -> Dice { Dice {} }

pub fn Dice.load(edit self, lane: Lane, rng: Rng) {
  (@a[lane], @b[lane], @c[lane], @d[lane]) = rng.stand_in()
  @least_remainder[lane] = u64.max_value()
}

// Returns none if the lane may have parted ways with its Rng since it was loaded.
pub fn Dice.unload(self, lane: Lane) -> Rng? {
  if @least_remainder[lane] < unfair_remainders { return none }
  Rng.from_stand_in((@a[lane], @b[lane], @c[lane], @d[lane]))
}

pub inline fn Dice.doubt(edit self, lane: Lane) { @least_remainder[lane] = 0 }

// Copies the lanes whose bits are set.
pub inline fn Dice.copy_lanes(edit self, from: Dice, chosen: u64) {
  for k in 0..lanes {
    is_chosen = chosen & (u64(1) << k) != 0
    @a[k] = if is_chosen { from.a[k] } else { @a[k] }
    @b[k] = if is_chosen { from.b[k] } else { @b[k] }
    @c[k] = if is_chosen { from.c[k] } else { @c[k] }
    @d[k] = if is_chosen { from.d[k] } else { @d[k] }
    @least_remainder[k] = if is_chosen {
      min(from.least_remainder[k], @least_remainder[k])
    } else {
      @least_remainder[k]
    }
  }
}

// Returns 64 random bits for each lane, but only those that `is_wanted` picks move on.
pub inline fn Dice.draw(edit self, is_wanted: fn(Lane) -> Bool) -> Row {
  var draws = [u64(0); lanes]
  for k in 0..lanes {
    (a, b, c, d) = (@a[k], @b[k], @c[k], @d[k])
    moves_on = is_wanted(k)
    draws[k] = (b *% 5).rotate_left(7) *% 9
    @a[k] = if moves_on { a ^ d ^ b } else { a }
    @b[k] = if moves_on { b ^ c ^ a } else { b }
    @c[k] = if moves_on { c ^ a ^ (b <<% 17) } else { c }
    @d[k] = if moves_on { (d ^ b).rotate_left(45) } else { d }
  }

  draws
}

// Draws as `below(100)` would. Compare a result with `percent_limit`, or pass it to `percent_of`.
pub inline fn Dice.roll(edit self, is_wanted: fn(Lane) -> Bool) -> Row {
  draws = @draw(is_wanted)
  for k in 0..lanes {
    // Half of the remainder is much cheaper than all of it, and is small whenever that is.
    @least_remainder[k] = min(@least_remainder[k], ((draws[k] & 0xffff_ffff) * 100) & 0xffff_ffff)
  }

  draws
}

// Returns the least draw that stands for this number from 0 to 99.
pub fn percent_limit(percent: Int) -> u64 { u64(((i128(percent) << 64) + 99) / 100) }

// This is `draw.mul_high(100)`, in steps that vectors have.
pub inline fn percent_of(draw: u64) -> u64 {
  ((draw >> 32) * 100 + (((draw & 0xffff_ffff) * 100) >> 32)) >> 32
}
