// Compares two long numbers by value, a stretch of limbs at a time, from the least significant.
//
// A number can have several forms. But if two are equal, each pair of their limbs differs by the
// carry in, less the base times the carry out. So the difference shows both carries, and no lane
// has to wait for the one before.
must only panic explicitly

import cpu/simd512
import ./carry { Bit, Limb, base }

type Carry = i32 where -2 <= it <= 2

// `carry` is what the stretches so far have left over.
pub type Comparison { carry: Carry, has_differed: Bool }

// The first number has to be the second plus `gap`.
pub fn Comparison.with_gap(gap: Bit) -> Comparison {
  Comparison { carry: -gap, has_differed: false }
}

pub simd fn Comparison.add(edit self, first: [Limb], second: [Limb]) {
  require first.size == second.size

  simd512.enable()
  if first.is_empty() { return }
  var faults = fault(first[0] - second[0], @carry)
  for at in 1..first.size {
    faults |= fault(first[at] - second[at], carry_out(first[at - 1] - second[at - 1]))
  }

  last = first.size - 1
  self = Comparison {
    carry: carry_out(first[last] - second[last]),
    has_differed: @has_differed or faults != 0,
  }
}

pub fn Comparison.is_equal(self) -> Bool { @carry == 0 and not @has_differed }

type Difference = i32 where -2 * base < it < 2 * base

// The base is so near 2^20 that this finds any multiple of it that the difference is close to.
inline fn carry_out(difference: Difference) -> Carry { (difference + (1 << 19)) >> 20 }

// This is 0 only if the difference fits its carries.
inline fn fault(difference: Difference, incoming: Carry) -> u32 {
  u32.wrap(difference + incoming - carry_out(difference) * base)
}
