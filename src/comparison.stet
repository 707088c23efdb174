// Compares two long numbers by value, a stretch of limbs at a time, from the least significant.
//
// A number can have several forms. But if two are equal, each pair of their limbs differs by the
// carry in, less the base times the carry out. So the difference shows both carries, and no lane
// has to wait for the one before.
must only panic explicitly

import cpu/simd512
import ./carry { Bit, Limb, base }
import ./value { value_of, weight }

pub type Carry = i32 where -2 <= it <= 2

// `carry` is what the stretches so far have left over.
pub type Comparison { pub readonly carry: Carry, pub readonly has_differed: Bool }

// The first number has to be the second plus `gap`.
pub fn Comparison.with_gap(gap: Bit) -> Comparison {
  Comparison { carry: -gap, has_differed: false }
}

pub simd fn Comparison.add(edit self, first: [Limb], second: [Limb]) {
  require first.size == second.size
  claim if not @has_differed {
    not old @has_differed
      and value_of(first) - value_of(second) + old @carry == @carry * weight(first.size)
  }

  simd512.enable()
  if first.is_empty() { return }
  var faults = fault(first[0] - second[0], @carry)
  for at in 1..first.size {
    invariant if faults == 0 {
      value_of(first[..at]) - value_of(second[..at]) + @carry
        == carry_out(first[at - 1] - second[at - 1]) * weight(at)
    }

    proof value.one_more_limb(first, at)
    proof value.one_more_limb(second, at)
    faults |= fault(first[at] - second[at], carry_out(first[at - 1] - second[at - 1]))
  }

  last = first.size - 1
  self = Comparison {
    carry: carry_out(first[last] - second[last]),
    has_differed: @has_differed or faults != 0,
  }
}

// Compares a single pair of limbs.
pub fn Comparison.add_one(edit self, first: Limb, second: Limb) {
  claim if not @has_differed {
    not old @has_differed and first - second + old @carry == @carry * base
  }

  self = Comparison {
    carry: carry_out(first - second),
    has_differed: @has_differed or fault(first - second, @carry) != 0,
  }
}

pub fn Comparison.is_equal(self) -> Bool { @carry == 0 and not @has_differed }

type Difference = i32 where -2 * base < it < 2 * base

// The base is so near 2^20 that this finds any multiple of it that the difference is close to.
inline fn carry_out(difference: Difference) -> Carry { (difference + (1 << 19)) >> 20 }

inline fn fault(difference: Difference, incoming: Carry) -> u32 {
  claim (result == 0) == (difference + incoming == carry_out(difference) * base)

  u32.wrap(difference + incoming - carry_out(difference) * base)
}
