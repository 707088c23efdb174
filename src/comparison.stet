// Compares two long numbers by value, a stretch of limbs at a time, from the least significant.
//
// A number can have several forms. But if two are equal, each pair of their limbs differs by the
// carry in, less the base times the carry out. So the difference shows both carries, and no lane
// has to wait for the one before.
import ./carry { Limb, base }

// `carry` is what the stretches so far have left over.
pub type Comparison { carry: F32, has_differed: Bool }

// The first number has to be the second plus `gap`.
pub fn Comparison.with_gap(gap: Limb) -> Comparison {
  Comparison { carry: -gap, has_differed: false }
}

pub simd fn Comparison.add(edit self, first: [Limb], second: [Limb]) {
  require first.size == second.size

  var faults = [F32(0); 16], carries = [@carry; 16]
  for row in 0..first.size / 16 {
    (a, b) = (first[16 * row..16 * row + 16], second[16 * row..16 * row + 16])
    var outgoing = [F32(0); 16], incoming = [F32(0); 16]
    for lane in 0..16 { outgoing[lane] = carry_out(a[lane] - b[lane]) }
    for lane in 0..16 {
      incoming[lane] = if lane == 0 { carries[15] } else { outgoing[lane - 1] }
    }

    for lane in 0..16 {
      faults[lane] += fault(a[lane] - b[lane], incoming[lane], outgoing[lane])
      carries[lane] = outgoing[lane]
    }
  }

  var total: F32 = 0.0, carry = carries[15]
  for lane in 0..16 { total += faults[lane] }
  for at in first.size / 16 * 16..first.size {
    outgoing = carry_out(first[at] - second[at])
    total += fault(first[at] - second[at], carry, outgoing)
    carry = outgoing
  }

  self = Comparison { carry, has_differed: @has_differed or total != 0.0 }
}

pub fn Comparison.is_equal(self) -> Bool { @carry == 0.0 and not @has_differed }

inline fn carry_out(difference: F32) -> F32 { (difference * (1.0 / F32(base))).round_half_even() }

// This is never negative, and is 0 only if the difference fits its carries.
inline fn fault(difference: F32, incoming: F32, outgoing: F32) -> F32 {
  outgoing.mul_add(-F32(base), difference + incoming).abs()
}
