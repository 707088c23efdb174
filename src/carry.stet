// Turns columns of floats into limbs, eight at a time.
//
// A limb may be negative, and a little over half the base. So a carry never has to travel more than
// two places, and no lane waits for another.
must only panic explicitly

import ./pairs { Row }

pub const base = 1_000_000

pub type Limb = i32 where -base < it < base

// A long number's limbs are balanced, which keeps its products' columns small enough for floats.
pub const max_balanced = 502_000

pub spec fn are_balanced(limbs: [Limb]) -> Bool {
  every at in 0..limbs.size { -max_balanced <= limbs[at] <= max_balanced }
}

pub type Bit = i32 where 0 <= it <= 1

// Below this, the rounding that a product may have suffered is taken to have been undone.
const max_doubt = 0.375

// Adding this to a float rounds it to a whole number.
const rounder = 6_755_399_441_055_744.0

// `first` and `second` are the last row's carries, from the two times that it was divided by the
// base. A lane of `spoiled` is 1 once any of its columns has been in doubt.
pub type Carry { first: Row = [0.0; 8], second: Row = [0.0; 8], spoiled: Row = [0.0; 8] }

pub inline fn Carry.new() -> Carry { Carry {} }

// Writes the limbs for the next eight columns. After the last, pass a row of zeros.
pub inline fn Carry.next(edit self, columns: Row, edit limbs: [Limb]) {
  require limbs.size == 8
  claim are_balanced(limbs)

  var rest = [0.0; 8]
  for lane in 0..8 { rest[lane] = columns[lane] }
  carry_once(edit rest, edit @first)
  carry_once(edit rest, edit @second)
  for lane in 0..8 {
    (limb, is_sure) = nearest_limb(rest[lane], @second[lane])
    limbs[lane] = limb
    @spoiled[lane] = if is_sure { @spoiled[lane] } else { 1.0 }
  }
}

// Returns the limb for what's left of a column, and whether it's sure, which it never is for a NaN.
// The clamp can only matter after a carry of 2,000, and one of 768 is already in doubt.
inline fn nearest_limb(rest: F64, carry: F64) -> (Limb, Bool) {
  claim -max_balanced <= result.0 <= max_balanced

  whole = rest + rounder - rounder
  limb = Limb(whole.to_int_clamped(-max_balanced, max_balanced))

  // A column near 2^50 has too few places for its error to show, so its size counts too.
  (error, size) = (rest - whole, carry * (1.0 / 2048.0))
  (limb, error.mul_add(error, size * size) < max_doubt * max_doubt)
}

inline fn carry_once(edit rest: Row, edit earlier: Row) {
  var carries = [0.0; 8], incoming = [0.0; 8]
  for lane in 0..8 {
    carries[lane] = rest[lane].mul_add(1.0 / F64(base), rounder) - rounder
  }

  for lane in 0..8 {
    incoming[lane] = if lane == 0 { earlier[7] } else { carries[lane - 1] }
  }

  for lane in 0..8 {
    rest[lane] = carries[lane].mul_add(-F64(base), rest[lane]) + incoming[lane]
  }

  for lane in 0..8 { earlier[lane] = carries[lane] }
}

// Says whether every column so far was small enough, and near enough to a whole number.
pub inline fn Carry.is_sure(self) -> Bool {
  var doubts = 0
  for lane in 0..8 { doubts += Int(@spoiled[lane] != 0.0) }
  doubts == 0
}
