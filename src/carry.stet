// Turns columns of floats into limbs, eight at a time.
//
// A limb may be negative, and a little over half the base. So a carry never has to travel more than
// two places, and no lane waits for another.
import ./pairs { Row }

pub const base = 1_000_000

// A whole number within 502,000 of zero. It's held in a float, since that's where the work is done.
pub type Limb = F32

// Below this, the rounding that a product may have suffered is taken to have been undone.
const max_doubt = 0.375

// Adding this to a float rounds it to a whole number.
const rounder = 6_755_399_441_055_744.0

// `first` and `second` are the last row's carries, from the two times that it was divided by the
// base.
pub type Carry { first: Row = [0.0; 8], second: Row = [0.0; 8], doubt: Row = [0.0; 8] }

pub inline fn Carry.new() -> Carry { Carry {} }

// Writes the limbs for the next eight columns. After the last, pass a row of zeros.
pub inline fn Carry.next(edit self, columns: Row, edit limbs: [Limb]) {
  require limbs.size == 8

  var rest = [0.0; 8]
  for lane in 0..8 { rest[lane] = columns[lane] }
  carry_once(edit rest, edit @first)
  carry_once(edit rest, edit @second)
  for lane in 0..8 {
    whole = rest[lane] + rounder - rounder
    limbs[lane] = F32(whole)

    // A column near 2^50 has too few places for its error to show, so its size counts too.
    (error, size) = (rest[lane] - whole, @second[lane] * (1.0 / 2048.0))
    doubt = error.mul_add(error, size * size)
    @doubt[lane] = if doubt > @doubt[lane] { doubt } else { @doubt[lane] }
  }
}

inline fn carry_once(edit rest: Row, edit earlier: Row) {
  var carries = [0.0; 8], incoming = [0.0; 8]
  for lane in 0..8 {
    carries[lane] = rest[lane].mul_add(1.0 / F64(base), rounder) - rounder
  }

  for lane in 0..8 {
    incoming[lane] = if lane == 0 { earlier[7] } else { carries[lane - 1] }
  }

  for lane in 0..8 {
    rest[lane] = carries[lane].mul_add(-F64(base), rest[lane]) + incoming[lane]
  }

  for lane in 0..8 { earlier[lane] = carries[lane] }
}

// Says whether every column so far was small enough, and near enough to a whole number.
pub inline fn Carry.is_sure(self) -> Bool {
  var doubts = 0
  for lane in 0..8 { doubts += Int(@doubt[lane] >= max_doubt * max_doubt) }
  doubts == 0
}
