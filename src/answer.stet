// A riddle's answer, as the digits that are printed.
import ./natural { Natural }
import ./solver
import ./squares { Squares }

// Only this module can make an Answer, and it audits each one, so no unchecked digits are printed.
pub type Answer {
  pub readonly squares: Squares,
  pub readonly side: Text,        // y, the side of each of the equal squares
  pub readonly great_side: Text,  // x, the side of the great square
  pub readonly marchers: Text,    // N·y², which leaves out the king
}

// A failed audit can only be a bug, so it panics.
pub fn Answer.find(squares: Squares) -> Answer {
  solution = solver.solve(squares)
  answer = Answer {
    squares,
    side: solution.y.decimal(),
    great_side: solution.x.decimal(),
    marchers: solution.y.times(solution.y).times(Natural(squares.count)).decimal(),
  }

  if not answer.fits_verse() { panic("the answer doesn't satisfy its equation") }
  if not answer.matches_continued_fraction() { panic("the answer isn't the smallest") }
  answer
}

// Reads the digits back, and multiplies them out.
fn Answer.fits_verse(self) -> Bool {
  y = Natural.from_decimal(@side) else return false
  x = Natural.from_decimal(@great_side) else return false
  marchers = Natural.from_decimal(@marchers) else return false
  y.times(y).times(Natural(@squares.count)) == marchers and marchers.plus(Natural(1)) == x.times(x)
}

// Runs the continued-fraction method modulo 2^64, where it needs no long numbers. It shares nothing
// with the chakravala or with Natural, so it would notice a missed midpoint or a fault in the
// limbs.
fn Answer.matches_continued_fraction(self) -> Bool {
  var p = 0, q = 1, is_even_term = true
  var x: u64 = 1, y: u64 = 0, earlier_x: u64 = 0, earlier_y: u64 = 1
  loop {
    term = (@squares.root + p) / q
    (x, earlier_x) = (x *% u64(term) +% earlier_x, x)
    (y, earlier_y) = (y *% u64(term) +% earlier_y, y)
    p = term * q - p
    q = (@squares.count - p * p) / q
    is_even_term = not is_even_term
    if q == 1 and is_even_term { return x == low_bits(@great_side) and y == low_bits(@side) }
  }
}

// Returns a decimal number modulo 2^64.
fn low_bits(digits: Str) -> u64 {
  var bits: u64 = 0
  for digit in digits.bytes { bits = bits *% 10 +% u64(digit - '0') }
  bits
}
