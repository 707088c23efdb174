// A riddle's answer, as the digits that are printed.
import ./decimal
import ./estimate { Estimate }
import ./integer { Integer, Term }
import ./solver
import ./squares { Squares }

// Only this module can make an Answer, and it audits each one, so no unchecked digits are printed.
pub type Answer {
  pub readonly squares: Squares,
  pub readonly side: List<u8>,        // y, the side of each of the equal squares
  pub readonly great_side: List<u8>,  // x, the side of the great square
  pub readonly marchers: List<u8>,    // N·y², which leaves out the king
}

// A failed audit can only be a bug, so it panics.
pub fn Answer.find(estimate: Estimate) -> Answer {
  squares = estimate.squares
  (side, great_side) = digits_of_sides(estimate)
  marching = multiply_out(squares, side) else panic("the side isn't a number")
  answer = Answer { squares, side, great_side, marchers: decimal.write(marching) }
  if not answer.fits_verse(marching) { panic("the answer doesn't satisfy its equation") }
  if not answer.matches_continued_fraction() { panic("the answer isn't the smallest") }
  answer
}

fn digits_of_sides(estimate: Estimate) -> (List<u8>, List<u8>) {
  solution = solver.solve(estimate)
  (decimal.write(solution.y), decimal.write(solution.x))
}

// Reads y back from its digits, and returns N·y².
fn multiply_out(squares: Squares, side: [u8]) -> Integer? {
  square = (try decimal.parse(side)).squared()
  integer.sum([Term { factor: squares.count, number: square }])
}

// Reads the other digits back, and multiplies them out. `marching` is what `multiply_out` made of
// the side's.
fn Answer.fits_verse(self, take marching: Integer) -> Bool {
  marchers = decimal.parse(@marchers) else return false
  if not marchers.is_above(marching, 0) { return false }
  x = decimal.parse(@great_side) else return false
  x.squared().is_above(marchers, 1)
}

// Runs the continued-fraction method modulo 2^64, where it needs no long numbers. It shares nothing
// with the chakravala or with Integer, so it would notice a missed midpoint or a fault in the
// limbs.
fn Answer.matches_continued_fraction(self) -> Bool {
  var p = 0, q = 1, is_even_term = true
  var x: u64 = 1, y: u64 = 0, earlier_x: u64 = 0, earlier_y: u64 = 1
  loop {
    term = (@squares.root + p) / q
    (x, earlier_x) = (x *% u64(term) +% earlier_x, x)
    (y, earlier_y) = (y *% u64(term) +% earlier_y, y)
    p = term * q - p
    q = (@squares.count - p * p) / q
    is_even_term = not is_even_term
    if q == 1 and is_even_term { return x == low_bits(@great_side) and y == low_bits(@side) }
  }
}

// Returns a decimal number modulo 2^64, which divides 10^64.
fn low_bits(digits: [u8]) -> u64 {
  var bits: u64 = 0
  for digit in digits.last_items(64) { bits = bits *% 10 +% u64(digit - '0') }
  bits
}
