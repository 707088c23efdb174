// A riddle's answer, as the digits that are printed.
import ./decimal
import ./estimate { Estimate }
import ./fraction { LowBits }
import ./integer { Integer, Term }
import ./solver
import ./squares { Squares }

pub data Digits {
  squares: Squares,
  side: List<u8>,        // y, the side of each of the equal squares
  great_side: List<u8>,  // x, the side of the great square
  marchers: List<u8>,    // N·y², which leaves out the king
}

// Only this module can make these two, and it audits each, so no unchecked digits are printed. A
// Parade fits its verse, and an Answer is also the smallest that does.
pub type Parade { digits: Digits }
pub type Answer { pub readonly digits: Digits }

// A failed audit can only be a bug, so it panics.
pub fn Parade.find(estimate: Estimate) -> Parade {
  squares = estimate.squares
  (side, great_side) = digits_of_sides(estimate)
  marching = multiply_out(squares, side) else panic("the side isn't a number")
  digits = Digits { squares, side, great_side, marchers: decimal.write(marching) }
  if not digits.fit_verse(marching) { panic("the answer doesn't satisfy its equation") }
  Parade { digits }
}

// So does this.
pub fn Parade.confirm(take self, least: LowBits) -> Answer {
  if not @digits.agree_with(least) { panic("the answer isn't the smallest") }
  Answer { digits: take @digits }
}

fn digits_of_sides(estimate: Estimate) -> (List<u8>, List<u8>) {
  solution = solver.solve(estimate)
  (decimal.write(solution.y), decimal.write(solution.x))
}

// Reads y back from its digits, and returns N·y².
fn multiply_out(squares: Squares, side: [u8]) -> Integer? {
  square = (try decimal.parse(side)).squared()
  integer.sum([Term { factor: squares.count, number: square }])
}

// Reads the other digits back, and multiplies them out. `marching` is what `multiply_out` made of
// the side's.
fn Digits.fit_verse(self, take marching: Integer) -> Bool {
  marchers = decimal.parse(@marchers) else return false
  if not marchers.is_above(marching, 0) { return false }
  x = decimal.parse(@great_side) else return false
  x.squared().is_above(marchers, 1)
}

fn Digits.agree_with(self, least: LowBits) -> Bool {
  least.squares == @squares and least.x == low_bits(@great_side) and least.y == low_bits(@side)
}

// Returns a decimal number modulo 2^64, which divides 10^64.
fn low_bits(digits: [u8]) -> u64 {
  var bits: u64 = 0
  for digit in digits.last_items(64) { bits = bits *% 10 +% u64(digit - '0') }
  bits
}
