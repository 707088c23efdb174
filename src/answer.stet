// A riddle's answer, as the text that's printed.
import ./convolution { Workspace }
import ./decimal
import ./estimate { Estimate }
import ./fixed
import ./fraction { LowBits }
import ./integer { Integer, Term }
import ./remainder
import ./report
import ./solver
import ./squares { Squares }

// Where a number's digits are in the text.
type Span { start: Size, end: Size }

// Only this module can make these two, and it audits each, so no unchecked digits are printed. A
// Parade fits its verse, and an Answer is also the smallest that does.
pub type Parade { squares: Squares, text: List<u8>, spans: [Span; 3] }
pub type Answer { pub readonly text: List<u8> }

// N·y², y and x, in the order that they're printed.
type Numbers = [Integer; 3]

// A failed audit can only be a bug, so it panics.
pub fn Parade.find(estimate: Estimate) -> Parade {
  numbers = audited_numbers(estimate)
  parade = Parade.write(estimate.squares, numbers)
  if not parade.reads_as(numbers) { panic("the digits aren't those of the answer") }
  if not remainder.digits_fit(
    parade.squares.count,
    parade.digits(0),
    parade.digits(1),
    parade.digits(2),
  ) {
    panic("the digits don't satisfy their equation")
  }

  if not estimate.allows(parade.magnitude()) { panic("the answer isn't the size of its estimate") }
  parade
}

// So does this.
pub fn Parade.confirm(take self, least: LowBits) -> Answer {
  if not @agrees_with(least) { panic("the answer isn't the smallest") }
  Answer { text: take @text }
}

// Says whether more penguins march in this parade than in the other.
pub fn Parade.outnumbers(self, other: Parade) -> Bool {
  (mine, theirs) = (@digits(0), other.digits(0))
  (mine.size, mine) > (theirs.size, theirs)
}

// The workspace is gone before the text is made, so they can use the same memory.
fn audited_numbers(estimate: Estimate) -> Numbers {
  var room = Workspace(estimate.digits() / 2 / decimal.digits_per_limb + 1)
  solution = solver.solve(estimate, edit room)
  multiply_out(estimate.squares, take solution.y, take solution.x, edit room)
    else panic("the answer doesn't satisfy its equation")
}

// Returns none unless N·y² + 1 = x².
fn multiply_out(
  squares: Squares,
  take side: Integer,
  take great_side: Integer,
  edit room: Workspace,
) -> Numbers? {
  marchers = times(side.squared(edit room), squares.count)
  if great_side.squared(edit room).is_above(marchers, 1) {
    [marchers, side, great_side]
  } else {
    none
  }
}

fn times(take number: Integer, factor: Int) -> Integer { integer.sum([Term { factor, number }]) }

// The digits go straight into their places, since they're nearly all of the text.
fn Parade.write(squares: Squares, numbers: Numbers) -> Parade {
  sizes = fixed.map(numbers, number => decimal.digit_count(number))
  frame = report.frame(squares.count, sizes[0])
  var text = List<u8>(), spans = [Span { start: 0, end: 0 }; 3]
  text.reserve_exact(sizes.sum() + frame.sum(piece => piece.size))
  for at, number in numbers {
    text.extend(frame[at])
    spans[at] = Span { start: text.size, end: text.size + sizes[at] }
    text.grow_by(sizes[at], 0)
    decimal.write(number, edit text[spans[at].start..])
  }

  text.extend(frame[3])
  Parade { squares, text, spans }
}

fn Parade.digits(self, at: Int) -> [u8] { @text[@spans[at].start..@spans[at].end] }

// Reads the digits back, and says whether they're the very numbers that were multiplied out.
fn Parade.reads_as(self, numbers: Numbers) -> Bool {
  decimal.reads_as(@digits(0), numbers[0])
    and decimal.reads_as(@digits(1), numbers[1])
    and decimal.reads_as(@digits(2), numbers[2])
}

// Returns the base-10 logarithm of the number marching.
fn Parade.magnitude(self) -> F64 {
  leading = @digits(0).first_items(17)
  F64(@digits(0).size - leading.size) + (leading.to_float() else panic("not a number")).log10()
}

fn Parade.agrees_with(self, least: LowBits) -> Bool {
  least.squares == @squares and least.y == low_bits(@digits(1)) and least.x == low_bits(@digits(2))
}

// Returns a decimal number modulo 2^64, which divides 10^64.
fn low_bits(digits: [u8]) -> u64 {
  var bits: u64 = 0
  for digit in digits.last_items(64) { bits = bits *% 10 +% u64(digit - '0') }
  bits
}
