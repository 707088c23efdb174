// A riddle's answer, as the text that's printed.
import ./convolution { Workspace }
import ./decimal { are_digits, spelled }
import ./estimate { Estimate }
import ./fixed
import ./fraction { LowBits }
import ./integer { Integer, Term }
import ./question { Question }
import ./remainder
import ./report
import ./solver
import ./squares { Squares }

// Where a number's digits are in the text.
type Span { start: Size, end: Size }

// A riddle's text, before its digits have been read back.
type Draft { squares: Squares, question: Question, text: List<u8>, spans: [Span; 3] }

// Only this module can make these two, and it audits each, so no unchecked digits are printed. A
// Parade fits its verse, and an Answer is also the smallest that does.
pub type Parade { draft: Draft }
  claim @draft.fits_its_verse()

pub type Answer { pub readonly text: List<u8> }

// The answer, y and x, in the order that they're printed. The answer is N·y², or x² with the king.
type Numbers = [Integer; 3]

spec fn Draft.has_digits_in(self, at: Int) -> Bool {
  0 <= at < 3
    and @spans[at].start < @spans[at].end <= @text.size
    and are_digits(@text[@spans[at].start..@spans[at].end])
}

// The number that a reader finds at one of the three places.
spec fn Draft.number(self, at: Int) -> Int {
  if @has_digits_in(at) { spelled(@text[@spans[at].start..@spans[at].end]) } else { -1 }
}

spec fn Draft.spells(self, numbers: Numbers) -> Bool {
  every at in 0..3 { @has_digits_in(at) and @number(at) == numbers[at].value() }
}

spec fn Draft.fits_its_verse(self) -> Bool {
  (every at in 0..3 { @has_digits_in(at) })
    and remainder.fit(@squares.count, @question, @number(0), @number(1), @number(2))
}

spec fn Draft.ends_as(self, least: LowBits) -> Bool {
  least.squares == @squares
    and @number(1) % (1 << 64) == least.y
    and @number(2) % (1 << 64) == least.x
}

pub fn Parade.find(estimate: Estimate, question: Question) -> Parade {
  claim result.draft.squares == estimate.squares and result.draft.question == question
  claim any multiply_out(squares, asked, _, _, _) returned some(numbers) {
    squares == estimate.squares and asked == question and result.draft.spells(numbers)
  }

  numbers = audited_numbers(estimate, question)
  Draft.write(estimate.squares, question, numbers).audit(numbers, estimate)
}

// A failed audit can only be a bug, so it panics.
fn Draft.audit(take self, numbers: Numbers, estimate: Estimate) -> Parade {
  claim result.draft == self and @spells(numbers)

  if not @reads_as(numbers) { panic("the digits aren't those of the answer") }
  if not remainder.digits_fit(@squares.count, @question, @digits(0), @digits(1), @digits(2)) {
    panic("the digits don't satisfy their equation")
  }

  if not estimate.allows(@magnitude()) { panic("the answer isn't the size of its estimate") }
  Parade { draft: self }
}

// So does this.
pub fn Parade.confirm(take self, least: LowBits) -> Answer {
  claim result.text == @draft.text and @draft.ends_as(least)

  if not @draft.agrees_with(least) { panic("the answer isn't the smallest") }
  Answer { text: take @draft.text }
}

// Returns the length of the answer.
pub fn Parade.digits(self) -> Int { @draft.digits(0).size }

// Says whether more penguins march in this parade than in the other. It goes by the great squares'
// sides, which don't depend on the question.
pub fn Parade.outnumbers(self, other: Parade) -> Bool {
  (mine, theirs) = (@draft.digits(2), other.draft.digits(2))
  (mine.size, mine) > (theirs.size, theirs)
}

// The workspace is gone before the text is made, so they can use the same memory.
fn audited_numbers(estimate: Estimate, question: Question) -> Numbers {
  var room = Workspace(estimate.digits(question) / 2 / decimal.digits_per_limb + 1)
  solution = solver.solve(estimate, edit room)
  multiply_out(estimate.squares, question, take solution.y, take solution.x, edit room)
    else panic("the answer doesn't satisfy its equation")
}

// Returns none unless N·y² + 1 = x².
fn multiply_out(
  squares: Squares,
  question: Question,
  take side: Integer,
  take great_side: Integer,
  edit room: Workspace,
) -> Numbers? {
  claim if result is some(numbers) { numbers[1] == side and numbers[2] == great_side }
  claim if result is some(numbers) {
    any Integer.squared(number, _) returned square {
      number == great_side
        and square.value() == numbers[0].value() + if question is :marchers { 1 } else { 0 }
    }
  }

  // The answer is what N·y² was multiplied out to, and one more if it counts the king.
  claim if result is some(numbers) {
    any times(side_squared, factor) returned marchers {
      factor == squares.count
        and (any Integer.squared(number, _) returned square {
          number == side and square == side_squared
        })
        and numbers[0].value() == marchers.value() + if question is :great_square { 1 } else { 0 }
    }
  }

  marchers = times(side.squared(edit room), squares.count)
  great_square = great_side.squared(edit room)
  if not great_square.is_above(marchers, 1) { return none }
  match question {
    :marchers => [marchers, side, great_side]
    :great_square => [great_square, side, great_side]
  }
}

fn times(take number: Integer, factor: Int) -> Integer { integer.sum([Term { factor, number }]) }

// The digits go straight into their places, since they're nearly all of the text.
fn Draft.write(squares: Squares, question: Question, numbers: Numbers) -> Draft {
  // The words are chosen for the same question that the digits are audited against.
  claim before report.frame(count, asked, _) { count == squares.count and asked == question }
  claim result.squares == squares and result.question == question

  sizes = fixed.map(numbers, number => decimal.digit_count(number))
  frame = report.frame(squares.count, question, sizes[0])
  var text = List<u8>(), spans = [Span { start: 0, end: 0 }; 3]
  text.reserve_exact(sizes.sum() + frame.sum(piece => piece.size))
  for at, number in numbers {
    text.extend(frame[at])
    spans[at] = Span { start: text.size, end: text.size + sizes[at] }
    text.grow_by(sizes[at], 0)
    decimal.write(number, edit text[spans[at].start..])
  }

  text.extend(frame[3])
  Draft { squares, question, text, spans }
}

fn Draft.digits(self, at: Int) -> [u8] { @text[@spans[at].start..@spans[at].end] }

// Reads the digits back, and says whether they're the very numbers that were multiplied out.
fn Draft.reads_as(self, numbers: Numbers) -> Bool {
  claim if result { @spells(numbers) }

  decimal.reads_as(@digits(0), numbers[0])
    and decimal.reads_as(@digits(1), numbers[1])
    and decimal.reads_as(@digits(2), numbers[2])
}

// Returns the base-10 logarithm of the number marching. If the answer is longer than its leading
// digits, taking the king from those changes it by far less than any estimate's error.
fn Draft.magnitude(self) -> F64 {
  leading = @digits(0).first_items(17)
  marchers = (leading.to_float() else panic("not a number")) - F64(@question.kings)
  F64(@digits(0).size - leading.size) + marchers.log10()
}

fn Draft.agrees_with(self, least: LowBits) -> Bool {
  claim if @has_digits_in(1) and @has_digits_in(2) { result == @ends_as(least) }

  least.squares == @squares and least.y == low_bits(@digits(1)) and least.x == low_bits(@digits(2))
}

// Returns a decimal number modulo 2^64, which divides 10^64.
fn low_bits(digits: [u8]) -> u64 {
  claim if are_digits(digits) { result == spelled(digits) % (1 << 64) }

  var bits: u64 = 0
  last = digits.last_items(64)
  for at, digit in last {
    invariant if are_digits(digits) { bits == spelled(last[..at]) % (1 << 64) }

    bits = bits *% 10 +% u64(digit - '0')
  }

  proof decimal.more_digits(digits, digits.size - last.size, digits.size)

  // The earlier digits count for a multiple of 10^64.
  prove Int(10).power(64) == (1 << 64) * Int(5).power(64)

  bits
}
