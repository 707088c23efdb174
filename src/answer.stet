// A riddle's answer, as the text that's printed.
import ./convolution { Workspace }
import ./decimal { are_digits, spelled }
import ./estimate { Estimate }
import ./fraction { LowBits }
import ./integer { Integer, Term }
import ./question { Question }
import ./remainder
import ./report
import ./solver
import ./squares { Squares }

// Where a number's digits are in the text.
type Span { start: Size, end: Size }

// The numbers that a riddle prints. `side` is y and `great_side` is x. The answer is N·y², or x²
// with the king.
type Numbers { answer: Integer, side: Integer, great_side: Integer }

// A riddle's text, and where each of those is in it, before its digits have been read back.
type Draft {
  squares: Squares,
  question: Question,
  text: List<u8>,
  answer: Span,
  side: Span,
  great_side: Span,
}

// Only this module can make these two, and it audits each, so no unchecked digits are printed. A
// Parade fits its verse, and an Answer is also the smallest that does.
pub type Parade { draft: Draft }
  claim @draft.fits_its_verse()

pub type Answer { pub readonly text: List<u8> }

spec fn Draft.has_digits_in(self, span: Span) -> Bool {
  span.start < span.end <= @text.size and are_digits(@text[span.start..span.end])
}

spec fn Draft.has_all_digits(self) -> Bool {
  @has_digits_in(@answer) and @has_digits_in(@side) and @has_digits_in(@great_side)
}

// The number that a reader finds there.
spec fn Draft.number(self, span: Span) -> Int {
  if @has_digits_in(span) { spelled(@text[span.start..span.end]) } else { -1 }
}

spec fn Draft.spells(self, numbers: Numbers) -> Bool {
  @has_all_digits()
    and @number(@answer) == numbers.answer.value()
    and @number(@side) == numbers.side.value()
    and @number(@great_side) == numbers.great_side.value()
}

spec fn Draft.fits_its_verse(self) -> Bool {
  @has_all_digits()
    and remainder.fit(
      @squares.count,
      @question,
      @number(@answer),
      @number(@side),
      @number(@great_side),
    )
}

spec fn Draft.ends_as(self, least: LowBits) -> Bool {
  least.squares == @squares
    and @number(@side) % (1 << 64) == least.y
    and @number(@great_side) % (1 << 64) == least.x
}

pub fn Parade.find(estimate: Estimate, question: Question) -> Parade {
  claim result.draft.squares == estimate.squares and result.draft.question == question
  claim any multiply_out(squares, asked, _, _, _) returned some(numbers) {
    squares == estimate.squares and asked == question and result.draft.spells(numbers)
  }

  numbers = solved_numbers(estimate, question)
  Draft.write(estimate.squares, question, numbers).audit(numbers, estimate)
}

// Checks the digits against the numbers, the equation and the estimate. A failed audit can only be
// a bug, so it panics.
fn Draft.audit(take self, numbers: Numbers, estimate: Estimate) -> Parade {
  claim result.draft == self and @spells(numbers)

  if not @reads_as(numbers) { panic("the digits aren't those of the answer") }
  (answer, side, great_side) = (@digits(@answer), @digits(@side), @digits(@great_side))
  if not remainder.digits_fit(@squares.count, @question, answer, side, great_side) {
    panic("the digits don't satisfy their equation")
  }

  if not estimate.allows(@magnitude()) { panic("the answer isn't the size of its estimate") }
  Parade { draft: self }
}

// Checks that this is the smallest parade, by comparing x and y with the continued fraction's
// modulo 2^64. Only a bug can make them differ, so then it panics.
pub fn Parade.confirm(take self, least: LowBits) -> Answer {
  claim result.text == @draft.text and @draft.ends_as(least)

  if not @draft.agrees_with(least) { panic("the answer isn't the smallest") }
  Answer { text: take @draft.text }
}

// Returns the length of the answer.
pub fn Parade.digits(self) -> Int { @draft.digits(@draft.answer).size }

// Says whether more penguins march in this parade than in the other. It goes by the great squares'
// sides, which don't depend on the question.
pub fn Parade.outnumbers(self, other: Parade) -> Bool {
  (mine, theirs) = (@draft.digits(@draft.great_side), other.draft.digits(other.draft.great_side))
  (mine.size, mine) > (theirs.size, theirs)
}

// Solves the equation, and multiplies the solution out. The workspace is gone before the text is
// made, so they can use the same memory.
fn solved_numbers(estimate: Estimate, question: Question) -> Numbers {
  var room = Workspace(estimate.digits(question) / 2 / decimal.digits_per_limb + 1)
  solution = solver.solve(estimate, edit room)
  multiply_out(estimate.squares, question, take solution.y, take solution.x, edit room)
    else panic("the answer doesn't satisfy its equation")
}

// Returns none unless N·y² + 1 = x².
fn multiply_out(
  squares: Squares,
  question: Question,
  take side: Integer,
  take great_side: Integer,
  edit room: Workspace,
) -> Numbers? {
  claim if result is some(numbers) { numbers.side == side and numbers.great_side == great_side }
  claim if result is some(numbers) {
    any Integer.squared(number, _) returned square {
      number == great_side
        and square.value() == numbers.answer.value() + if question is :marchers { 1 } else { 0 }
    }
  }

  // The answer is what N·y² was multiplied out to, and one more if it counts the king.
  claim if result is some(numbers) {
    any times(side_squared, factor) returned marchers {
      factor == squares.count
        and (any Integer.squared(number, _) returned square {
          number == side and square == side_squared
        })
        and numbers.answer.value()
          == marchers.value() + if question is :great_square { 1 } else { 0 }
    }
  }

  marchers = times(side.squared(edit room), squares.count)
  great_square = great_side.squared(edit room)
  if not great_square.is_above(marchers, 1) { return none }
  match question {
    :marchers => Numbers { answer: marchers, side, great_side }
    :great_square => Numbers { answer: great_square, side, great_side }
  }
}

fn times(take number: Integer, factor: Int) -> Integer { integer.sum([Term { factor, number }]) }

// The digits go straight into their places, since they're nearly all of the text.
fn Draft.write(squares: Squares, question: Question, numbers: Numbers) -> Draft {
  // The words are chosen for the same question that the digits are audited against.
  claim before report.frame(count, asked, _) { count == squares.count and asked == question }
  claim result.squares == squares and result.question == question

  answer_size = decimal.digit_count(numbers.answer)
  side_size = decimal.digit_count(numbers.side)
  great_side_size = decimal.digit_count(numbers.great_side)
  frame = report.frame(squares.count, question, answer_size)
  var text = List<u8>()
  text.reserve_exact(frame.size() + answer_size + side_size + great_side_size)
  answer = add_number(edit text, frame.before_answer, numbers.answer, answer_size)
  side = add_number(edit text, frame.before_side, numbers.side, side_size)
  great_side = add_number(edit text, frame.before_great_side, numbers.great_side, great_side_size)
  text.extend(frame.ending)
  Draft { squares, question, text, answer, side, great_side }
}

// Adds the words and then the number's `size` digits, and returns where those are.
fn add_number(edit text: List<u8>, words: Str, number: Integer, size: Int) -> Span {
  text.extend(words)
  start = text.size
  text.grow_by(size, 0)
  decimal.write(number, edit text[start..])
  Span { start, end: text.size }
}

fn Draft.digits(self, span: Span) -> [u8] { @text[span.start..span.end] }

// Reads the digits back, and says whether they're the very numbers that were multiplied out.
fn Draft.reads_as(self, numbers: Numbers) -> Bool {
  claim if result { @spells(numbers) }

  decimal.reads_as(@digits(@answer), numbers.answer)
    and decimal.reads_as(@digits(@side), numbers.side)
    and decimal.reads_as(@digits(@great_side), numbers.great_side)
}

// Returns the base-10 logarithm of the number marching. If the answer is longer than its leading
// digits, taking the king from those changes it by far less than any estimate's error.
fn Draft.magnitude(self) -> F64 {
  leading = @digits(@answer).first_items(17)
  marchers = (leading.to_float() else panic("not a number")) - F64(@question.kings)
  F64(@digits(@answer).size - leading.size) + marchers.log10()
}

fn Draft.agrees_with(self, least: LowBits) -> Bool {
  claim if @has_digits_in(@side) and @has_digits_in(@great_side) { result == @ends_as(least) }

  least.squares == @squares
    and least.y == low_bits(@digits(@side))
    and least.x == low_bits(@digits(@great_side))
}

// Returns a decimal number modulo 2^64, which divides 10^64.
fn low_bits(digits: [u8]) -> u64 {
  claim if are_digits(digits) { result == spelled(digits) % (1 << 64) }

  var bits: u64 = 0
  last = digits.last_items(64)
  for at, digit in last {
    invariant if are_digits(digits) { bits == spelled(last[..at]) % (1 << 64) }

    bits = bits *% 10 +% u64(digit - '0')
  }

  proof decimal.more_digits(digits, digits.size - last.size, digits.size)

  // The earlier digits count for a multiple of 10^64.
  prove Int(10).power(64) == (1 << 64) * Int(5).power(64)

  bits
}
