import ./helpers { estimate_of, squares_of }
import ./panics

fn parade_for(count: Int, question: Question = :marchers) -> Draft {
  Parade.find(estimate_of(count), question).draft
}

fn numbers_for(count: Int, question: Question = :marchers) -> Numbers {
  solved_numbers(estimate_of(count), question)
}

fn checked(
  count: Int,
  side: Integer,
  great_side: Integer,
  question: Question = :marchers,
) -> Numbers? {
  var room = Workspace(0)
  multiply_out(squares_of(count), question, side, great_side, edit room)
}

type Which = answer | side | great_side

fn Numbers.at(self, which: Which) -> edit Integer {
  match which {
    :answer => @answer
    :side => @side
    :great_side => @great_side
  }
}

fn is_smallest(parade: Draft) -> Bool { parade.agrees_with(fraction.low_bits([parade.squares])[0]) }

test "two squares of four, and the king, make a square of nine" {
  parade = parade_for(2)
  expect parade.digits(parade.answer) == "8".bytes and parade.digits(parade.side) == "2".bytes
  expect parade.digits(parade.great_side) == "3".bytes
  with_king = parade_for(2, :great_square)
  expect with_king.digits(with_king.answer) == "9".bytes
}

test "the audit notices any wrong digit" {
  (count, question) = (each(991, 9949), each(Question.all))
  var parade = parade_for(count, question)
  span = each(parade.answer, parade.side, parade.great_side)
  edit digit = parade.text[each(span.start..span.end)]
  digit = '0' + (digit - '0' + 1) % 10
  expect not parade.reads_as(numbers_for(count, question))
}

test "the audit notices a side that's wrong in any limb" {
  var numbers = numbers_for(9949)
  edit wrong = numbers.at(each(Which.side, Which.great_side))
  var error = Integer(1)
  for _ in 0..each(0..wrong.limbs.size) { error = times(error, 1_000_000) }
  wrong = integer.sum([Term { factor: 1, number: wrong }, Term { factor: 1, number: error }])
  expect checked(9949, numbers.side, numbers.great_side, each(Question.all)) is none
}

test "the audit notices a parade that fits but isn't the smallest" {
  question = each(Question.all)
  numbers = try checked(2, Integer(12), Integer(17), question)
  parade = Draft.write(squares_of(2), question, numbers)
  expect parade.reads_as(numbers) and not is_smallest(parade)
}

test "and one that fits but is empty" {
  (question, text) = each((Question.marchers, "001"), (Question.great_square, "101"))
  expect checked(2, Integer(0), Integer(1), question) is not none
  empty = Draft {
    squares: squares_of(2),
    question,
    text: copy text.bytes,
    answer: Span { start: 0, end: 1 },
    side: Span { start: 1, end: 2 },
    great_side: Span { start: 2, end: 3 },
  }

  expect not is_smallest(empty)
}

// The rest of these make a fault, and expect the program's own steps to stop at it.
fn finding_panics_with(estimate: Estimate) -> Text? {
  question = each(Question.all)
  panics.message_of(() => { _ = Parade.find(estimate, question) })
}

// This allows an answer of any size.
fn vague_estimate(count: Int) -> Estimate {
  Estimate { ..estimate_of(count), error: F64.infinity() }
}

fn audit_panics_with(draft: Draft, numbers: Numbers) -> Text? {
  panics.message_of(() => {
    _ = draft.audit(numbers, vague_estimate(draft.squares.count))
  })
}

test "no parade is made from a solver's wrong answer" {
  unsquared = Estimate { ..estimate_of(2), needs_squaring: false }
  expect finding_panics_with(unsquared) == "the answer doesn't satisfy its equation"
}

test "nor from one that's outside its estimate's error" {
  right = estimate_of(9949)
  wrong = Estimate { ..right, magnitude: right.magnitude + each(-1e-8, 1e-8) }
  expect finding_panics_with(wrong) == "the answer isn't the size of its estimate"
}

test "nor from digits that aren't those of the numbers, even if they fit" {
  numbers = numbers_for(2)
  expect audit_panics_with(Draft.write(squares_of(2), :marchers, numbers), numbers) is none
  larger = Draft.write(squares_of(2), :marchers, try checked(2, Integer(12), Integer(17)))
  expect audit_panics_with(larger, numbers) == "the digits aren't those of the answer"
}

test "nor from numbers that a faulty multiplication has let by" {
  question = each(Question.all)
  var numbers = numbers_for(9949, question)
  edit wrong = numbers.at(each(Which.all))
  wrong = times(wrong, 3)
  expect audit_panics_with(Draft.write(squares_of(9949), question, numbers), numbers)
    == "the digits don't satisfy their equation"
}

test "nor from the answer to the other question" {
  count = each(2, 11, 9949)
  for asked in Question.all {
    for answered in Question.all {
      numbers = numbers_for(count, answered)
      message = audit_panics_with(Draft.write(squares_of(count), asked, numbers), numbers)
      expect message
        == if asked == answered { none } else { "the digits don't satisfy their equation" }
    }
  }
}

fn confirming_panics_with(parade: Parade, count: Int) -> Text? {
  panics.message_of(() => {
    _ = parade.confirm(fraction.low_bits([squares_of(count)])[0])
  })
}

test "a parade that isn't the smallest never becomes an answer" {
  numbers = try checked(2, Integer(12), Integer(17))
  larger = Draft.write(squares_of(2), :marchers, numbers).audit(numbers, vague_estimate(2))
  expect confirming_panics_with(larger, 2) == "the answer isn't the smallest"
}

test "nor does one that's compared with another number's continued fraction" {
  parade = Parade.find(estimate_of(2), each(Question.all))
  expect confirming_panics_with(parade, 2) is none
  expect confirming_panics_with(parade, 8) == "the answer isn't the smallest"
}

type ModestCount = Int where 1 <= it <= 50_000_000

test "the solver's answers pass the audit" (count: ModestCount) {
  if Squares.of(count) is none { return }
  for question in Question.all {
    parade = parade_for(count, question)
    expect parade.reads_as(numbers_for(count, question)) and is_smallest(parade)
  }
}
