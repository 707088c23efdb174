fn squares_of(count: Int) -> Squares { Squares.of(count) else panic("a perfect square") }

fn for_two_squares(side: Str, great_side: Str, marchers: Str) -> Answer {
  Answer {
    squares: squares_of(2),
    side: copy side.bytes,
    great_side: copy great_side.bytes,
    marchers: copy marchers.bytes,
  }
}

fn answer_for(count: Int) -> Answer { Answer.find(Estimate.of(squares_of(count))) }

fn fits(answer: Answer) -> Bool {
  answer.fits_verse(multiply_out(answer.squares, answer.side) else return false)
}

test "two squares of four, and the king, make a square of nine" {
  expect answer_for(2) == for_two_squares("2", "3", "8")
}

test "the audit notices any wrong digit" {
  var answer = answer_for(each(991, 9949))
  edit digits = match each(0..3) {
    0 => answer.side
    1 => answer.great_side
    else => answer.marchers
  }

  at = each(0..digits.size)
  digits[at] = '0' + (digits[at] - '0' + 1) % 10
  expect not fits(answer)
}

test "the audit notices a parade that fits but is empty, or isn't the smallest" {
  answer = each(for_two_squares("0", "1", "0"), for_two_squares("12", "17", "288"))
  expect fits(answer) and not answer.matches_continued_fraction()
}

type ModestCount = Int where 1 <= it <= 50_000_000

test "the solver's answers pass the audit" (count: ModestCount) {
  squares = Squares.of(count) else return
  answer = Answer.find(Estimate.of(squares))
  expect fits(answer) and answer.matches_continued_fraction()
}
