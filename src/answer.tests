fn squares_of(count: Int) -> Squares { Squares.of(count) else panic("a perfect square") }

fn for_two_squares(side: Str, great_side: Str, marchers: Str) -> Digits {
  Digits {
    squares: squares_of(2),
    side: copy side.bytes,
    great_side: copy great_side.bytes,
    marchers: copy marchers.bytes,
  }
}

fn digits_for(count: Int) -> Digits { Parade.find(Estimate.of(squares_of(count))).digits }

fn fits_verse(digits: Digits) -> Bool {
  digits.fit_verse(multiply_out(digits.squares, digits.side) else return false)
}

fn is_smallest(digits: Digits) -> Bool { digits.agree_with(fraction.low_bits([digits.squares])[0]) }

test "two squares of four, and the king, make a square of nine" {
  expect digits_for(2) == for_two_squares("2", "3", "8")
}

test "the audit notices any wrong digit" {
  var answer = digits_for(each(991, 9949))
  edit digits = match each(0..3) {
    0 => answer.side
    1 => answer.great_side
    else => answer.marchers
  }

  at = each(0..digits.size)
  digits[at] = '0' + (digits[at] - '0' + 1) % 10
  expect not fits_verse(answer)
}

test "the audit notices a parade that fits but is empty, or isn't the smallest" {
  answer = each(for_two_squares("0", "1", "0"), for_two_squares("12", "17", "288"))
  expect fits_verse(answer) and not is_smallest(answer)
}

type ModestCount = Int where 1 <= it <= 50_000_000

test "the solver's answers pass the audit" (count: ModestCount) {
  if Squares.of(count) is none { return }
  answer = digits_for(count)
  expect fits_verse(answer) and is_smallest(answer)
}
