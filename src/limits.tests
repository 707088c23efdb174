import ./estimate { Entry }
import ./helpers { estimate_of }
import ./model
import ./squares { Squares }

fn expect_true_length_decides(estimate: Estimate) {
  question = each(Question.all)
  digits = model.digits(estimate.squares.count, question)
  for min_digits in max(1, digits - 2)..=digits + 2 {
    for max_digits in min_digits..=digits + 2 {
      expect Limits { min_digits, max_digits, question }.admit(estimate)
        == (min_digits <= digits <= max_digits)
    }
  }

  expect Limits { min_digits: digits, max_digits: digits, question }.digits_of(estimate) == digits
}

test "an answer's true length decides, however rough its estimate" {
  estimate = estimate_of(each(2, 3, 5, 61, 661, 56_149))
  expect_true_length_decides(estimate)
  magnitude = estimate.magnitude + each(-1.0, 0.0, 1.0)
  expect_true_length_decides(Estimate { ..estimate, magnitude, error: 1.5 })
}

// For r² - 1 the answer is r² - 1, and for r² ± 2 it's r⁴ ± 2r².
test "and however near it is to a power of ten, on either side" {
  expect_true_length_decides(estimate_of(Int(100).pow(each(1..=9)) + each(-2, -1, 2)))
}

test "and where the king adds a digit" {
  estimate = estimate_of(each(model.all_nines()))
  expect_true_length_decides(Estimate { ..estimate, error: each(estimate.error, 1.5) })
}

// Solving from either of these estimates would fail the answer's audit.
test "an answer that's clearly inside or outside isn't solved" {
  wrong = Estimate { ..estimate_of(61), magnitude: each(500.0, 500.5) }
  question = each(Question.all)
  expect not Limits { max_digits: 499, question }.admit(wrong)
  expect not Limits { min_digits: 502, question }.admit(wrong)
  expect Limits { min_digits: 500, max_digits: 501, question }.admit(wrong)
}

fn is_given_up(count: Count, limits: Limits) -> Bool {
  squares = Squares.of(count) else return false
  Entry { squares }.start().finish(limits.cutoff()) is none
}

test "no wheel is given up on if its answer is short enough" {
  for count in 2..=3000 {
    if Squares.of(count) is none { continue }
    expect not is_given_up(count, Limits { max_digits: model.digits(count) })
  }
}

// α is largest for its answer where k is near √N in the middle of the cycle, as it is for some
// here.
test "even among the largest numbers, with short cycles" {
  root = each(840, 30_000_000, 3_037_000_440)
  for gap in [1, 2, 3, 4, 5, 6, 8, root / 6, root / 3, root / 2, 2 * root / 3, root] {
    for count in [root * root - gap, root * root + gap] {
      expect not is_given_up(count, Limits { max_digits: model.digits(count) })
    }
  }
}

test "a long cycle is given up on early, and a short one beside it isn't" {
  square = Int(10).pow(18)
  expect is_given_up(square + 3, Limits { max_digits: each(1000, 1_000_001) })
  expect not is_given_up(square + 2, Limits { max_digits: 37 })
  expect not is_given_up(1_000_000_009, Limits {})
}
