// Checks an answer's equation on its digits alone, by casting out a large number in place of nines.
//
// It shares no code with Integer or the transform. So a fault in those that spoils an answer can't
// also hide it, as it might when the answer is multiplied out.
part proofs/remainder

import ./decimal { are_digits, spelled }
import ./question { Question }
import ./squares { Count }

// This divides 10^40 - 1, so digits that are 40 places apart count for the same. The transform's
// lengths are powers of 2, and no such number of limbs is a multiple of 40 places.
pub const modulus = 9_999_000_099_990_001
const width = 40

type Remainder = Int where 0 <= it < modulus

// N·y² plus the king is x², and the answer is the one that was asked for, all modulo `modulus`.
pub spec fn fit(count: Int, question: Question, answer: Int, side: Int, great_side: Int) -> Bool {
  (marchers, great_square) = (count * side * side, great_side * great_side)
  match question {
    :marchers => are_alike(marchers, answer) and are_alike(answer + 1, great_square)
    :great_square => are_alike(marchers + 1, answer) and are_alike(answer, great_square)
  }
}

spec fn are_alike(a: Int, b: Int) -> Bool { a % modulus == b % modulus }

pub fn digits_fit(
  count: Count,
  question: Question,
  answer: [u8],
  side: [u8],
  great_side: [u8],
) -> Bool {
  proved require are_digits(answer), are_digits(side), are_digits(great_side)
  claim result == fit(count, question, spelled(answer), spelled(side), spelled(great_side))

  (total, y, x) = (remainder_of(answer), remainder_of(side), remainder_of(great_side))
  marchers = times(times(count % modulus, y), y)
  (marchers + question.kings) % modulus == total and (marchers + 1) % modulus == times(x, x)
}

fn times(a: Remainder, b: Remainder) -> Remainder { Remainder(i128(a) * b % modulus) }

// Writes the digits in rows of `width`, after any that are left over, and adds up each column.
simd fn remainder_of(digits: [u8]) -> Remainder {
  proved require are_digits(digits)
  claim result == spelled(digits) % modulus

  (rows, extra) = (digits.size / width, digits.size % width)
  var first: Remainder = 0
  for at in 0..extra {
    invariant first == spelled(digits[..at]) % modulus

    first = (10 * first + Int(digits[at] - '0')) % modulus
  }

  if rows == 0 { return first }

  var sums = [u64(0); width]
  spec var multiples = 0
  for done in 0..rows {
    invariant every at in 0..width { '0' * done <= sums[at] <= '9' * done }
    invariant spelled(digits[..extra + width * done])
      == spelled(digits[..extra]) + total_of(sums, done, width) + multiples * modulus

    start = extra + width * done
    row = digits[start..start + width]
    spec before = sums
    for at in 0..width { sums[at] = sums[at] +% u64(row[at]) }

    proof one_more_row(before, sums, row, done, width)
    proof decimal.more_digits(digits, start, start + width)
    spec multiples += spelled(digits[..start]) * multiples_in_row()
  }

  var rest: Remainder = 0
  for at in 0..width {
    invariant rest == total_of(sums, rows, at) % modulus and total_of(sums, rows, at) >= 0

    column = Int(sums[at]) - Int('0') * rows
    rest = (10 * rest + column) % modulus
  }

  (first + rest) % modulus
}
