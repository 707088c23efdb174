// The library's big integers, which have binary limbs, say what's right.
import big { Nat }
import sim
import tasks

// Runs of nines and zeros make carries and borrows travel a long way.
type Piece = nines | zeros | one | other(u64)

fn digits_of(pieces: [Piece]) -> Text {
  var text = "0"
  for piece in pieces {
    text.add(match piece {
      :nines => "9".repeat(18)
      :zeros => "0".repeat(18)
      :one => "0".repeat(17) + "1"
      :other(number) => "{number}"
    })
  }

  text
}

fn ours(digits: Str) -> Natural { Natural.from_decimal(digits) else panic("not a number") }

fn theirs(digits: Str) -> Nat {
  Nat.parse_decimal(digits, digits.size) else panic("not a number")
}

test "digits read back as the same number" (pieces: List<Piece>) {
  digits = digits_of(pieces)
  expect ours(digits).decimal() == theirs(digits).decimal()
}

test "only digits are read" {
  expect Natural.from_decimal(each("", "-1", "+1", "1 ", "1,000", "é", "x" + "1".repeat(18)))
    is none
}

test "a machine integer keeps its value" {
  number = each(i128(0), i128(base) - 1, i128(base), i128(base) * base, i128.max_value())
  expect Natural(number).decimal() == "{number}"
}

test "sums, differences and products match the library's" (left: List<Piece>, right: List<Piece>) {
  a = digits_of(left)
  b = digits_of(right)
  total = ours(a).plus(ours(b))
  expect total.decimal() == theirs(a).add(theirs(b)).decimal()
  expect total.minus(ours(b)) == ours(a)
  expect ours(a).times(ours(b)).decimal() == theirs(a).mul(theirs(b)).decimal()
}

type Divisor = Int where it > 0

test "division undoes multiplication" (pieces: List<Piece>, divisor: Divisor) {
  number = ours(digits_of(pieces))
  expect number.times(Natural(divisor)).divided_exactly(divisor) == number
}

test "a result that isn't a natural number is never returned" {
  sim.allow_panics(2)
  expect tasks.isolated(() => Natural(7).divided_exactly(2)) fails tasks.StopReport { .. }
  expect tasks.isolated(() => Natural(7).minus(Natural(8))) fails tasks.StopReport { .. }
}
