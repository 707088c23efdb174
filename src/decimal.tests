import ./convolution { Workspace }
import ./helpers { written }
import ./integer { Term }

// Runs of nines and zeros make carries and borrows travel a long way.
type Piece = nines | zeros | one | half | other(u64)

fn digits_of(pieces: [Piece]) -> Text {
  var text = "1"
  for piece in pieces {
    text.add(match piece {
      :nines => "9".repeat(18)
      :zeros => "0".repeat(18)
      :one => "0".repeat(17) + "1"
      :half => "500000"
      :other(number) => "{number}"
    })
  }

  text
}

// The plain version takes one digit at a time.
fn plain_parse(digits: Str) -> Integer {
  var number = Integer(0)
  for digit in digits.bytes {
    number =
      integer.sum([Term { factor: 10, number }, Term { factor: digit - '0', number: Integer(1) }])
  }

  number
}

test "digits are written and read as the same number" (pieces: List<Piece>) {
  digits = digits_of(pieces.first_items(20))
  number = plain_parse(digits)
  expect written(number) == digits.bytes and reads_as(digits, number)
}

test "every length reads back, but not with a zero in front" {
  digits = "9876543210123456789".repeat(13)[..each(1..240)]
  number = plain_parse(digits)
  expect written(number) == digits.bytes and reads_as(digits, number)
  expect not reads_as("0" + digits, number)
  expect not reads_as(digits + "0", number) and not reads_as(digits[1..], number)
}

test "a borrow passes through zeros, from one block to the next" {
  var power = Integer(1_000_000_000_000_000_000), room = Workspace(0)
  for _ in 0..9 { power = power.squared(edit room) }
  nines = integer.sum([Term { factor: 1, number: power }, Term { factor: -1, number: Integer(1) }])
  expect written(nines) == "9".repeat(18 * 512).bytes and reads_as("9".repeat(18 * 512), nines)
  expect written(power) == "1{"0".repeat(18 * 512)}".bytes
}

// The first three digits are nearest to going wrong at the ends of a thousand.
test "every limb is spelled right" {
  for three in 0..1000 {
    for limb in [1000 * three, 1000 * three + 999, 1001 * three] {
      digits = six_digits(PlainLimb(limb))
      expect digits[..] == limb.zero_pad(6).bytes
      expect limb_of(concat([digits, [0, 0]]).load_le64(0) ^ six_zeros) == PlainLimb(limb)
    }
  }
}

test "a machine integer keeps its value" {
  number = each(i128(1), 999_999, 1_000_000, 999_999_999_999, 1_000_000_000_000, i128.max_value())
  expect written(Integer(number)) == "{number}".bytes
}

test "only digits are read" {
  expect not reads_as(each("", "-1", "+1", "1 ", "1,000", "é", "+00001"), Integer(each(1, 1000)))
}

// A colon would count as ten, and so make up for the digit before it.
test "nor does anything else get by in a long number" {
  number = plain_parse("70".repeat(65))
  var digits = written(number)
  at = 2 * each(0..65)
  (digits[at], digits[at + 1]) = each((u8('6'), u8(':')), (u8('7'), u8(0)), (u8(0xb7), u8('0')))
  expect not reads_as(digits, number)
}
