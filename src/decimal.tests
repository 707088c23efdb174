import ./integer { Term }

// Runs of nines and zeros make carries and borrows travel a long way.
type Piece = nines | zeros | one | half | other(u64)

fn digits_of(pieces: [Piece]) -> Text {
  var text = "1"
  for piece in pieces {
    text.add(match piece {
      :nines => "9".repeat(18)
      :zeros => "0".repeat(18)
      :one => "0".repeat(17) + "1"
      :half => "500000"
      :other(number) => "{number}"
    })
  }

  text
}

// The plain version takes one digit at a time.
fn plain_parse(digits: Str) -> Integer {
  var number = Integer(0)
  for digit in digits.bytes {
    number =
      integer.sum([Term { factor: 10, number }, Term { factor: digit - '0', number: Integer(1) }])
  }

  number
}

test "digits are written and read as the same number" (pieces: List<Piece>) {
  digits = digits_of(pieces.first_items(20))
  expected = plain_parse(digits)
  found = try parse(digits)
  expect found.is_above(expected, 0)
  expect write(expected) == digits.bytes and write(found) == digits.bytes
}

test "every length reads back, with or without zeros in front" {
  digits = "9876543210123456789".repeat(9)[..each(1..170)]
  expect write(try parse(each("", "0000000") + digits)) == digits.bytes
}

test "every limb is spelled right" {
  for limb in 0..1_000_000 by 99 {
    for near in [limb, limb / 100 * 100 + 99, limb / 10_000 * 10_000 + 9999] {
      expect spell(u32(near)).le_bytes()[..6] == near.zero_pad(6).bytes
      expect limb_of(spell(u32(near)) ^ six_zeros) == i32(near)
    }
  }
}

test "a machine integer keeps its value" {
  number = each(i128(0), 999_999, 1_000_000, 999_999_999_999, 1_000_000_000_000, i128.max_value())
  expect write(Integer(number)) == "{number}".bytes
}

test "only digits are read" {
  expect parse(each("", "-1", "+1", "1 ", "1,000", "é", "x" + "1".repeat(18))) is none
}

test "nor does anything else get by in a long number" {
  var digits = List.filled(130, u8('7'))
  digits[each(0..130)] = each(u8('/'), u8(':'), 0, 0xb5, 0xcf)
  expect parse(digits) is none
}
