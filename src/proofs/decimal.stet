// Why digits that are read back spell the number that they're compared with.
part of decimal

spec fn six_at(digits: [u8], at: Int) -> Int {
  require 0 <= at <= digits.size - 6

  100_000 * digits[at]
    + 10_000 * digits[at + 1]
    + 1000 * digits[at + 2]
    + 100 * digits[at + 3]
    + 10 * digits[at + 4]
    + digits[at + 5]
    - 111_111 * '0'
}

spec fn is_limb_at(digits: [u8], at: Int, limb: Int) -> Bool {
  0 <= at <= digits.size - 6
    and (every i in at..at + 6 { '0' <= digits[i] <= '9' })
    and limb == six_at(digits, at)
}

spec fn byte_of(word: u64, at: Int) -> u8 {
  require 0 <= at < 8

  u8((word >> (8 * at)) & 0xff)
}

spec fn holds_digits_at(text: [u8], at: Int, values: u64) -> Bool {
  0 <= at <= text.size - 6 and every i in 0..6 { byte_of(values, i) == text[at + i] ^ '0' }
}

proof fn lane_is_limb(text: [u8], at: Int, values: u64) {
  require holds_digits_at(text, at, values), not has_stray(values)
  claim is_limb_at(text, at, limb_of(values))

  prove every i in 0..6 { byte_of(values, i) <= 9 } by bits
  prove every i in 0..6 { text[at + i] == '0' + byte_of(values, i) }

  pairs_add_up(values)
}

proof fn pairs_add_up(values: u64) {
  require not has_stray(values)
  claim limb_of(values)
    == 100_000 * byte_of(values, 0)
      + 10_000 * byte_of(values, 1)
      + 1000 * byte_of(values, 2)
      + 100 * byte_of(values, 3)
      + 10 * byte_of(values, 4)
      + byte_of(values, 5)

  pairs = (values *% 10 +% (values >> 8)) & 0x00ff_00ff_00ff
  prove every i in 0..6 { byte_of(values, i) <= 9 } by bits
  prove pairs & 0xff == 10 * byte_of(values, 0) + byte_of(values, 1) by bits
  prove (pairs >> 16) & 0xff == 10 * byte_of(values, 2) + byte_of(values, 3) by bits
  prove (pairs >> 32) & 0xff == 10 * byte_of(values, 4) + byte_of(values, 5) by bits
}

proof fn last_limb_is_spelled(digits: [u8]) {
  require digits.size >= 6, every at in digits.size - 6..digits.size { '0' <= digits[at] <= '9' }
  claim spelled(digits)
    == base * spelled(digits[..digits.size - 6]) + six_at(digits, digits.size - 6)
}

proof fn last_limbs_are_spelled(digits: [u8], limbs: [Limb]) {
  require 6 * limbs.size <= digits.size
  require every place in 0..limbs.size {
    is_limb_at(digits, digits.size - 6 * place - 6, limbs[place])
  }

  claim spelled(digits)
    == spelled(digits[..digits.size - 6 * limbs.size]) * weight(limbs.size) + value_of(limbs)
  claim every at in digits.size - 6 * limbs.size..digits.size { '0' <= digits[at] <= '9' }
  decreases limbs.size

  if limbs.size > 0 {
    last = limbs.size - 1
    last_limbs_are_spelled(digits, limbs[..last])
    last_limb_is_spelled(digits[..digits.size - 6 * last])
  }
}

pub proof fn more_digits(digits: [u8], start: Int, end: Int) {
  require 0 <= start <= end <= digits.size
  claim spelled(digits[..end])
    == spelled(digits[..start]) * Int(10).power(end - start) + spelled(digits[start..end])
  decreases end

  if end > start { more_digits(digits, start, end - 1) }
}
