// Writes a long number's digits, and reads them back.
part proofs/decimal

import masks
import ./carry { Bit, Limb, base }
import ./comparison { Comparison }
import ./integer { Integer }
import ./value { value_of, weight }

pub const digits_per_limb = 6
const six_zeros: u64 = 0x3030_3030_3030

// Limbs are converted this many at a time, which stay in the fastest cache.
const block_size = 1024

type Words = [u64; 8]

// One of the usual limbs, which is just six digits.
type PlainLimb = i32 where 0 <= it < base

// Returns the number of digits in a positive number.
pub fn digit_count(number: Integer) -> Size {
  require (number.limbs.last() else 0) > 0

  // The top limb may have lent all that it has.
  top = number.limbs.size - 1
  leading = if plain_limb(number, top) > 0 { top } else { top - 1 }
  digits_per_limb * leading + "{plain_limb(number, leading)}".size
}

fn plain_limb(number: Integer, at: Size) -> PlainLimb {
  below = number.limbs[..at].last_where(limb => limb != 0) else 0
  lifted(number.limb(at) - borrow_by(below))
}

// Fills `digits` with the number's digits, given that there are that many.
pub fn write(number: Integer, edit digits: [u8]) {
  var block = [PlainLimb(0); block_size], borrow: Bit = 0
  whole_limbs = digits.size / digits_per_limb
  for start in 0..whole_limbs by block_size {
    size = min(block_size, whole_limbs - start)
    borrow = to_plain(number.limbs[start..start + size], borrow, edit block[..size])
    end = digits.size - digits_per_limb * start
    write_limbs(edit digits[end - digits_per_limb * size..end], block[..size])
  }

  rest = digits.size % digits_per_limb
  digits[..rest].copy_from(six_digits(plain_limb(number, whole_limbs)).last_items(rest))
}

// Makes the usual limbs, and returns what they borrow from the next.
simd fn to_plain(limbs: [Limb], first_borrow: Bit, edit plain: [PlainLimb]) -> Bit {
  require limbs.size == plain.size, limbs.size > 0

  // Each negative limb borrows from the next. So does a zero that has lent, but that's rare, so
  // it's left to the slower loop below.
  var done = 0, borrow = first_borrow
  while done < limbs.size {
    if done > 0 and done + 16 <= limbs.size and borrow == borrow_by(limbs[done - 1]) {
      done = to_plain_by_rows(limbs, done, edit plain)
      borrow = borrow_by(limbs[done - 1])
      if done == limbs.size { break }
    }

    plain[done] = lifted(limbs[done] - borrow)
    borrow = borrow_by(limbs[done] - borrow)
    done += 1
  }

  borrow
}

// Stops before a row that has a zero, and returns how far it got.
inline fn to_plain_by_rows(limbs: [Limb], start: Size, edit plain: [PlainLimb]) -> Size {
  var at = start
  while at + 16 <= limbs.size {
    row = limbs[at - 1..at + 16]
    if masks.bitmask_x16(lane => row[lane + 1] == 0) != 0 { break }
    edit out = plain[at..at + 16]
    for lane in 0..16 { out[lane] = lifted(row[lane + 1] - borrow_by(row[lane])) }
    at += 16
  }

  at
}

inline fn borrow_by(limb: i32) -> Bit {
  if limb < 0 { 1 } else { 0 }
}

inline fn lifted(limb: i32) -> PlainLimb {
  if limb < 0 { limb + base } else { limb }
}

simd fn write_limbs(edit digits: [u8], limbs: [PlainLimb]) {
  var at = 0, left = limbs.size
  while at + 128 <= digits.size {
    row = limbs[left - 16..left]
    var highs = [u32(0); 16], lows = [u32(0); 16]
    for lane in 0..16 { (highs[lane], lows[lane]) = spell(row[lane]) }
    edit text = digits[at..at + 128]
    for half in 0..2 {
      words = packed(highs, lows, 16 * half)
      for word in 0..16 { text.store_le32(64 * half + 4 * word, words[word]) }
    }

    (at, left) = (at + 96, left - 16)
  }

  for limb in reverse limbs[..left] {
    digits[at..at + 6].copy_from(six_digits(limb))
    at += 6
  }
}

fn six_digits(limb: PlainLimb) -> [u8; 6] {
  (high, low) = spell(limb)
  (a, b) = (high.le_bytes(), low.le_bytes())
  [a[0], a[1], a[2], b[0], b[1], b[2]]
}

// Returns a limb's first three digits and its last three, a byte each, with the first lowest.
inline fn spell(limb: PlainLimb) -> (u32, u32) {
  high = quotient(F32(limb), 1000.0)
  (spell_three(high), spell_three(high.mul_add(-1000.0, F32(limb))))
}

inline fn spell_three(number: F32) -> u32 {
  (tens, hundreds) = (quotient(number, 10.0), quotient(number, 100.0))
  bytes =
    hundreds.mul_add(1.0 - 10.0 * 256.0, tens.mul_add(256.0 - 10.0 * 65_536.0, number * 65_536.0))

  // With 2^23 added, a float holds a small whole number in its low bits.
  (bytes + F32((1 << 23) + 0x30_3030)).bits() & 0x7f_ffff
}

// Rounds down. Adding and subtracting 1.5 · 2^23 rounds to the nearest.
inline fn quotient(number: F32, divisor: F32) -> F32 {
  (number - (divisor - 1.0) / 2.0).mul_add(1.0 / divisor, 12_582_912.0) - 12_582_912.0
}

// Each word of the text is the end of one group of three digits and the start of the next. Sixteen
// limbs fill 24 words, and the next sixteen overwrite the filler after those.
inline fn packed(highs: [u32; 16], lows: [u32; 16], first_word: Int) -> [u32; 16] {
  var ends = [u32(0); 16], starts = [u32(0); 16], words = [u32(0); 16]
  for word in 0..16 { ends[word] = group(highs, lows, 4 * (first_word + word) / 3) }
  for word in 0..16 {
    starts[word] = group(highs, lows, 4 * (first_word + word) / 3 + 1)
  }

  for word in 0..16 {
    used = 8 * ((first_word + word) % 3)
    words[word] = (ends[word] >> used) | (starts[word] <<% (24 - used))
  }

  words
}

inline fn group(highs: [u32; 16], lows: [u32; 16], at: Int) -> u32 {
  if at % 2 == 0 { highs[15 - at / 2 % 16] } else { lows[15 - at / 2 % 16] }
}

pub spec fn are_digits(text: [u8]) -> Bool {
  every at in 0..text.size { '0' <= text[at] <= '9' }
}

// The number that some digits spell.
pub spec fn spelled(digits: [u8]) -> Int { value_of_digits(digits, 10) }

// Reads the digits back, and says whether they're this number, with no zero in front.
pub fn reads_as(digits: [u8], number: Integer) -> Bool {
  claim if result { are_digits(digits) and spelled(digits) == number.value() }
  claim if result { digits.size > 0 and digits[0] != '0' }

  whole_limbs = digits.size / digits_per_limb
  if digits.is_empty() or digits[0] == '0' or number.limbs.size < whole_limbs { return false }

  var block = [Limb(0); block_size], comparison = Comparison.with_gap(0), start = 0
  while start < whole_limbs {
    invariant every at in digits.size - digits_per_limb * start..digits.size {
      '0' <= digits[at] <= '9'
    }

    invariant if not comparison.has_differed {
      spelled(digits) - number.value_below(start)
        == (spelled(digits[..digits.size - digits_per_limb * start]) + comparison.carry)
          * weight(start)
    }

    size = min(block_size, whole_limbs - start)
    end = digits.size - digits_per_limb * start
    if not read_limbs(digits[end - digits_per_limb * size..end], edit block[..size]) {
      return false
    }

    proof last_limbs_are_spelled(digits[..end], block[..size])
    proof value.more_limbs(number.limbs, start, start + size)
    proof value.weights_multiply(start, size)
    comparison.add(block[..size], number.limbs[start..start + size])
    start += size
  }

  rest = digits[..digits.size % digits_per_limb]
  top = if rest.is_empty() { 0 } else { rest.parse_digits(10) else return false }
  comparison.add_one(Limb(top), number.limb(whole_limbs))
  for at in whole_limbs + 1..number.limbs.size {
    invariant if not comparison.has_differed {
      spelled(digits) - number.value_below(at) == comparison.carry * weight(at)
    }

    comparison.add_one(0, number.limb(at))
  }

  comparison.is_equal()
}

// Returns false if there's anything but digits. In the vector code, a lane of 64 bits holds one
// limb's six digits, a byte each, with the first digit lowest.
simd fn read_limbs(digits: [u8], edit limbs: [Limb]) -> Bool {
  proved require digits.size == digits_per_limb * limbs.size
  claim if result {
    every place in 0..limbs.size {
      is_limb_at(digits, digits.size - 6 * place - 6, limbs[place])
    }
  }

  var at = 0, left = limbs.size
  while at + 64 <= digits.size {
    values = digit_values(digits[at..at + 64])
    var strays: u32 = 0
    for lane in 0..8 {
      invariant if strays == 0 {
        every earlier in 0..lane { not has_stray(values[earlier]) }
      }

      strays |= if has_stray(values[lane]) { u32(1) << lane } else { 0 }
    }

    if strays != 0 { return false }
    edit eight = limbs[left - 8..left]
    for lane in 0..8 { eight[lane] = limb_of(values[lane]) }
    prove every lane in 0..8 {
      is_limb_at(digits, at + 42 - 6 * lane, limb_of(values[lane]))
    } by {
      lane_is_limb(digits[at..at + 64], 42 - 6 * lane, values[lane])
    }

    (at, left) = (at + 48, left - 8)
  }

  for place in reverse 0..left {
    invariant at + 6 * place == digits.size
    invariant every done in place..limbs.size {
      is_limb_at(digits, digits.size - 6 * done - 6, limbs[done])
    }

    limbs[place] = Limb(digits[at..at + 6].parse_digits(10) else return false)
    at += 6
  }

  true
}

// Returns the digits of the text's first eight limbs, with the last limb first.
inline fn digit_values(text: [u8]) -> Words {
  require text.size == 64
  claim every lane in 0..8 { holds_digits_at(text, 42 - 6 * lane, result[lane]) }

  var words = [u64(0); 8], values = [u64(0); 8]
  for lane in 0..8 { words[lane] = text.load_le64(8 * lane) }
  letters = unpacked(words)
  for lane in 0..8 {
    values[lane] = (letters[lane] ^ six_zeros) & 0xffff_ffff_ffff
  }

  values
}

// A value above 9 has a high bit, or gets one when 6 is added.
inline fn has_stray(values: u64) -> Bool {
  (values | (values +% 0x0606_0606_0606)) & 0xf0f0_f0f0_f0f0 != 0
}

// Six digits are below the base anyway. The `min` tells the compiler so, which saves a guard.
inline fn limb_of(values: u64) -> Limb {
  pairs = (values *% 10 +% (values >> 8)) & 0x00ff_00ff_00ff
  number = i32((pairs & 0xff) * 10_000 + ((pairs >> 16) & 0xff) * 100 + ((pairs >> 32) & 0xff))
  min(number, base - 1)
}

// A limb's digits begin in one word of the text, and may run on into the next.
const first_word_of_limb: [Int; 8] = [5, 4, 3, 3, 2, 1, 0, 0]
const bits_before_limb: Words = [16, 32, 48, 0, 16, 32, 48, 0]

inline fn unpacked(words: Words) -> Words {
  var starts = [u64(0); 8], ends = [u64(0); 8], spelled = [u64(0); 8]
  for limb in 0..8 { starts[limb] = words[first_word_of_limb[limb]] }
  for limb in 0..8 { ends[limb] = words[first_word_of_limb[limb] + 1] }
  for limb in 0..8 {
    before = Int(bits_before_limb[limb] & 63)
    spelled[limb] = (starts[limb] >> before) | (ends[limb] <<% 1 <<% (63 - before))
  }

  spelled
}
