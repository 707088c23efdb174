// Writes a long number's digits, and reads them back.
//
// In the vector code, a lane of 64 bits holds one limb's six digits, a byte each, with the first
// digit lowest. Eight of those fill six words of text.
import ./integer { Integer }

const digits_per_limb = 6
const six_zeros: u64 = 0x3030_3030_3030

type Words = [u64; 8]

// Panics if the number is negative.
pub fn write(number: Integer) -> List<u8> {
  limbs = number.plain_limbs()
  top = "{limbs.last() else return ['0']}"
  var digits = List.filled(top.size + digits_per_limb * (limbs.size - 1), u8(0))
  digits[..top.size].copy_from(top)
  write_limbs(edit digits[top.size..], limbs[..limbs.size - 1])
  digits
}

simd fn write_limbs(edit digits: [u8], limbs: [i32]) {
  var at = 0, left = limbs.size
  while at + 64 <= digits.size {
    eight = limbs[left - 8..left]
    var spelled = [u64(0); 8]
    for lane in 0..8 { spelled[lane] = spell(u32.wrap(eight[lane])) }
    words = packed(spelled)
    edit text = digits[at..at + 64]
    for lane in 0..8 { text.store_le64(8 * lane, words[lane]) }
    (at, left) = (at + 48, left - 8)
  }

  for limb in reverse limbs[..left] {
    digits[at..at + 6].copy_from(spell(u32(limb)).le_bytes()[..6])
    at += 6
  }
}

// Each product and shift is a division, by 10,000, 100 or 10, that's exact for a limb.
inline fn spell(limb: u32) -> u64 {
  first_two = u32.wrap((u64(limb) * 429_497) >> 32)
  first_four = u32.wrap((u64(limb) * 42_949_673) >> 32)
  middle_two = u64(first_four) -% u64(first_two) * 100
  last_two = u64(limb) -% u64(first_four) * 100
  pairs = u64(first_two) | (middle_two <<% 16) | (last_two <<% 32)
  tens = ((pairs *% 103) >> 10) & 0x000f_000f_000f
  ((pairs <<% 8) -% tens *% (10 * 256 - 1)) | six_zeros
}

// Word w of the text is the end of one limb's digits and the start of the next's. The last two
// words are filler, which the next row overwrites.
const first_limb_of_word: [Int; 8] = [7, 6, 5, 3, 2, 1, 1, 1]
const bits_already_used: Words = [0, 16, 32, 0, 16, 32, 0, 0]

inline fn packed(spelled: Words) -> Words {
  var ends = [u64(0); 8], starts = [u64(0); 8], words = [u64(0); 8]
  for word in 0..8 { ends[word] = spelled[first_limb_of_word[word]] }
  for word in 0..8 { starts[word] = spelled[first_limb_of_word[word] - 1] }
  for word in 0..8 {
    used = Int(bits_already_used[word] & 63)
    words[word] = (ends[word] >> used) | (starts[word] <<% ((48 - used) & 63))
  }

  words
}

// Returns none unless the text is one or more decimal digits.
pub simd fn parse(digits: [u8]) -> Integer? {
  if digits.is_empty() { return none }

  var limbs = List.filled(digits.size.ceil_div(digits_per_limb), i32(0))
  var at = (digits.size - 1) % digits_per_limb + 1, left = limbs.size - 1, strays = [u64(0); 8]
  limbs[left] = i32(try digits[..at].parse_digits(10))
  while at + 64 <= digits.size {
    text = digits[at..at + 64]
    var words = [u64(0); 8]
    for lane in 0..8 { words[lane] = text.load_le64(8 * lane) }
    spelled = unpacked(words)
    edit eight = limbs[left - 8..left]
    for lane in 0..8 {
      values = (spelled[lane] ^ six_zeros) & 0xffff_ffff_ffff
      strays[lane] |= values | (values + 0x0606_0606_0606)  // A value above 9 sets a high bit.
      eight[lane] = limb_of(values)
    }

    (at, left) = (at + 48, left - 8)
  }

  for place in reverse 0..left {
    limbs[place] = i32(try digits[at..at + 6].parse_digits(10))
    at += 6
  }

  var stray: u64 = 0
  for lane in 0..8 { stray |= strays[lane] }
  if stray & 0xf0f0_f0f0_f0f0 != 0 { return none }
  Integer.of_plain_limbs(limbs)
}

inline fn limb_of(values: u64) -> i32 {
  pairs = (values *% 10 +% (values >> 8)) & 0x00ff_00ff_00ff
  i32.wrap((pairs & 0xff) * 10_000 + ((pairs >> 16) & 0xff) * 100 + (pairs >> 32))
}

// A limb's digits begin in one word of the text, and may run on into the next.
const first_word_of_limb: [Int; 8] = [5, 4, 3, 3, 2, 1, 0, 0]
const bits_before_limb: Words = [16, 32, 48, 0, 16, 32, 48, 0]

inline fn unpacked(words: Words) -> Words {
  var starts = [u64(0); 8], ends = [u64(0); 8], spelled = [u64(0); 8]
  for limb in 0..8 { starts[limb] = words[first_word_of_limb[limb]] }
  for limb in 0..8 { ends[limb] = words[first_word_of_limb[limb] + 1] }
  for limb in 0..8 {
    before = Int(bits_before_limb[limb] & 63)
    spelled[limb] = (starts[limb] >> before) | (ends[limb] <<% 1 <<% (63 - before))
  }

  spelled
}
