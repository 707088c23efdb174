// Whole numbers of any size.
//
// A limb holds 18 decimal digits. Every answer is printed and then read back, and with decimal
// limbs both take linear time, for about 7% more limbs than binary ones would need.
import ./limbs { Limb, base, digits_per_limb }

// The least significant limb comes first, and zero has none. Each number has just one form, so
// `==` compares values.
pub type Natural { limbs: List<Limb> } where limbs.size == 0 or limbs[limbs.size - 1] != 0

pub fn Natural.new(number: i128) -> Natural {
  require number >= 0

  var parts = List<Limb>(), rest = number
  while rest > 0 {
    parts.push(u64(rest % base))
    rest /= base
  }

  Natural { limbs: parts }
}

// Returns none unless the text is one or more decimal digits.
pub fn Natural.from_decimal(text: Str) -> Natural? {
  if text.is_empty() { return none }

  var parts = List<Limb>(), end = text.size
  while end > 0 {
    start = max(end - digits_per_limb, 0)
    parts.push(u64(try text.bytes[start..end].parse_digits(10)))
    end = start
  }

  trimmed(parts)
}

pub fn Natural.decimal(self) -> Text {
  top = @limbs.last() else return "0"
  var text = "{top}"
  for limb in reverse @limbs[..@limbs.size - 1] { text.add(limb.zero_pad(digits_per_limb)) }
  text
}

pub fn Natural.plus(self, other: Natural) -> Natural { trimmed(limbs.sum(@limbs, other.limbs)) }

// Panics if the other number is larger.
pub fn Natural.minus(take self, other: Natural) -> Natural {
  var difference = take @limbs
  limbs.subtract(edit difference, other.limbs)
  trimmed(difference)
}

pub fn Natural.times(self, other: Natural) -> Natural {
  trimmed(limbs.product_of(@limbs, other.limbs))
}

// Panics if there's a remainder.
pub fn Natural.divided_exactly(take self, divisor: Int) -> Natural {
  require divisor > 0

  var quotient = take @limbs
  if limbs.divide(edit quotient, u64(divisor)) != 0 { panic("the division should be exact") }
  trimmed(quotient)
}

fn trimmed(take parts: List<Limb>) -> Natural {
  limbs.trim(edit parts)
  Natural { limbs: parts }
}
