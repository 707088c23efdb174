// Arithmetic on slices of limbs. Each limb is below `base`, the least significant comes first, and
// there may be zeros at the top.

pub const digits_per_limb = 18
pub const base: u64 = 1_000_000_000_000_000_000

// The result has one limb more than the longer of the two.
pub fn sum(a: [u64], b: [u64]) -> List<u64> {
  var total = List.filled(max(a.size, b.size) + 1, u64(0))
  total[..a.size].copy_from(a)
  add(edit total, b)
  total
}

// Panics if the sum doesn't fit in `total`.
fn add(edit total: [u64], addend: [u64]) {
  require addend.size <= total.size

  var carry: u64 = 0
  for at, limb in addend {
    column = total[at] + limb + carry
    carry = u64(column >= base)
    total[at] = column - carry * base
  }

  if carry == 0 { return }
  var at = addend.size
  while total[at] == base - 1 {
    total[at] = 0
    at += 1
  }

  total[at] += 1
}

// Panics if the difference would be negative.
pub fn subtract(edit total: [u64], subtrahend: [u64]) {
  require subtrahend.size <= total.size

  var borrow: u64 = 0
  for at, limb in subtrahend {
    taken = limb + borrow
    borrow = u64(total[at] < taken)
    total[at] = total[at] + borrow * base - taken
  }

  if borrow == 0 { return }
  var at = subtrahend.size
  while total[at] == 0 {
    total[at] = base - 1
    at += 1
  }

  total[at] -= 1
}

// Replaces the number with its quotient, and returns the remainder.
pub fn divide(edit number: [u64], divisor: u64) -> u64 {
  require divisor > 0

  var remainder: u64 = 0
  for at in reverse 0..number.size {
    (number[at], remainder) = divide_wide(i128(remainder) * base + number[at], divisor)
  }

  remainder
}

// Overwrites `product` with a times b.
pub fn multiply(edit product: [u64], a: [u64], b: [u64]) {
  require product.size == a.size + b.size

  product.fill(0)
  for i, left in a {
    var carry: u64 = 0
    for j, right in b {
      (carry, product[i + j]) = divide_wide(i128(left) * right + product[i + j] + carry, base)
    }

    product[i + b.size] = carry
  }
}

// Returns the quotient, which has to fit in a u64, and the remainder.
inline fn divide_wide(number: i128, divisor: u64) -> (u64, u64) {
  u64(number >> 64).div_wide(u64.wrap(number), divisor)
}
