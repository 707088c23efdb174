// Arithmetic on slices of limbs. The least significant comes first, and there may be zeros at the
// top.

pub const digits_per_limb = 18
pub const base: u64 = 1_000_000_000_000_000_000

pub type Limb = u64 where it < base

// Above this many limbs, Karatsuba's method is faster. An i128 has room for a column of 170.
const max_column_height = 64

// The result has one limb more than the longer of the two.
pub fn sum(a: [Limb], b: [Limb]) -> List<Limb> {
  var total = List.filled(max(a.size, b.size) + 1, Limb(0))
  total[..a.size].copy_from(a)
  add(edit total, b)
  total
}

// Panics if the sum doesn't fit in `total`.
fn add(edit total: [Limb], addend: [Limb]) {
  require addend.size <= total.size

  var carry: u64 = 0
  for at, limb in addend {
    column = total[at] + limb + carry
    carry = u64(column >= base)
    total[at] = column - carry * base
  }

  if carry == 0 { return }
  var at = addend.size
  while total[at] == base - 1 {
    total[at] = 0
    at += 1
  }

  total[at] += 1
}

// Panics if the difference would be negative.
pub fn subtract(edit total: [Limb], subtrahend: [Limb]) {
  require subtrahend.size <= total.size

  var borrow: u64 = 0
  for at, limb in subtrahend {
    taken = limb + borrow
    borrow = u64(total[at] < taken)
    total[at] = total[at] + borrow * base - taken
  }

  if borrow == 0 { return }
  var at = subtrahend.size
  while total[at] == 0 {
    total[at] = base - 1
    at += 1
  }

  total[at] -= 1
}

// Replaces the number with its quotient, and returns the remainder.
pub fn divide(edit number: [Limb], divisor: u64) -> u64 {
  require divisor > 0

  var remainder: u64 = 0
  for at in reverse 0..number.size {
    part = i128(remainder) * base + number[at]
    (number[at], remainder) = u64(part >> 64).div_wide(u64.wrap(part), divisor)
  }

  remainder
}

pub fn product_of(a: [Limb], b: [Limb]) -> List<Limb> {
  var product = List.filled(a.size + b.size, Limb(0))
  multiply(edit product, a, b)
  product
}

// Overwrites `product` with a times b.
fn multiply(edit product: [Limb], a: [Limb], b: [Limb]) {
  require product.size == a.size + b.size

  if a.size < b.size { return multiply(edit product, b, a) }
  if b.size <= max_column_height { return multiply_by_columns(edit product, a, b) }

  half = a.size.ceil_div(2)
  if b.size <= half {
    // Only a is long enough to split.
    multiply(edit product[..half + b.size], a[..half], b)
    product[half + b.size..].fill(0)
    add(edit product[half..], product_of(a[half..], b))
    return
  }

  // Karatsuba's method gets the middle term from one multiplication in place of two.
  multiply(edit product[..2 * half], a[..half], b[..half])
  multiply(edit product[2 * half..], a[half..], b[half..])
  var middle = product_of(sum(a[..half], a[half..]), sum(b[..half], b[half..]))
  subtract(edit middle, product[..2 * half])
  subtract(edit middle, product[2 * half..])
  trim(edit middle)
  add(edit product[half..], middle)
}

// Adds up each column of a long multiplication in 128 bits, so it divides once for each limb of the
// product, and not once for each pair of limbs.
fn multiply_by_columns(edit product: [Limb], a: [Limb], b: [Limb]) {
  require product.size == a.size + b.size, b.size <= max_column_height

  var total: i128 = 0
  for column in 0..product.size {
    for at in max(column + 1 - a.size, 0)..min(column + 1, b.size) {
      total += i128(a[column - at]) * b[at]
    }

    high = u64(total >> 64)
    (carry, limb) = (high % base).div_wide(u64.wrap(total), base)
    product[column] = limb
    total = (i128(high / base) << 64) + carry
  }
}

// Removes the zeros at the top.
pub fn trim(edit number: List<Limb>) {
  while number.last() == 0 { _ = number.pop() }
}
