// Follows a plan modulo 2^64, and returns the unit's a and b.
fn low_bits_of_unit(count: Int) -> (u64, u64)? {
  found = plan(Estimate.of(try Squares.of(count)))
  var b: u64 = 0, e: u64 = 1
  for leap in found.leaps { (b, e) = (combined(leap.b, b, e), combined(leap.e, b, e)) }
  (u64.wrap(found.m) *% b +% e, b)
}

fn combined(multiples: Multiples, b: u64, e: u64) -> u64 {
  u64.wrap(multiples[0]) *% b *% b
    +% u64.wrap(multiples[1]) *% b *% e
    +% u64.wrap(multiples[2]) *% e *% e
}

// The plain version takes every step of the continued fraction's first period.
fn plain_low_bits(count: Int) -> (u64, u64)? {
  root = (try Squares.of(count)).root
  var p = 0, q = 1, a: u64 = 1, b: u64 = 0, earlier_a: u64 = 0, earlier_b: u64 = 1
  loop {
    term = (root + p) / q
    (a, earlier_a) = (a *% u64(term) +% earlier_a, a)
    (b, earlier_b) = (b *% u64(term) +% earlier_b, b)
    p = term * q - p
    q = (count - p * p) / q
    if q == 1 { return (a, b) }
  }
}

test "the leaps end at the least unit of every small number" {
  for count in 1..=10_000 { expect low_bits_of_unit(count) == plain_low_bits(count) }
}

type Large = Int where 1 <= it <= 10_000_000_000

test "and of larger ones" (count: Large) { expect low_bits_of_unit(count) == plain_low_bits(count) }

// These are near the top of an Int, but their periods have only 20 to 354 steps.
test "and of the largest, whose small quantities are the least small" {
  count = each(
    2_179_742_229_042_561_033,
    6_463_173_586_490_136_532,
    7_205_759_411_308_986_369,
    8_718_968_907_043_438_617,
    8_857_512_520_920_074_888,
    8_845_369_750_256_196_672,
    9_000_000_022_000_000_009,
    9_065_738_131_304_289_393,
  )
  expect low_bits_of_unit(count) == plain_low_bits(count)
}

test "a million digits take only a few leaps" {
  expect plan(Estimate.of(try Squares.of(100_000_015_021))).leaps.size == 17
}
