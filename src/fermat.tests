// The others in the batch are shorter and longer, and mustn't change its result.
fn shows_two(number: Int) -> Bool {
  results = shows_two_primes([1, u64(number), 15, (1 << 61) - 1])
  expect not results[0] and results[2] and not results[3]
  results[1]
}

fn different_primes(number: Int) -> Int {
  var rest = number, found = 0
  for divisor in 2..=number.isqrt() {
    if rest % divisor == 0 { found += 1 }
    while rest % divisor == 0 { rest /= divisor }
  }

  found + Int(rest > 1)
}

test "it's never wrong about a small number, and misses only a few" {
  var missed = List<Int>()
  for number in 3..2000 by 2 {
    has_two = different_primes(number) >= 2
    if shows_two(number) { expect has_two } else if has_two { missed.push(number) }
  }

  expect missed.size < 20 and missed.has(341)
}

test "no power of a prime shows two" {
  prime = each(3, 101, 1093, 2_097_143, 3_037_000_493, 9_223_372_036_854_775_783)
  var power: Int? = prime
  while power is some(number) {
    expect not shows_two(number)
    power = number.checked_mul(prime)
  }
}

test "a large product of two primes shows them" { expect shows_two(3_037_000_493 * 3_037_000_453) }
