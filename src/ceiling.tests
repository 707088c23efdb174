import ./estimate { Estimate }
import ./paper
import ./squares { Squares }

fn Ceilings.of(self, count: Count) -> F64 { settle(@pending_for([count]))[0].ceiling }

test "the vector code finds each prime's remainder" (count: Count) {
  bits = prime_bits([count; lane_count])
  (unsplit, dividing) = (bits.unsplit[9], bits.dividing[9])
  for index, prime in primes {
    expect ((unsplit >> index) & 1 == 0) == is_split(count % prime, prime)
    expect ((dividing >> index) & 1 == 1) == (count % prime == 0)
  }
}

fn expect_above_answer(ceilings: Ceilings, count: Count) {
  squares = Squares.of(count) else return
  magnitude = Estimate.of(squares).magnitude
  expect ceilings.of(count) > magnitude + (1.0 + F64(10).pow(-magnitude)).log10()  // With the king.
}

test "no small number's answer reaches its ceiling" {
  for count in 1..=5000 { expect_above_answer(Ceilings.up_to(count), count) }
}

test "nor does it when the ceilings were made for much larger numbers" {
  ceilings = Ceilings.up_to(each(5000, 60_000_000, Int.max_value()))
  for count in 1..=5000 { expect_above_answer(ceilings, count) }
}

// These are the cruelest in their ranges, and so come nearest.
test "the ceiling of a cruel number is less than twice its magnitude" {
  count = each(9949, 59_895_949, 55_749_541, 90_561_949, 100_000_015_021)
  magnitude = Estimate.of(try Squares.of(count)).magnitude
  expect magnitude < Ceilings.up_to(count).of(count) < 2.0 * magnitude
}

type Root = Int where 1 <= it <= 300
type Part = Int where 1 <= it <= 2000

test "a square factor doesn't lift an answer above its ceiling" (root: Root, part: Part) {
  count = root * root * part
  expect_above_answer(Ceilings.up_to(count), count)
}

test "nor does a high power of one prime" {
  prime = each(2, 3, 5, 13, 61, 97, 101, 109, 421)
  var count = each(1, 2, 3, 5, 61) * prime
  while count < 1_000_000_000 {
    expect_above_answer(Ceilings.up_to(count), count)
    count *= prime
  }
}

fn expect_justified(factors: [Int], last: Count) {
  var count = 1
  for factor in factors { count *= factor }
  if Squares.of(count) is none { return }
  expect Ceilings.up_to(max(count, last)).of(count) >= paper.ceiling(factors)
}

test "no ceiling is lower than the paper justifies" {
  first = each(1, 50_000_000)
  for count in first..first + 1500 { expect_justified(paper.factors_of(count), 1) }
}

type Factor = Int where 2 <= it <= 20_000_000
type Exponent = Int where 1 <= it <= 4

test "nor is that of any product, up to the largest" (
  parts: List<(Factor, Exponent)>,
  last: Count,
) {
  var factors = List<Int>(), count = 1
  for (part, exponent) in parts {
    for _ in 0..exponent {
      count = count.checked_mul(part) else return
      factors.append(paper.factors_of(part))
      expect_justified(factors, 1)
      expect_justified(factors, last)
    }
  }
}

// The cruelest numbers are primes, so this is where a small slip would matter most.
test "a prime's ceiling is within a hundredth of the paper's" {
  prime = each(59_895_949, 100_000_015_021, (1 << 40) - 87, (1 << 61) - 1, Int.max_value() - 24)
  exact = paper.ceiling([prime])
  expect exact < Ceilings.up_to(prime).of(prime) < 1.01 * exact
}

test "no answer reaches even the paper's ceiling" {
  for count in 2..=5000 {
    squares = Squares.of(count) else continue
    expect Estimate.of(squares).magnitude < paper.ceiling(paper.factors_of(count))
  }
}
