// The textbook continued-fraction method, on the library's big integers. It uses none of the
// program's code, and says what's right in the tests.
import big { Nat }
import ./question { Question }

fn nat(number: Int) -> Nat { Nat.from_u64(u64(number)) }

// Returns the least x and y with n·y² + 1 = x², or none if n is a perfect square.
pub fn least_solution(n: Int) -> (Nat, Nat)? {
  root = n.isqrt()
  if root * root == n { return none }

  var p = 0, q = 1, terms = 0
  var x = nat(1), y = nat(0), earlier_x = nat(0), earlier_y = nat(1)
  loop {
    term = (root + p) / q
    (x, earlier_x) = (x.mul(nat(term)).add(earlier_x), x)
    (y, earlier_y) = (y.mul(nat(term)).add(earlier_y), y)
    p = term * q - p
    q = (n - p * p) / q
    terms += 1

    // Here x² - n·y² is q after an even number of terms, and -q after an odd number.
    if q == 1 and terms % 2 == 0 { return (x, y) }
  }
}

pub fn marchers(n: Int) -> Nat {
  (_, y) = least_solution(n) else panic("a perfect square")
  y.mul(y).mul(nat(n))
}

pub fn answer(n: Int, question: Question) -> Nat {
  match question {
    :marchers => marchers(n)
    :great_square => marchers(n).add(nat(1))
  }
}

pub fn digits(n: Int, question: Question = :marchers) -> Int { answer(n, question).decimal().size }

// Returns numbers whose marchers are 99, 9,999 and so on, up to 22 nines.
pub fn all_nines() -> List<Int> {
  var counts: List<Int> = [9_182_736_455_463_728_191]
  for power in 1..=9 {
    counts.extend([Int(100).pow(power) - 1, (Int(100).pow(power) - 1) / 9])
  }

  counts
}

// Returns a range's numbers with the cruelest first, and the smaller first if they tie.
pub fn ranking(first: Int, last: Int) -> List<Int> {
  var answers = List<(Int, Nat)>()
  for n in first..=last {
    if n.isqrt() * n.isqrt() != n { answers.push((n, marchers(n))) }
  }

  answers.sort_with((a, b) => a.1.compare(b.1) > 0)
  answers.map(((n, _)) => n)
}

// Returns the numbers whose answers are larger than all before them in the range, in rising order.
pub fn record_holders(first: Int, last: Int) -> List<Int> {
  var holders = List<Int>(), record = nat(0)
  for n in first..=last {
    if n.isqrt() * n.isqrt() != n and marchers(n).compare(record) > 0 {
      holders.push(n)
      record = marchers(n)
    }
  }

  holders
}

// Returns the base-10 logarithm of the number marching, from its exact digits.
pub fn magnitude(n: Int) -> F64 {
  digits = marchers(n).decimal()
  fraction = "0.{digits.first_bytes(17)}".to_float() else panic("not a number")
  F64(digits.size) + fraction.log10()
}
