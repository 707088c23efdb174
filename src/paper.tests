// The ceiling just as docs/ceiling.md derives it, for a number whose factors are known. It uses
// none of the program's code.
//
// Real answers are far below their ceilings, so most slips in one wouldn't show against those. They
// show against this, and at sizes whose wheels no test could turn.
import math { pi }

const euler_gamma = 0.577_215_664_901_532_9

// `factors` has each of N's primes as often as it divides N.
pub fn ceiling(factors: [Int]) -> F64 {
  var n = 1, squarefree = 1, odd_primes = 0, raised = 1.0
  for prime in Set.of(factors) {
    times = factors.count(factor => factor == prime)
    n *= prime.pow(times)
    squarefree *= prime.pow(times % 2)
    if prime == 2 { continue }
    odd_primes += 1
    if prime < 100 or times % 2 == 0 { raised *= 1.0 + 1.0 / F64(prime) }
  }

  genera = F64(2).powi(odd_primes + if n % 4 == 1 { -1 } else if n % 8 == 0 { 1 } else { 0 })
  log_solution = 2.0 * F64(n).sqrt() * raised * bound(n, squarefree) / genera
  2.0 * log_solution / F64(10).ln()
}

// Returns the least bound on L, as the set S grows by one prime at a time.
fn bound(n: Int, squarefree: Int) -> F64 {
  (extra, constant) = match squarefree % 8 {
    1 => (0.0, 0.601)
    5 => (4.0 / 3.0 * F64(2).ln(), 0.595)
    else => (2.0 * F64(2).ln(), 0.418)
  }

  var density = 0.5, error = constant * F64(squarefree).pow(-0.25)
  var sum = F64(squarefree).ln() / 2.0 + 2.0 + euler_gamma - (4.0 * pi).ln() + extra
  var least = density * sum + error
  for prime in 3..100 {
    is_prime = every divisor in 2..prime { prime % divisor != 0 }
    if not is_prime or any root in 1..prime { root * root % prime == n % prime } { continue }
    p = F64(prime)
    density *= (p - 1.0) / (p + 1.0)
    sum += 2.0 * p * p.ln() / (p * p - 1.0)
    error *= (p.sqrt() + 1.0) / (p.sqrt() - 1.0)
    least = min(least, density * sum + error)
  }

  least
}

pub fn factors_of(n: Int) -> List<Int> {
  var factors = List<Int>(), rest = n, divisor = 2
  while divisor <= rest / divisor {
    if rest % divisor == 0 {
      factors.push(divisor)
      rest /= divisor
    } else {
      divisor += 1
    }
  }

  if rest > 1 { factors.push(rest) }
  factors
}
