// A ceiling on a number's answer, which costs far less than turning its wheel.
//
// Let u = x + y√N be the least solution. Dirichlet's class number formula says that
//
//     ln u = 2√N · L / h
//
// where h counts the classes of quadratic forms of discriminant 4N, and L is the product of
// 1 / (1 - χ(p)/p) over the odd primes. χ(p) is 0 if p divides N, and otherwise 1 or -1 as N is or
// isn't a square modulo p. N's remainders by a few small primes bound h from below and L from
// above. Both bounds are theorems with no hypothesis, and docs/ceiling.md derives them.
import arrays
import ./fermat
import ./squares { Count }

const prime_count = 24
const next_prime = 101

pub const primes: [Int; prime_count] = [
  3, 5, 7, 11, 13, 17, 19, 23, 29, 31, 37, 41, 43, 47, 53, 59, 61, 67, 71, 73, 79, 83, 89, 97,
]

// What the bound on L is multiplied by, or has added to it, at a prime where χ isn't 1.
data Effect { density: F64, shift: F64, error: F64 }

const effects: [Effect; prime_count] = arrays.map(primes, prime => effect_of(F64(prime)))

fn effect_of(p: F64) -> Effect {
  Effect {
    density: (p - 1.0) / (p + 1.0),
    shift: 2.0 * p * p.ln() / (p * p - 1.0),
    error: (p.sqrt() + 1.0) / (p.sqrt() - 1.0),
  }
}

// Says whether χ is 1 at a prime, given N's remainder by it.
pub fn is_split(remainder: Int, prime: Int) -> Bool {
  for root in 1..prime {
    if root * root % prime == remainder { return true }
  }

  false
}

// Bit r of the low word and the high is set if the remainder r is split.
const low_splits: [u64; prime_count] = arrays.map(primes, prime => split_bits(prime, 0))
const high_splits: [u64; prime_count] = arrays.map(primes, prime => split_bits(prime, 64))

fn split_bits(prime: Int, first: Int) -> u64 {
  var bits: u64 = 0
  for bit in 0..64 { bits |= u64(is_split(first + bit, prime)) << bit }
  bits
}

const float_primes: [F64; prime_count] = arrays.map(primes, prime => F64(prime))
const reciprocals: [F64; prime_count] = arrays.map(float_primes, prime => 1.0 / prime)

const remainders_of_2_to_32: [F64; prime_count] =
  arrays.map(primes, prime => F64((1 << 32) % prime))

// Returns a bit for each prime where χ isn't 1, and one for each that divides N. The remainders are
// taken in floats, which vectors can divide, from a smaller number that has the same ones.
inline fn marks_of(count: Count) -> (u32, u32) {
  (high, low) = (F64(count >> 32), F64(count & 0xffff_ffff))
  var unsplit: u32 = 0, dividing: u32 = 0
  for group in 0..prime_count / 8 {
    var remainders = [u64(0); 8], group_unsplit: u32 = 0, group_dividing: u32 = 0
    for lane in 0..8 {
      index = 8 * group + lane
      smaller = high.mul_add(remainders_of_2_to_32[index], low)
      remainder = smaller - ((smaller + 0.5) * reciprocals[index]).floor() * float_primes[index]
      remainders[lane] = (remainder + F64(1 << 52)).bits() & 127
    }

    for lane in 0..8 {
      splits = if remainders[lane] < 64 {
        low_splits[8 * group + lane]
      } else {
        high_splits[8 * group + lane]
      }

      group_unsplit |= if (splits >> Int(remainders[lane] & 63)) & 1 == 0 {
        u32(1) << lane
      } else {
        0
      }
    }

    for lane in 0..8 {
      group_dividing |= if remainders[lane] == 0 { u32(1) << lane } else { 0 }
    }

    unsplit |= group_unsplit <<% (8 * group)
    dividing |= group_dividing <<% (8 * group)
  }

  (unsplit, dividing)
}

// The bound on L depends on N's squarefree part, which isn't known and may be anything from 1 to N.
// So that span is cut into cells, and each cell gets a bound of its own.
const cell_count = 8

type Cells = [F64; cell_count]

// One end of every cell. For a squarefree part n, these are ½ ln n and the fourth root of 1/n.
data Ends { half_log: Cells, error: Cells }

// Gives ceilings for the numbers up to some limit. They're tightest for those near it.
pub type Ceilings { low: Ends, high: Ends }

pub fn Ceilings.up_to(last: Count) -> Ceilings {
  Ceilings { low: ends_from(0, last), high: ends_from(1, last) }
}

fn ends_from(first_cell: Int, last: Count) -> Ends {
  var half_log = [0.0; cell_count]
  for cell in 0..cell_count {
    half_log[cell] = F64(last).ln() * F64(first_cell + cell) / F64(2 * cell_count)
  }

  Ends { half_log, error: arrays.map(half_log, it => (-it / 2.0).exp()) }
}

// A bound on L, from the primes that have been taken in so far. Each prime lowers the main term but
// raises the error term, so `least` keeps the best that each cell has had.
pub type Bound { total: Effect, least: Cells }

// Returns the bound that follows from N's remainder by 8 alone.
pub inline fn Ceilings.first_bound(self, count: Int) -> Bound {
  shift = match count % 8 {
    1 => 0.047
    5 => 0.971
    else => 1.433
  }

  @improved(Effect { density: 0.5, shift, error: 0.61 }, [F64.infinity(); cell_count])
}

// Takes in that χ isn't 1 at the prime with this index.
pub inline fn Ceilings.tightened(self, bound: Bound, index: Int) -> Bound {
  effect = effects[index]
  total = Effect {
    density: bound.total.density * effect.density,
    shift: bound.total.shift + effect.shift,
    error: bound.total.error * effect.error,
  }

  @improved(total, bound.least)
}

// The formula is convex, so in each cell it's highest at one end or the other.
inline fn Ceilings.improved(self, total: Effect, earlier: Cells) -> Bound {
  var least = earlier
  for cell in 0..cell_count {
    low = total.density * (@low.half_log[cell] + total.shift) + total.error * @low.error[cell]
    high = total.density * (@high.half_log[cell] + total.shift) + total.error * @high.error[cell]
    highest = if low > high { low } else { high }
    least[cell] = if highest < least[cell] { highest } else { least[cell] }
  }

  Bound { total, least }
}

pub inline fn Bound.value(self) -> F64 {
  var highest = @least[0]
  for least in @least {
    highest = if least > highest { least } else { highest }
  }

  highest
}

// The ceiling is √N times the bound on L times N's share. The share is this, for 2 ln u in decimal
// digits and the genera that the prime 2 accounts for, times `share_of_prime` for each odd prime in
// N.
pub fn share_of_two(count: Int) -> F64 {
  digits = 4.0 / F64(10).ln()
  if count % 4 == 1 { 2.0 * digits } else if count % 8 == 0 { 0.5 * digits } else { digits }
}

// Each odd prime in N doubles the genera, which divide h. If its square divides N, it may raise L.
pub fn share_of_prime(prime: Int) -> F64 { 0.5 + 0.5 / F64(prime) }

// A ceiling is above the base-10 logarithm of the number of penguins marching.
pub data Candidate { count: Count, ceiling: F64 }

// A ceiling that waits for Fermat's test of `rest`, which is N without its small primes. The test
// can often be skipped, since the ceiling is one of these two.
pub data Draft { count: Count, rest: Count, if_two_primes: F64, otherwise: F64 }

pub fn settle(drafts: [Draft]) -> List<Candidate> {
  var candidates = List<Candidate>()
  for batch in drafts.chunks(fermat.batch_size) {
    var rests = [u64(1); fermat.batch_size]
    for at, draft in batch { rests[at] = u64(draft.rest) }
    has_two = fermat.shows_two_primes(rests)
    for at, draft in batch {
      ceiling = if has_two[at] { draft.if_two_primes } else { draft.otherwise }
      candidates.push(Candidate { count: draft.count, ceiling })
    }
  }

  candidates
}

pub simd fn Ceilings.draft(self, count: Count) -> Draft {
  var (unsplit, dividing) = marks_of(count)
  var bound = @first_bound(count)
  while unsplit != 0 {
    bound = @tightened(bound, unsplit.trailing_zeros())
    unsplit &= unsplit - 1
  }

  var share = share_of_two(count), rest = count >> count.trailing_zeros()
  while dividing != 0 {
    prime = primes[dividing.trailing_zeros()]
    share *= share_of_prime(prime)
    while rest % prime == 0 { rest /= prime }
    dividing &= dividing - 1
  }

  // A single large prime only raises L if the rest is a square, and N itself is never one.
  large = share_of_prime(next_prime)
  one_prime = if rest == 1 { 1.0 } else if rest == count { 0.5 } else { large }
  so_far = F64(count).sqrt() * bound.value() * share
  Draft { count, rest, if_two_primes: so_far * large * large, otherwise: so_far * one_prime }
}
