// A ceiling on a number's answer, which costs far less than turning its wheel.
//
// Let u = x + y√N be the least solution. Dirichlet's class number formula says that
//
//     ln u = 2√N · L / h
//
// where h counts the classes of quadratic forms of discriminant 4N, and L is the product of
// 1 / (1 - χ(p)/p) over the odd primes. χ(p) is 0 if p divides N, and otherwise 1 or -1 as N is or
// isn't a square modulo p. N's remainders by a few small primes bound h from below and L from
// above. Both bounds are theorems with no hypothesis, and docs/ceiling.md derives them.
import ./fermat
import ./fixed
import ./sizes { Magnitude }
import ./squares { Count }

const prime_count = 24
const next_prime = 101

pub const primes: [Int; prime_count] = [
  3, 5, 7, 11, 13, 17, 19, 23, 29, 31, 37, 41, 43, 47, 53, 59, 61, 67, 71, 73, 79, 83, 89, 97,
]

// What the bound on L is multiplied by, or has added to it, at a prime where χ isn't 1.
data Effect { density: F32, shift: F32, error: F32 }

const effects: [Effect; prime_count] = fixed.map(primes, prime => effect_of(F64(prime)))

fn effect_of(p: F64) -> Effect {
  Effect {
    density: F32((p - 1.0) / (p + 1.0)),
    shift: F32(2.0 * p * p.ln() / (p * p - 1.0)),
    error: F32((p.sqrt() + 1.0) / (p.sqrt() - 1.0)),
  }
}

// Says whether χ is 1 at a prime, given N's remainder by it.
pub fn is_split(remainder: Int, prime: Int) -> Bool {
  for root in 1..prime {
    if root * root % prime == remainder { return true }
  }

  false
}

// What it takes to find a remainder in floats, which vectors can divide. Bit r of `low_splits` is
// set if the remainder r is split, and `high_splits` goes on from 64.
data Divisor {
  prime: F64,
  reciprocal: F64,
  remainder_of_2_to_32: F64,
  low_splits: u64,
  high_splits: u64,
}

const divisors: [Divisor; prime_count] = fixed.map(primes, prime => Divisor {
  prime: F64(prime),
  reciprocal: 1.0 / F64(prime),
  remainder_of_2_to_32: F64((1 << 32) % prime),
  low_splits: split_bits(prime, 0),
  high_splits: split_bits(prime, 64),
})

fn split_bits(prime: Int, first: Int) -> u64 {
  var bits: u64 = 0
  for bit in 0..64 { bits |= u64(is_split(first + bit, prime)) << bit }
  bits
}

// Numbers are worked on this many at a time, side by side.
pub const lane_count = 16

// For each number, a bit for each prime where χ isn't 1, and one for each that divides it.
data PrimeBits { unsplit: [u32; lane_count], dividing: [u32; lane_count] }

simd fn prime_bits(counts: [Int; lane_count]) -> PrimeBits {
  var highs = [0.0; lane_count], lows = [0.0; lane_count]
  var unsplit = [u64(0); lane_count], dividing = [u64(0); lane_count]
  for lane in 0..lane_count {
    (highs[lane], lows[lane]) = (F64(counts[lane] >> 32), F64(counts[lane] & 0xffff_ffff))
  }

  for index, divisor in divisors {
    bit = u64(1) << index
    for lane in 0..lane_count {
      smaller = highs[lane].mul_add(divisor.remainder_of_2_to_32, lows[lane])
      quotient = ((smaller + 0.5) * divisor.reciprocal).floor()
      remainder = quotient.mul_add(-divisor.prime, smaller)
      splits = if remainder < 64.0 { divisor.low_splits } else { divisor.high_splits }
      place = Int((remainder + F64(1 << 52)).bits() & 63)
      unsplit[lane] |= (~(splits >> place) & 1) << index
      dividing[lane] |= if remainder == 0.0 { bit } else { 0 }
    }
  }

  PrimeBits {
    unsplit: fixed.map(unsplit, bits => u32(bits)),
    dividing: fixed.map(dividing, bits => u32(bits)),
  }
}

// The bound on L depends on N's squarefree part, which isn't known and may be anything from 1 to N.
// So that span is cut into cells, and each cell gets a bound of its own.
const cell_count = 8

// Gives ceilings for the numbers up to some limit. They're tightest for those near it. For the
// squarefree part n at each end of a cell, it has ½ ln n and the fourth root of 1/n.
pub type Ceilings { half_logs: [F32; cell_count + 1], errors: [F32; cell_count + 1] }

pub fn Ceilings.up_to(last: Count) -> Ceilings {
  var half_logs = [0.0; cell_count + 1]
  for end in 0..=cell_count {
    half_logs[end] = F64(last).ln() * F64(end) / F64(2 * cell_count)
  }

  Ceilings {
    half_logs: fixed.map(half_logs, half_log => F32(half_log)),
    errors: fixed.map(half_logs, half_log => F32((-half_log / 2.0).exp())),
  }
}

type Row = [F32; lane_count]

// Returns what N's remainder by 8 adds to ½ ln n.
pub fn shift_of_two(count: Int) -> F32 {
  if count & 7 == 1 { 0.047 } else if count & 7 == 5 { 0.971 } else { 1.433 }
}

// Returns each number's bound on L, given its `shift_of_two`, and a bit for each of the first
// `known` primes where χ isn't 1. Each of those lowers the main term but raises the error term, so
// each cell keeps the least bound that it has had.
pub simd fn Ceilings.bounds(self, shifts: Row, unsplit: [u32; lane_count], known: Int) -> Row {
  var density = [F32(0.5); lane_count]
  var shift = [F32(0); lane_count]
  var error = [F32(0.61); lane_count]
  var least = [[F32.infinity(); lane_count]; cell_count]
  for lane in 0..lane_count { shift[lane] = shifts[lane] }
  @lower(edit least, density, shift, error)
  for index, effect in effects[..known] {
    bit = u32(1) << index
    for lane in 0..lane_count {
      is_unsplit = unsplit[lane] & bit != 0
      density[lane] *= if is_unsplit { effect.density } else { 1.0 }
      shift[lane] += if is_unsplit { effect.shift } else { 0.0 }
      error[lane] *= if is_unsplit { effect.error } else { 1.0 }
    }

    @lower(edit least, density, shift, error)
  }

  var highest = [F32(0); lane_count]
  for cell in 0..cell_count {
    for lane in 0..lane_count { highest[lane] = larger(highest[lane], least[cell][lane]) }
  }

  for lane in 0..lane_count { highest[lane] *= 1.0001 }  // This outweighs all of the rounding.
  highest
}

// The formula is convex, so in each cell it's highest at one end or the other.
inline fn Ceilings.lower(
  self,
  edit least: [Row; cell_count],
  density: Row,
  shift: Row,
  error: Row,
) {
  var ends = [[F32(0); lane_count]; cell_count + 1]
  for end in 0..cell_count + 1 {
    for lane in 0..lane_count {
      main = density[lane].mul_add(@half_logs[end], density[lane] * shift[lane])
      ends[end][lane] = error[lane].mul_add(@errors[end], main)
    }
  }

  for cell in 0..cell_count {
    for lane in 0..lane_count {
      bound = larger(ends[cell][lane], ends[cell + 1][lane])
      least[cell][lane] = if bound < least[cell][lane] { bound } else { least[cell][lane] }
    }
  }
}

inline fn larger(a: F32, b: F32) -> F32 {
  if a > b { a } else { b }
}

// 2 ln u is 4√N · L / h, and dividing by ln 10 turns that into a magnitude.
const base_share = 4.0 / F64(10).ln()

// The ceiling is √N times the bound on L times N's share. The share is this, which allows for the
// genera that the prime 2 accounts for, times `share_of_prime` for each odd prime in N.
pub fn share_of_two(count: Int) -> F64 {
  base_share * if count % 4 == 1 { 2.0 } else if count % 8 == 0 { 0.5 } else { 1.0 }
}

// Each odd prime in N doubles the genera, which divide h. If its square divides N, it may raise L.
pub fn share_of_prime(prime: Int) -> F64 { 0.5 + 0.5 / F64(prime) }

// A ceiling is above the base-10 logarithm of the number of penguins, even with their king. It's
// infinite if it hasn't been worked out.
pub data Candidate { count: Count, ceiling: Magnitude = F64.infinity() }

// A ceiling that waits for Fermat's test of `rest`, which is N without its small primes. The test
// can often be skipped, since the ceiling is one of these two.
pub data Pending { count: Count, rest: Count, if_two_primes: Magnitude, otherwise: Magnitude }

pub spec fn Pending.allows(self, candidate: Candidate) -> Bool {
  candidate.count == @count
    and (identical(candidate.ceiling, @if_two_primes) or identical(candidate.ceiling, @otherwise))
}

pub fn settle(waiting: [Pending]) -> List<Candidate> {
  // No number is lost, and each gets one of its own two ceilings.
  claim result.size == waiting.size
    and every at in 0..waiting.size { waiting[at].allows(result[at]) }

  var candidates = List<Candidate>()
  while candidates.size < waiting.size {
    start = candidates.size
    batch = waiting[start..].first_items(fermat.batch_size)
    var rests = [u64(1); fermat.batch_size]
    for at, pending in batch { rests[at] = u64(pending.rest) }
    has_two = fermat.shows_two_primes(rests)
    for at, pending in batch {
      ceiling = if has_two[at] { pending.if_two_primes } else { pending.otherwise }
      candidates.push(Candidate { count: pending.count, ceiling })
    }
  }

  candidates
}

pub fn Ceilings.pending_for(self, counts: [Count]) -> List<Pending> {
  var waiting = List<Pending>()
  waiting.reserve_exact(counts.size)
  for batch in counts.chunks(lane_count) {
    var row = [1; lane_count]
    for lane, count in batch { row[lane] = count }
    bits = prime_bits(row)
    bounds = @bounds(fixed.map(row, count => shift_of_two(count)), bits.unsplit, prime_count)
    for lane, count in batch {
      waiting.push(pending_of(count, F64(bounds[lane]), bits.dividing[lane]))
    }
  }

  waiting
}

inline fn pending_of(count: Count, bound: F64, small_primes: u32) -> Pending {
  var share = share_of_two(count), rest = count >> count.trailing_zeros(), dividing = small_primes
  while dividing != 0 {
    prime = primes[dividing.trailing_zeros()]
    share *= share_of_prime(prime)
    while rest % prime == 0 { rest /= prime }
    dividing &= dividing - 1
  }

  // A single large prime only raises L if the rest is a square, and N itself is never one.
  large = share_of_prime(next_prime)
  one_prime = if rest == 1 { 1.0 } else if rest == count { 0.5 } else { large }
  so_far = F64(count).sqrt() * bound * share
  Pending { count, rest, if_two_primes: so_far * large * large, otherwise: so_far * one_prime }
}
