// Finds the numbers in a range whose ceilings are high, without working out most of the others'.
//
// A looser ceiling, from the first twelve primes, is looked up in a table. Those up to 7 rule out
// most remainders modulo 840 whole, so the numbers that have them are never visited.
import parallel
import ./ceiling { Bound, Ceilings, primes }
import ./squares { Count }

const stride = 8 * 3 * 5 * 7
const table_primes = 12

// Bit i is set if χ isn't 1 at prime i. The number of those primes that divide N is above the bits.
type Marks = u16

const table_size = 1 << table_primes

// The marks of three primes, for each remainder modulo their product.
const marks_to_7: List<Marks> = marks_of_three(0)
const marks_to_17: List<Marks> = marks_of_three(3)
const marks_to_29: List<Marks> = marks_of_three(6)
const marks_to_41: List<Marks> = marks_of_three(9)

fn marks_of_three(first: Int) -> List<Marks> {
  List.filled_by(primes[first] * primes[first + 1] * primes[first + 2], count => {
    var marks: Marks = 0
    for index in first..first + 3 {
      remainder = count % primes[index]
      if not ceiling.is_split(remainder, index) { marks += u16(1) << index }
      if remainder == 0 { marks += table_size }
    }

    marks
  })
}

// N's share for its odd primes is at most this, by how many of the twelve divide it. With none of
// them, N has a larger prime, or else is a power of 2, which has a large bound and a small answer.
const odd_shares: [F64; 16] = shares_by_count()

fn shares_by_count() -> [F64; 16] {
  var shares = [ceiling.share_of_prime(primes[table_primes]); 16], share = 1.0
  for count in 1..16 {
    share *= ceiling.share_of_prime(primes[count - 1])
    shares[count] = share
  }

  shares
}

// `bounds` has a table of bounds on L for N ≡ 1 and 5 modulo 8, and one for the rest.
pub type Sieve { ceilings: Ceilings, bounds: List<F32> }

pub data Candidate { count: Count, ceiling: F64 }

pub fn Sieve.up_to(last: Count) -> Sieve {
  ceilings = Ceilings.up_to(last)
  var bounds = List.filled(3 * table_size, F32(0))
  for kind, remainder in [1, 5, 2] {
    fill(edit bounds.chunk(kind, table_size), ceilings, ceilings.first_bound(remainder), 0, 0)
  }

  Sieve { ceilings, bounds }
}

// Fills in the bound for these marks, and for each way of adding marks from prime `first` on.
simd fn fill(edit bounds: [F32], ceilings: Ceilings, bound: Bound, marks: Int, first: Int) {
  bounds[marks] = F32(bound.value() * 1.000_001)  // It mustn't be rounded down.
  for index in first..table_primes {
    fill(edit bounds, ceilings, ceilings.tightened(bound, index), marks | 1 << index, index + 1)
  }
}

// Returns the numbers from `first` to `last` whose ceilings are at least `low`, and below `high`.
// For any one number and sieve, the ceiling is the same in every call.
pub fn Sieve.find(self, first: Count, last: Count, low: F64, high: F64) -> List<Candidate> {
  var starts = List<Count>()
  for offset in 0..=min(stride - 1, last - first) {
    start = first + offset
    marks = marks_to_7[start % marks_to_7.size]
    if may_reach(low, last, @slope(start, marks)) { starts.push(start) }
  }

  parallel.map(starts, start => @find_in_stride(start, last, low, high)).flatten()
}

// The looser ceiling is √N times this.
inline fn Sieve.slope(self, count: Count, marks: Marks) -> F64 {
  kind = if count % 8 == 1 { 0 } else if count % 8 == 5 { 1 } else { 2 }
  bound = @bounds[kind * table_size + Int(marks) % table_size]
  F64(bound) * odd_shares[Int(marks) / table_size] * ceiling.share_of_two(count)
}

// This needs no square root. It errs toward true, so that rounding can't lose a number at `low`.
fn may_reach(low: F64, count: Count, slope: F64) -> Bool {
  F64(count) * slope * slope >= 0.999_999 * low * low
}

fn Sieve.find_in_stride(self, start: Count, last: Count, low: F64, high: F64) -> List<Candidate> {
  var found = List<Candidate>()
  first_marks = marks_to_7[start % marks_to_7.size]
  for step in 0..=(last - start) / stride {
    count = start + step * stride
    marks = first_marks
      + marks_to_17[count % marks_to_17.size]
      + marks_to_29[count % marks_to_29.size]
      + marks_to_41[count % marks_to_41.size]
    slope = @slope(start, marks)
    if not may_reach(low, count, slope) { continue }

    draft = @ceilings.draft(count)
    looser = F64(count).sqrt() * slope
    if [draft.otherwise, draft.if_two_primes].any(it => low <= min(it, looser) < high) {
      ceiling = min(draft.ceiling(), looser)
      if low <= ceiling < high { found.push(Candidate { count, ceiling }) }
    }
  }

  found
}
