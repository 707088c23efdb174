// Finds the numbers in a range whose ceilings are high, without working out most of the others'.
//
// A looser ceiling, from the first twelve primes, is looked up in a table. Those up to 7 rule out
// most remainders modulo 840 whole, so the numbers that have them are never visited.
import parallel
import ./ceiling { Bound, Candidate, Ceilings, Draft, primes }
import ./squares { Count }

const stride = 8 * 3 * 5 * 7
const table_primes = 12

// Bit i is set if χ isn't 1 at prime i. The number of those primes that divide N is above the bits.
type Marks = u16

const table_size = 1 << table_primes

// The marks of three primes, for each remainder modulo their product.
const marks_to_7: List<Marks> = marks_of_three(0)
const marks_to_17: List<Marks> = marks_of_three(3)
const marks_to_29: List<Marks> = marks_of_three(6)
const marks_to_41: List<Marks> = marks_of_three(9)

fn marks_of_three(first: Int) -> List<Marks> {
  List.filled_by(primes[first] * primes[first + 1] * primes[first + 2], count => {
    var marks: Marks = 0
    for index in first..first + 3 {
      remainder = count % primes[index]
      if not ceiling.is_split(remainder, primes[index]) { marks += u16(1) << index }
      if remainder == 0 { marks += table_size }
    }

    marks
  })
}

// N's share for its odd primes is at most this, by how many of the twelve divide it. If that's
// fewer than two, N also has a larger prime, unless it's one of the few `exceptions`.
const odd_shares: [F64; 16] = shares_by_count()

fn shares_by_count() -> [F64; 16] {
  var shares = [0.0; 16], share = 1.0
  for count in 0..16 {
    shares[count] = if count < 2 {
      share * ceiling.share_of_prime(primes[table_primes])
    } else {
      share
    }

    share *= ceiling.share_of_prime(primes[count])
  }

  shares
}

// Returns the numbers in a range whose odd part is 1, or a power of one of the twelve primes.
fn exceptions(first: Count, last: Count) -> List<Count> {
  var found = List<Count>()
  add_doubles(edit found, 1, first, last)
  for prime in primes[..table_primes] {
    var power = 1
    while power <= last / prime {
      power *= prime
      add_doubles(edit found, power, first, last)
    }
  }

  found
}

fn add_doubles(edit found: List<Count>, odd: Count, first: Count, last: Count) {
  for doublings in reverse 0..u64(last / odd).bit_width() {
    if odd << doublings < first { return }
    found.push(odd << doublings)
  }
}

// `bounds` has a table of bounds on L for N ≡ 1 and 5 modulo 8, and one for the rest.
pub type Sieve { ceilings: Ceilings, bounds: List<F32> }

pub fn Sieve.up_to(last: Count) -> Sieve {
  ceilings = Ceilings.up_to(last)
  var bounds = List.filled(3 * table_size, F32(0))
  for kind, remainder in [1, 5, 2] {
    fill(edit bounds.chunk(kind, table_size), ceilings, ceilings.first_bound(remainder), 0, 0)
  }

  Sieve { ceilings, bounds }
}

// Fills in the bound for these marks, and for each way of adding marks from prime `first` on.
simd fn fill(edit bounds: [F32], ceilings: Ceilings, bound: Bound, marks: Int, first: Int) {
  // The margin keeps the looser ceiling above the other, however either is rounded.
  bounds[marks] = F32(bound.value() * 1.000_001)
  for index in first..table_primes {
    fill(edit bounds, ceilings, ceilings.tightened(bound, index), marks | 1 << index, index + 1)
  }
}

// Returns the numbers from `first` to `last` whose ceilings are at least `low`, and below `high`.
// For any one number and sieve, the ceiling is the same in every call.
pub fn Sieve.find(self, first: Count, last: Count, low: F64, high: F64) -> List<Candidate> {
  var starts = List<Count>()
  for offset in 0..=min(stride - 1, last - first) {
    start = first + offset
    if F64(last) * @slopes_from(start).squared(0) >= low * low { starts.push(start) }
  }

  apart = exceptions(first, last)
  var found = parallel
    .map(starts, start => {
      var drafts = @drafts_in_stride(start, last, low, high)
      drafts.retain(draft => draft.rest > 1 or not apart.has(draft.count))
      ceiling.settle(drafts)
    })
    .flatten()

  found.append(ceiling.settle(apart.map(count => @ceilings.draft(count))))
  found.retain(candidate => low <= candidate.ceiling < high)
  found
}

// What the numbers of one stride have in common.
type Slopes { bounds: [F32], share: F64, marks: Marks }

fn Sieve.slopes_from(self, start: Count) -> Slopes {
  kind = if start % 8 == 1 { 0 } else if start % 8 == 5 { 1 } else { 2 }
  Slopes {
    bounds: @bounds.chunk(kind, table_size),
    share: ceiling.share_of_two(start),
    marks: marks_to_7[start % marks_to_7.size],
  }
}

// The square of the looser ceiling is N times this, given the marks of the primes above 7.
inline fn Slopes.squared(self, more_marks: Int) -> F64 {
  marks = Int(u16(more_marks + @marks))
  slope = F64(@bounds[marks % table_size]) * odd_shares[marks / table_size] * @share
  slope * slope
}

// Which numbers pass the table can't be predicted, so it's tried on this many at a time, with no
// branch.
const run_size = 256

simd fn Sieve.drafts_in_stride(
  self,
  start: Count,
  last: Count,
  low: F64,
  high: F64,
) -> List<Draft> {
  slopes = @slopes_from(start)
  steps = (last - start) / stride + 1
  var drafts = List<Draft>(), passed = [u8(0); run_size]
  var at_17 = start % marks_to_17.size
  var at_29 = start % marks_to_29.size
  var at_41 = start % marks_to_41.size
  for first_step in 0..steps by run_size {
    size = min(run_size, steps - first_step)
    least = low * low / F64(start + (first_step + size - 1) * stride)
    var passed_count = 0
    for step in 0..size {
      marks = Int(marks_to_17[at_17]) + marks_to_29[at_29] + marks_to_41[at_41]
      passed[passed_count] = u8(step)
      passed_count += Int(slopes.squared(marks) >= least)
      at_17 = next_remainder(at_17, marks_to_17.size)
      at_29 = next_remainder(at_29, marks_to_29.size)
      at_41 = next_remainder(at_41, marks_to_41.size)
    }

    for step in passed[..passed_count] {
      draft = @ceilings.draft(start + (first_step + step) * stride)
      if low <= draft.otherwise < high or low <= draft.if_two_primes < high { drafts.push(draft) }
    }
  }

  drafts
}

inline fn next_remainder(remainder: Int, modulus: Int) -> Int {
  remainder + stride - modulus * Int(remainder + stride >= modulus)
}
