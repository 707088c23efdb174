// Finds the numbers in a range whose ceilings are high, without working out most of the others'.
//
// A looser ceiling, from the first twelve primes, is looked up in a table. Those up to 7 rule out
// most remainders modulo 840 whole, so the numbers that have them are never visited.
import parallel
import ./ceiling { Candidate, Ceilings, Pending, lane_count, primes }
import ./fixed
import ./sizes { Magnitude }
import ./squares { Count }

const stride = 8 * 3 * 5 * 7
const table_primes = 12

// Bit i is set if χ isn't 1 at prime i. The number of those primes that divide N is above the bits.
type Marks = u16

const table_size = 1 << table_primes

// Which numbers pass the table can't be predicted, so it's tried on this many at a time, with no
// branch.
const run_size = 1024

// This many numbers fit in memory, even if they're all candidates. A sample says whether more will.
const least_batch = 1 << 20
const sample_size = 1 << 14

fn marks_of_three(first_prime: Int, count: Int) -> Marks {
  var marks: Marks = 0
  for index in first_prime..first_prime + 3 {
    remainder = count % primes[index]
    if not ceiling.is_split(remainder, primes[index]) { marks += u16(1) << index }
    if remainder == 0 { marks += table_size }
  }

  marks
}

const marks_to_7: List<Marks> = List.filled_by(3 * 5 * 7, count => marks_of_three(0, count))

// The marks of three larger primes, in the order that a stride meets them. They repeat after
// `period` steps. Adding 1 to a number moves it `steps_per_unit` along.
type Pattern { marks: List<Marks>, period: Int, steps_per_unit: Int }
  claim @period > 1 and @steps_per_unit >= 1 and @steps_per_unit * stride % @period == 1

const patterns: [Pattern; 3] = [Pattern(3), Pattern(6), Pattern(9)]

fn Pattern.new(first_prime: Int) -> Pattern {
  period = primes[first_prime] * primes[first_prime + 1] * primes[first_prime + 2]
  var steps_per_unit = 1
  while steps_per_unit * stride % period != 1 { steps_per_unit += 1 }
  marks = List.filled_by(period + run_size, step => marks_of_three(first_prime, step * stride))
  Pattern { marks, period, steps_per_unit }
}

// Returns the marks for a run of numbers, a stride apart.
fn Pattern.from(self, count: Count) -> [Marks] {
  start = @step_like(count)
  @marks[start..start + run_size]
}

// Returns a step whose number has the same remainders by the three primes as this one.
fn Pattern.step_like(self, count: Count) -> Int {
  claim 0 <= result < @period and result * stride % @period == count % @period

  count % @period * @steps_per_unit % @period
}

// N's share for its odd primes is at most this, by how many of the twelve divide it, or in
// `may_reach`, of the first three. Apart from the few `exceptions`, a number with none of them has
// a prime beyond the twelve, or two others. One that has just one has another, which may be 11.
const odd_shares: [F64; 16] = shares_by_count()

fn shares_by_count() -> [F64; 16] {
  var shares = [0.0; 16], share = 1.0
  for count in 0..16 {
    shares[count] = match count {
      0 => ceiling.share_of_prime(primes[table_primes])
      1 => share * ceiling.share_of_prime(primes[3])
      else => share
    }

    share *= ceiling.share_of_prime(primes[count])
  }

  shares
}

// Returns the numbers in a range whose odd part is 1, or a power of one of the twelve primes.
fn exceptions(first: Count, last: Count) -> List<Count> {
  claim every index in 0..table_primes { has_powers(result, primes[index], first, last) }

  var found = List<Count>()
  add_doubles(edit found, 1, first, last)
  for prime in primes[..table_primes] { add_powers(edit found, prime, first, last) }

  found
}

spec fn has_doubles(found: [Count], odd: Int, first: Int, last: Int) -> Bool {
  every doublings in 0..63 {
    if first <= odd << doublings <= last {
      any count in found { count == odd << doublings }
    }
  }
}

spec fn has_powers(found: [Count], prime: Int, first: Int, last: Int) -> Bool {
  every exponent in 0..63 {
    if prime.power(exponent) <= last { has_doubles(found, prime.power(exponent), first, last) }
  }
}

fn add_powers(edit found: List<Count>, prime: Int, first: Count, last: Count) {
  proved require prime >= 2, has_doubles(found, 1, first, last)
  claim has_powers(found, prime, first, last)
  claim every count in old found { found.has(count) }

  var power = 1
  spec var exponent = 0
  while power <= last / prime {
    invariant exponent >= 0 and power == prime.power(exponent) and power >= 1
    invariant every done in 0..exponent + 1 { has_doubles(found, prime.power(done), first, last) }

    power *= prime
    spec exponent += 1
    add_doubles(edit found, power, first, last)
  }

  prove every higher in exponent + 1..63 { prime.power(higher) > last }
}

fn add_doubles(edit found: List<Count>, odd: Count, first: Count, last: Count) {
  claim has_doubles(found, odd, first, last)
  claim every count in old found { found.has(count) }

  for doublings in reverse 0..u64(last / odd).bit_width() {
    if odd << doublings < first { return }
    found.push(odd << doublings)
  }
}

// `bounds` has a table of bounds on L for N ≡ 1 and 5 modulo 8, and one for the rest.
pub type Sieve { ceilings: Ceilings, bounds: List<F32> }

pub fn Sieve.up_to(last: Count) -> Sieve {
  ceilings = Ceilings.up_to(last)
  var bounds = List<F32>()
  for remainder in [1, 5, 2] {
    shifts = [ceiling.shift_of_two(remainder); lane_count]
    for first in 0..table_size by lane_count {
      var unsplit = [u32(0); lane_count]
      for lane in 0..lane_count { unsplit[lane] = u32(first + lane) }
      bounds.extend(ceilings.bounds(shifts, unsplit, table_primes))
    }
  }

  Sieve { ceilings, bounds }
}

// Returns the numbers from `first` to `last` whose ceilings are at least `low`, and below `high`.
// For any one number and sieve, the ceiling is the same in every call.
pub fn Sieve.find(
  self,
  first: Count,
  last: Count,
  low: Magnitude,
  high: Magnitude,
) -> List<Candidate> {
  claim every candidate in result { low <= candidate.ceiling < high }

  starts = @starts(first, last, low)
  apart = exceptions(first, last)
  var found = parallel
    .map(starts, start => {
      var waiting = @pending_in_stride(start, last, low, high)
      waiting.retain(pending => pending.rest > 1 or not apart.has(pending.count))
      settled_between(waiting, low, high)
    })
    .flatten()

  found.append(settled_between(@ceilings.pending_for(apart), low, high))
  found
}

// Says whether it's plain, without visiting the range, that none of its ceilings reach `low`.
pub fn Sieve.rules_out(self, first: Count, last: Count, low: Magnitude) -> Bool {
  @starts(first, last, low).is_empty() and @find(first, last, low, F64.infinity()).is_empty()
}

// Returns how many of a range's numbers to ask for at once, so that about `room` of their ceilings
// reach `low`. The sample is from the top, where they're highest. A poor guess only costs time.
pub fn Sieve.batch_size(self, first: Count, last: Count, low: Magnitude, room: Count) -> Count {
  require first <= last
  claim result <= last - first + 1

  size = last - first + 1
  if size <= least_batch { return size }
  crowd = @find(last - sample_size + 1, last, low, F64.infinity()).size
  if crowd == 0 { size } else { (room * sample_size / crowd).clamp(least_batch, size) }
}

// Returns the first number of each stride that has to be visited.
fn Sieve.starts(self, first: Count, last: Count, low: Magnitude) -> List<Count> {
  var starts = List<Count>()
  for offset in 0..=min(stride - 1, last - first) {
    start = first + offset
    if @may_reach(low, start, last) { starts.push(start) }
  }

  starts
}

fn settled_between(waiting: [Pending], low: Magnitude, high: Magnitude) -> List<Candidate> {
  claim every candidate in result { low <= candidate.ceiling < high }

  var candidates = ceiling.settle(waiting)
  candidates.retain(candidate => low <= candidate.ceiling < high)
  candidates.shrink_to_fit()
  candidates
}

// Says whether the looser ceiling reaches `low` for any number of a stride up to `last`.
fn Sieve.may_reach(self, low: Magnitude, start: Count, last: Count) -> Bool {
  marks = Int(marks_to_7[start % marks_to_7.size])
  per_share = bound_per_share(low, F64(last).sqrt(), ceiling.share_of_two(start))
  @table_for(start)[marks % table_size] >= F32(per_share / odd_shares[marks / table_size])
}

fn Sieve.table_for(self, count: Count) -> [F32] {
  @bounds.chunk(if count % 8 == 1 { 0 } else if count % 8 == 5 { 1 } else { 2 }, table_size)
}

// Returns the bound on L that a stride's numbers up to `last` need, to reach `low`. There's one for
// each count of primes that divide them. They're a little low, so that rounding can't lose a
// number.
fn least_bounds(low: Magnitude, start: Count, last: Count) -> [F32; 16] {
  per_share = bound_per_share(low, F64(last).sqrt(), ceiling.share_of_two(start))
  fixed.map(odd_shares, share => F32(per_share / share))
}

fn bound_per_share(low: Magnitude, root: F64, share_of_two: F64) -> F64 {
  0.999_999 * low / (root * share_of_two)
}

// A number that's skipped for its bound really has a ceiling below `low`, in spite of rounding.
pub proof fn skipped_is_below(
  low: Magnitude,
  root: F64,
  share_of_two: F64,
  share: F64,
  bound: F32,
) {
  require 1e-9 <= low <= 1e15, 1.0 <= root <= 4e9, 0.5 <= share_of_two <= 4.0, 1e-6 <= share <= 1.0
  require 0.0 <= bound < F32(bound_per_share(low, root, share_of_two) / share)
  claim root * F64(bound) * share_of_two * share < low
}

simd fn Sieve.pending_in_stride(
  self,
  start: Count,
  last: Count,
  low: Magnitude,
  high: Magnitude,
) -> List<Pending> {
  table = @table_for(start)[..table_size]
  first_marks = marks_to_7[start % marks_to_7.size]
  steps = (last - start) / stride + 1
  var waiting = List<Pending>(), passed = [u16(0); run_size]
  for first_step in 0..steps by run_size {
    (first, size) = (start + first_step * stride, min(run_size, steps - first_step))
    least = least_bounds(low, start, first + (size - 1) * stride)
    (a, b, c) = (
      patterns[0].from(first)[..size],
      patterns[1].from(first)[..size],
      patterns[2].from(first)[..size],
    )
    var passed_count = 0
    for step in 0..size {
      marks = Int(u16(Int(first_marks) + a[step] + b[step] + c[step]))
      passed[passed_count] = u16(step)
      passed_count += Int(table[marks % table_size] >= least[marks / table_size])
    }

    counts: List<Count> = passed[..passed_count].map(step => first + Int(step) * stride)
    for pending in @ceilings.pending_for(counts) {
      if low <= pending.otherwise < high or low <= pending.if_two_primes < high {
        waiting.push(pending)
      }
    }
  }

  waiting
}
