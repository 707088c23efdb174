import ./estimate { Estimate }
import ./squares { Squares }

fn all_of(sieve: Sieve, first: Count, last: Count) -> List<Candidate> {
  sieve.find(first, last, 0.0, F64.infinity()).sorted_by(candidate => candidate.count)
}

test "every number has a ceiling, and its answer is below it" {
  candidates = all_of(Sieve.up_to(each(5000, 1 << 40)), 1, 5000)
  expect candidates.map(candidate => candidate.count) == List.filled_by(5000, i => i + 1)
  for candidate in candidates {
    squares = Squares.of(candidate.count) else continue
    expect Estimate.of(squares).magnitude < candidate.ceiling
  }
}

test "a large power of 2 is below its ceiling too" {
  count = 1 << each(13, 21, 31)
  [candidate] = all_of(Sieve.up_to(count), count, count) else panic("it should be found")
  expect Estimate.of(try Squares.of(count)).magnitude < candidate.ceiling
}

// The search cuts at one number's own ceiling, so that number mustn't fall between the rounds.
test "a cut loses no number, and repeats none" {
  last = each(2000, 60_000_000, 100_000_000_000, Int.max_value())
  first = last - 1999
  sieve = Sieve.up_to(last)
  candidates = all_of(sieve, first, last)
  for rank in [0, 1, 7, 60, 500, 1999] {
    cut = candidates.sorted_by(candidate => -candidate.ceiling)[rank].ceiling
    expect sieve.find(first, last, cut, F64.infinity()).sorted_by(candidate => candidate.count)
      == candidates.filter(candidate => candidate.ceiling >= cut)
    expect sieve.find(first, last, 0.0, cut).sorted_by(candidate => candidate.count)
      == candidates.filter(candidate => candidate.ceiling < cut)
  }
}

type Start = Int where 0 <= it < stride

// The plain version works out every number's ceiling, with no table and no patterns.
test "a long stride loses no number, in any of its runs" (offset: Start, size: Count) {
  set_time_limit(120s)
  steps = 2 * run_size + 50
  last = max(each(size, 60_000_000, 1 << 40, Int.max_value() - size), 50_000_000)
  start = last - offset - (steps - 1) * stride
  sieve = Sieve.up_to(last)
  counts: List<Count> = List.filled_by(steps, step => start + step * stride)
  apart = exceptions(start, last)
  plain = ceiling.settle(sieve.ceilings.pending_for(counts.filter(count => not apart.has(count))))
  heights = plain.map(candidate => candidate.ceiling).sorted_by(height => -height)
  for low in [heights[0], heights[20], heights[steps / 2], heights[plain.size - 1]] {
    expect sieve.may_reach(low, start, last)
    waiting = sieve.pending_in_stride(start, last, low, F64.infinity())
    found = settled_between(waiting, low, F64.infinity())
    expect found.filter(candidate => not apart.has(candidate.count))
      == plain.filter(candidate => candidate.ceiling >= low)
  }
}

// Returns every number up to `last` whose odd part has just these two primes, or only one of them.
fn made_of(p: Int, q: Int, last: Int) -> List<Count> {
  var counts: List<Count> = [1]
  for prime in Set.of([2, p, q]) {
    var at = 0
    while at < counts.size {
      if counts[at] <= last / prime { counts.push(counts[at] * prime) }
      at += 1
    }
  }

  counts
}

// The table only counts a number's small primes, so it's these that come nearest to its ceilings.
test "a number with few primes, all of them small, is found at its own ceiling" {
  last = each(3000, 1_000_000, 1_000_000_000)
  sieve = Sieve.up_to(last)
  var lost = List<Count>()
  for index, p in primes[..table_primes + 1] {
    for q in primes[index..table_primes + 1] {
      for own in ceiling.settle(sieve.ceilings.pending_for(made_of(p, q, last))) {
        if sieve.find(own.count, own.count, own.ceiling, F64.infinity()) != [own] {
          lost.push(own.count)
        }
      }
    }
  }

  expect lost == []
}

test "a number that the table can't speak for is found at its own ceiling" {
  count = each(1, 3 * 3 * 3, 5, 37 * 37 * 37) << each(10, 25, 45)
  sieve = Sieve.up_to(count + 1000)
  [own] = ceiling.settle(sieve.ceilings.pending_for([count])) else panic("it should have one")
  expect sieve.find(count - 1000, count + 1000, own.ceiling, F64.infinity())
      .count(found => found == own)
    == 1
}

test "a range isn't ruled out if even one ceiling is high enough" {
  last = each(2, 128, 2187, 9949, 60_000_000, Int.max_value())
  first = max(1, last - each(0, 1999))
  sieve = Sieve.up_to(last)
  highest = try all_of(sieve, first, last).max_by(candidate => candidate.ceiling)
  expect not sieve.rules_out(first, last, highest.ceiling)
}

test "a batch is the whole range if its candidates are few, and otherwise has about its room" {
  (last, size) = (100_000_000, 1 << 25)
  (first, sieve) = (last - size + 1, Sieve.up_to(last))
  expect sieve.batch_size(first, last, 1e6, 1000) == size
  expect sieve.batch_size(first, last, 0.0, 1000) == least_batch
  expect sieve.batch_size(last - 9, last, 0.0, 1) == 10

  batch = sieve.batch_size(first, last, 50_000.0, 5000)
  expect least_batch < batch < size
  expect 2500 < sieve.find(last - batch + 1, last, 50_000.0, F64.infinity()).size < 10_000
}
