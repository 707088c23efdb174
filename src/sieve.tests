import ./estimate { Estimate }
import ./squares { Squares }

fn all_of(sieve: Sieve, first: Count, last: Count) -> List<Candidate> {
  sieve.find(first, last, 0.0, F64.infinity()).sorted_by(candidate => candidate.count)
}

test "every number has a ceiling, and its answer is below it" {
  candidates = all_of(Sieve.up_to(each(5000, 1 << 40)), 1, 5000)
  expect candidates.map(candidate => candidate.count) == List.filled_by(5000, i => i + 1)
  for candidate in candidates {
    squares = Squares.of(candidate.count) else continue
    expect Estimate.of(squares).magnitude < candidate.ceiling
  }
}

test "a large power of 2 is below its ceiling too" {
  count = 1 << each(13, 21, 31)
  [candidate] = all_of(Sieve.up_to(count), count, count) else panic("it should be found")
  expect Estimate.of(try Squares.of(count)).magnitude < candidate.ceiling
}

// The search cuts at one number's own ceiling, so that number mustn't fall between the rounds.
test "a cut loses no number, and repeats none" {
  last = each(2000, 60_000_000, 100_000_000_000, Int.max_value())
  first = last - 1999
  sieve = Sieve.up_to(last)
  candidates = all_of(sieve, first, last)
  for rank in [0, 1, 7, 60, 500, 1999] {
    cut = candidates.sorted_by(candidate => -candidate.ceiling)[rank].ceiling
    expect sieve.find(first, last, cut, F64.infinity()).sorted_by(candidate => candidate.count)
      == candidates.filter(candidate => candidate.ceiling >= cut)
    expect sieve.find(first, last, 0.0, cut).sorted_by(candidate => candidate.count)
      == candidates.filter(candidate => candidate.ceiling < cut)
  }
}
