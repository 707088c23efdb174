import ./helpers { estimate_of }
import ./model
import ./panics
import ./squares { Squares }

test "every number is dealt to just one part" {
  size = each(0, 1, 7, 8, 9, 100)
  screen = Screen { cores: each(1, 3, 4, 64) }
  leaders =
    screen.leaders_among(1000, size, at => Candidate { count: 10_001 + at }, each(Precision.all))
  expect leaders.estimates.map(leader => leader.squares.count).sorted()
    == List.filled_by(size, at => 10_001 + at)
}

test "and comes back in rising order, if all are kept" {
  counts = List.filled_by(each(0, 1, 7, 8, 9, 100), at => 10_001 + at)
  candidates = counts.reversed().map(count => Candidate { count })
  found = Screen { cores: each(1, 3, 4, 64) }.all_among(candidates, each(Precision.all))
  expect found.map(estimate => estimate.squares.count) == counts
}

// These have short cycles.
test "a number that's too large for the lanes is dealt once too, and a few get a part each" {
  counts = List.filled_by(each(1, 8, 70), at => (100_000_000 + at).pow(2) + 1)
  screen = Screen { cores: each(1, 4) }
  leaders = screen.leaders_among(1000, counts.size, at => Candidate { count: counts[at] }, :fine)
  expect leaders.estimates.map(leader => leader.squares.count).sorted() == counts
  expect Deal(counts.size, at => Candidate { count: counts[at] }, screen.cores).parts
    >= min(counts.size, screen.cores)
}

// From one r to the next, the answer for r² + 1 grows by a small part of a rough estimate's error.
test "a part keeps every close call that arrives after its bar is set" {
  candidates = List.filled_by(100, at => Candidate { count: (1_000_000 - at).pow(2) + 1 })
  (wanted, screen) = (each(1, 5), Screen { cores: 1 })
  var expected = screen.leaders_among(100, 100, at => candidates[at], :rough)
  expected.wanted = wanted
  expected.thin()
  expect 20 < expected.estimates.size < 100
  expect screen.leaders_among(wanted, 100, at => candidates[at], :rough) == expected
}

// The first and last are next to squares, and so hardly need the lanes.
test "an answer that reaches its ceiling stops the search, even if it isn't a leader's" {
  (precision, wrong) = (each(Precision.all), 10_001 + each(0, 77, 199))
  candidates = List.filled_by(200, at => {
    count = 10_001 + at
    Candidate {
      count,
      ceiling: estimate_of(count).magnitude + if count == wrong { -0.01 } else { 0.01 },
    }
  })

  message = panics.message_of(() => {
    _ = Screen { cores: 2 }.leaders_among(1, 200, at => candidates[at], precision)
  })

  expect message == "an answer reaches its ceiling"
}

type Offset = Int where 0 <= it <= 100_000

test "a limit leaves out just the longer answers, in either precision" (offset: Offset) {
  counts = List.filled_by(100, at => 2 + offset + at).filter(n => Squares.of(n) is not none)
  max_digits = model.digits(counts[offset % counts.size])
  screen = Screen { cores: 1, limits: Limits { max_digits } }
  for precision in Precision.all {
    found = screen.all_among(counts.map(count => Candidate { count }), precision)
    expect found.map(estimate => estimate.squares.count)
      == counts.filter(count => model.digits(count) <= max_digits)
  }
}
