import ./squares { Squares }

// Finishing each wheel in one go is the plain version.
fn expect_same_as_one_by_one(counts: [Count], alpha_digits: F64, cores: Count) {
  cutoff = Cutoff { alpha_digits }
  candidates = counts.map(count => Candidate { count })
  var found = List<Estimate?>()
  estimate_in_order(candidates, cutoff, cores, estimate => {
    found.push(estimate)
    :go_on
  })

  expect found
    == counts.map(count => Entry { squares: try Squares.of(count) }.start().finish(cutoff))
}

test "each wheel is judged once, in order, across several batches" {
  counts: List<Count> = List.filled_by(batch_size + 200, at => 400_000 + at)
  non_squares = counts.filter(count => Squares.of(count) is not none)
  expect_same_as_one_by_one(non_squares, each(F64.infinity(), 20.0, 250.0), each(1, 3))
}

// The first takes several stints, and the others stop while it's still turning.
test "a wheel that takes several stints gets the very same estimate" {
  counts: List<Count> = [1_000_000_000_039, 1_000_000_000_001, 1_000_000_009, 61]
  expect_same_as_one_by_one(counts, each(F64.infinity(), 120_000.0), each(1, 3))
}

// The wheel for 10^18 + 3 takes more than a hundred million turns.
test "a wheel that's no longer needed isn't finished" {
  (square, ruling) = (Int(10).pow(18), each(Ruling.raise_bar(1e11), Ruling.stop))
  candidates = [
    Candidate { count: 1_000_000_009 },
    Candidate { count: square + 3, ceiling: 1e10 },
    Candidate { count: square + 2, ceiling: 1e12 },
  ]
  var judged = List<Int>()
  estimate_in_order(candidates, Cutoff {}, 4, estimate => {
    judged.push(estimate?.squares.count else 0)
    ruling
  })

  expect judged == [1_000_000_009, square + 2].first_items(if ruling is :stop { 1 } else { 2 })
}
