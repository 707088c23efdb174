import ./helpers { estimate_of }
import ./leaders { Leaders }
import ./model
import ./panics

test "a close call is settled by fine estimates, even at the last place" {
  (worse, milder) = (estimate_of(661), estimate_of(541))
  estimates = [
    Estimate { ..milder, magnitude: worse.magnitude, error: 5.0 },
    Estimate { ..worse, magnitude: milder.magnitude, error: 5.0 },
    estimate_of(61),
  ].list()
  var leaders = Leaders { wanted: 1, estimates }
  leaders.thin()
  expect leaders.estimates.size == 2
  expect winners(leaders.estimates, 1, cores: 1).map(winner => winner.squares.count) == [661]
}

test "a rough estimate that its fine one shows to be wrong stops the search" {
  right = estimate_of(661)
  wrong = Estimate { ..right, magnitude: right.magnitude + each(-0.02, 0.02), error: 0.01 }
  message = panics.message_of(() => {
    var leaders = [wrong]
    refine(edit leaders, 1, (_, _) => true)
  })

  expect message == "a rough estimate is off by more than its error"
}

test "a number that only equals the record doesn't beat it" {
  (holder, challenger) = each((2, 8), (5, 20), (61, 244))
  expect model.marchers(holder) == model.marchers(challenger)
  expect not beats(estimate_of(challenger), estimate_of(holder))
}

// The answers for r² - 2 and r² + 2 agree in more digits than a float has.
test "a number that's only just above the record beats it" {
  square = each(840, 30_000_000, 3_037_000_440).pow(2)
  expect beats(estimate_of(square + 2), estimate_of(square - 2))
}
