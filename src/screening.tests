fn estimate_of(count: Count) -> Estimate {
  Estimate.of(Squares.of(count) else panic("a perfect square"))
}

test "every number is dealt to just one part" {
  size = each(0, 1, 7, 8, 9, 100)
  contest = Contest { wanted: 1000, cores: each(1, 3, 4, 64) }
  leaders = contest.leaders_among(size, at => 10_001 + at, each(Precision.all))
  expect leaders.map(leader => leader.squares.count).sorted()
    == List.filled_by(size, at => 10_001 + at)
}

test "a close call is settled by fine estimates, even at the last place" {
  (worse, milder) = (estimate_of(661), estimate_of(541))
  var leaders = [
    Estimate { ..milder, magnitude: worse.magnitude, error: 5.0 },
    Estimate { ..worse, magnitude: milder.magnitude, error: 5.0 },
    estimate_of(61),
  ].list()
  contest = Contest { wanted: 1, cores: 1 }
  contest.keep_leaders(edit leaders)
  expect leaders.size == 2
  expect contest.winners(leaders).map(winner => winner.squares.count) == [661]
}
