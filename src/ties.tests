import ./helpers { estimate_of }
import ./model

test "a tie is sure just when the exact answers are the same" {
  solved = List.filled_by(400, at => at + 1).filter_map(count => {
    (x, _) = try model.least_solution(count)
    (estimate_of(count), x)
  })

  for (a, x) in solved {
    for (b, other_x) in solved { expect is_sure_tie(a, b) == (x == other_x) }
  }
}

test "estimates with wide errors are ordered by their answers, even in one field" {
  var close = [8, 2, 32, 3, 61, 13].map(count => Estimate { ..estimate_of(count), error: 0.5 })
  settle(edit close[..3])
  settle(edit close[3..])
  expect close.map(estimate => estimate.squares.count) == [32, 2, 8, 61, 13, 3]
}

test "a sure tie between two numbers doesn't settle a third" {
  var close = [2, 3, 8].map(count => estimate_of(count))
  settle(edit close)
  expect close.map(estimate => estimate.squares.count) == [2, 8, 3]
}
