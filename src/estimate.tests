import ./model

fn expect_accurate(count: Int) {
  squares = Squares.of(count) else return
  expect (Estimate.of(squares).magnitude - model.magnitude(count)).abs() < 1e-9
}

test "estimates for small numbers are right to nine places" {
  for count in 1..=2000 { expect_accurate(count) }
}

type Millions = Int where 1_000_000 <= it <= 5_000_000

test "and so are those for answers that outgrow a float" (count: Millions) {
  expect_accurate(count)
}

test "and for the largest numbers" {
  root = 3_037_000_499
  expect_accurate(root * root + each(-4, -2, -1, 1, 2, 4, root))
}

test "the number of digits" {
  expect Estimate.of(try Squares.of(2)).digits() == 1
  expect Estimate.of(try Squares.of(61)).digits() == 19
}
