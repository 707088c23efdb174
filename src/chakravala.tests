import ./helpers { squares_of }

// Returns each turn's m and k, and the hinge.
fn half_cycle(count: Int) -> (List<(Int, Int)>, Hinge) {
  var wheel = Wheel(squares_of(count)), turns = List<(Int, Int)>()
  loop {
    if wheel.turn() is some(hinge) { return (turns, hinge) }
    turns.push((wheel.m, wheel.k))
  }
}

test "Bhaskara's example, 67, turns back when m repeats" {
  (turns, hinge) = half_cycle(67)
  expect turns == [(8, 3), (7, 6), (5, 7), (9, 2)]
  expect hinge == Hinge { p: 2, q: 0 } and not hinge.needs_squaring(squares_of(67))
}

test "61 turns back when k repeats" {
  (turns, hinge) = half_cycle(61)
  expect turns == [(8, 3), (7, 4), (9, 5)]
  expect hinge == Hinge { p: 6, q: 1 } and hinge.needs_squaring(squares_of(61))
}

test "29 turns back at a tie between 3 and 7" {
  (turns, hinge) = half_cycle(29)
  expect turns == [(5, 4)]
  expect hinge == Hinge { p: 10, q: 2 } and hinge.needs_squaring(squares_of(29))
}

test "each turn picks the m whose square is nearest" {
  squares = Squares.of(each(2..300)) else return
  var wheel = Wheel(squares)
  loop {
    (m, k) = (wheel.m, wheel.k)
    if wheel.turn() is not none { break }
    for other in 1..40 {
      if (other + m) % k == 0 { expect (other * other - squares.count).abs() >= wheel.k * k }
    }
  }
}

test "the largest number of squares doesn't overflow" {
  var wheel = Wheel(squares_of(Int.max_value()))
  for _ in 0..10_000 { expect wheel.turn() is none }
}
