import ./squares { Squares }

// The ordinary wheel, in integers, is the plain version.
fn expect_same_as_wheel(start: Int, size: Int) {
  expected = List.filled_by(size, offset => start + offset).filter_map(count => Squares.of(count))
  var waiting = expected.reversed().map(squares => Entry { squares }), estimates = List<Estimate>()
  estimate_each(() => waiting.pop(), found => estimates.push(found))
  estimates.sort_by(found => found.squares.count)
  expect estimates.map(found => found.squares) == expected
  for found in estimates {
    exact = Estimate.of(found.squares)
    expect found.least() < exact.magnitude < found.most()
    expect found.is_rough() and found.needs_squaring == exact.needs_squaring
  }
}

test "small numbers, with fewer than the lanes and with many more" {
  expect_same_as_wheel(1, each(0, 1, 2, lane_count, lane_count + 9, 3000))
}

test "numbers in the tens of millions" { expect_same_as_wheel(49_999_950, 100) }

// The numbers next to a square have short cycles, in which α grows as fast as it can.
test "the largest numbers" {
  root = (1 << 20) - 1
  expect_same_as_wheel(root * root + each(-4, 0), 5)
  expect_same_as_wheel(count_limit - 2, 2)
}

type Offset = Int where 1 <= it <= 1 << 39

test "floats follow the wheel exactly, up to the limit" (offset: Offset) {
  squares = Squares.of(count_limit - offset) else return
  var lanes = Lanes {}, wheel = Wheel(squares)
  if not lanes.load(0, Entry { squares }) { return }
  _ = wheel.turn()
  for _ in 0..40 {
    // An idle lane is always at its middle, so to call one busy stops them after a single round.
    if lanes.turn_all(0b11) & 1 == 1 { return }
    for _ in 0..turns_per_round { expect wheel.turn() is none }
    expect lanes.groups[0].now.m[0] == F32(wheel.m) and lanes.groups[0].now.k[0] == F32(wheel.k)
  }
}
