import ./squares { Squares }
import ./wheels

// The ordinary wheel, in integers, is the plain version.
fn expect_same_as_wheel(start: Int, size: Int) {
  var estimates = List<Estimate>()
  expected = List.filled_by(size, offset => start + offset).filter_map(count => Squares.of(count))
  var waiting = expected.reversed().map(squares => Entry { squares })
  estimate_each(() => waiting.pop(), found => estimates.push(found))
  estimates.sort_by(found => found.squares.count)
  expect estimates.map(found => found.squares) == expected
  for found in estimates {
    expect (found.magnitude - Estimate.of(found.squares).magnitude).abs() < 1e-9
  }
}

test "small numbers, with fewer than the lanes and with many more" {
  expect_same_as_wheel(1, each(0, 1, 2, lane_count, lane_count + 6, 3000))
}

test "numbers in the tens of millions" { expect_same_as_wheel(49_999_950, 100) }

// The numbers next to a square have short cycles. These are on both sides of `count_limit`.
test "the largest numbers" {
  root = each((1 << 26) - 1, 1 << 26, 3_037_000_499)
  expect_same_as_wheel(root * root - 2, 5)
}

type Offset = Int where 1 <= it <= 1 << 50

test "floats follow the wheel exactly, up to the limit" (offset: Offset) {
  squares = Squares.of(count_limit - offset) else return
  var lanes = Lanes {}, wheel = Wheel(squares)
  lanes.load(0, Entry { squares })
  for _ in 0..5 {
    _ = lanes.turn_all()
    for _ in 0..turns_per_round { _ = wheel.turn() }
    expect lanes.m[0] == F64(wheel.m) and lanes.k[0] == F64(wheel.k)
    expect lanes.alpha[0] < F64.infinity()
    estimate.rescale(edit lanes.alpha[0], edit lanes.dropped_digits[0])
  }
}

test "from any state, a lane takes the wheel's turn, or stops where it does" (seed: Int) {
  for start in wheels.any_wheels(count_limit.isqrt(), seed) {
    var wheel = copy start
    (n, root) = (F64(wheel.squares.count), F64(wheel.squares.root))
    (m, k, is_middle) = turned(n, root, F64(wheel.m), F64(wheel.k))
    expect is_middle == (wheel.turn() is not none)
    expect is_middle or (m, k) == (F64(wheel.m), F64(wheel.k))
  }
}
