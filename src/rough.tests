import ./squares { Squares }
import ./wheels

// The ordinary wheel, in integers, is the plain version.
fn expect_same_as_wheel(start: Int, size: Int) {
  expected = List.filled_by(size, offset => start + offset).filter_map(count => Squares.of(count))
  var waiting = expected.reversed().map(squares => Entry { squares }), estimates = List<Estimate>()
  estimate_each(() => waiting.pop(), found => estimates.push(found))
  estimates.sort_by(found => found.squares.count)
  expect estimates.map(found => found.squares) == expected
  for found in estimates {
    exact = Estimate.of(found.squares)
    expect found.least() < exact.magnitude < found.most()
    expect found.is_rough() and found.needs_squaring == exact.needs_squaring
  }
}

test "small numbers, with fewer than the lanes and with many more" {
  expect_same_as_wheel(1, each(0, 1, 2, lane_count, lane_count + 9, 3000))
}

test "numbers in the tens of millions" { expect_same_as_wheel(49_999_950, 100) }

// The numbers next to a square have short cycles, in which α grows as fast as it can.
test "the largest numbers" {
  root = (1 << 20) - 1
  expect_same_as_wheel(root * root + each(-4, 0), 5)
  expect_same_as_wheel(count_limit - 2, 2)
}

type Offset = Int where 1 <= it <= 1 << 39

test "floats follow the wheel exactly, up to the limit" (offset: Offset) {
  squares = Squares.of(count_limit - offset) else return
  var lanes = Lanes {}, wheel = Wheel(squares)
  if not lanes.load(0, Entry { squares }) { return }
  _ = wheel.turn()
  for _ in 0..40 {
    // An idle lane is always at its middle, so to call one busy stops them after a single round.
    if lanes.turn_all(0b11) & 1 == 1 { return }
    for _ in 0..turns_per_round { expect wheel.turn() is none }
    expect lanes.groups[0].now.m[0] == F32(wheel.m) and lanes.groups[0].now.k[0] == F32(wheel.k)
  }
}

test "from any state, a lane takes the wheel's turn, or marks where it stops" (seed: Int) {
  for start in wheels.any_wheels(count_limit.isqrt(), seed) {
    var wheel = copy start, group = Group {}, now = Wheels {}, has_met_middle = [u32(0); group_size]
    (count, lane) = (wheel.squares.count, wheel.m % group_size)
    group.half_root[lane] = F32(wheel.squares.root) + 0.5
    (now.m[lane], now.k[lane]) = (F32(wheel.m), F32(wheel.k))
    now.c[lane] = F32((count - wheel.m * wheel.m) / wheel.k)
    now.turn(group, edit has_met_middle)
    expect (has_met_middle[lane] == 1) == (wheel.turn() is not none)
    if has_met_middle[lane] == 1 { continue }
    expect now.m[lane] == F32(wheel.m) and now.k[lane] == F32(wheel.k)
    expect now.c[lane] == F32((count - wheel.m * wheel.m) / wheel.k)
  }
}

// The quotient never falls as the number grows, so if it's right on both sides of each multiple of
// k, it's right everywhere. √N + m is below three times the largest √N.
test "every division that a lane can meet is exact" {
  set_time_limit(120s)
  root_limit = count_limit.isqrt()
  var wrong = 0
  for k in 1..root_limit {
    for quotient in 1..=3 * root_limit / k + 1 {
      multiple = F32(quotient * k)
      wrong += Int(floor_quotient(multiple + 0.5, F32(k)) != F32(quotient))
      wrong += Int(floor_quotient(multiple - 0.5, F32(k)) != F32(quotient - 1))
    }
  }

  expect wrong == 0
}

// Rounding errors mostly cancel, so one that comes near its bound means that something has slipped.
test "long cycles stay far within their errors" {
  squares = try Squares.of(each(59_895_949, 100_000_015_021, count_limit - 87))
  var waiting: Entry? = Entry { squares }, exact = Estimate.of(squares), found = List<Estimate>()
  estimate_each(() => waiting.take(), estimate => found.push(estimate))
  expect (found[0].magnitude - exact.magnitude).abs() < found[0].error / 10.0
}
