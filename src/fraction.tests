// The plain version takes every step of one period, or of two if it's odd.
fn plain_low_bits(squares: Squares) -> LowBits {
  var p = 0, q = 1, is_even_term = true
  var x: u64 = 1, y: u64 = 0, earlier_x: u64 = 0, earlier_y: u64 = 1
  loop {
    term = (squares.root + p) / q
    (x, earlier_x) = (x *% u64(term) +% earlier_x, x)
    (y, earlier_y) = (y *% u64(term) +% earlier_y, y)
    p = term * q - p
    q = (squares.count - p * p) / q
    is_even_term = not is_even_term
    if q == 1 and is_even_term { return LowBits { squares, x, y } }
  }
}

fn expect_same_as_plain(counts: [Int]) {
  for batch in counts.filter_map(count => Squares.of(count)).chunks(lane_count) {
    expect low_bits(batch) == batch.map(squares => plain_low_bits(squares))
  }
}

test "half a period gives what the whole does, for every small number" {
  expect_same_as_plain(List.filled_by(5000, i => i + 1))
}

type Large = Int where 1 <= it <= 1_000_000_000

test "and for any batch of larger ones" (counts: List<Large>) {
  expect_same_as_plain(counts.first_items(20).map(count => count))
}

test "and for the largest" {
  root = 3_037_000_499
  expect_same_as_plain([-4, -2, -1, 1, 2, 4, root, -root].map(offset => root * root + offset))
  expect_same_as_plain([
    7_205_759_411_308_986_369, 8_718_968_907_043_438_617, 9_000_000_022_000_000_009,
  ])
}
