test "a perfect square is refused, and its neighbors aren't" {
  root = each(2, 3, 10, 7_000, 94_906_267, 3_037_000_499)
  expect Squares.of(root * root) is none
  expect Squares.of(root * root - 1)?.root == root - 1
  expect Squares.of(root * root + 1)?.root == root
}

test "the ends of the range" {
  expect Squares.of(1) is none
  expect Squares.of(Int.max_value())?.root == 3_037_000_499
}
