fn expect_root(found: Pair, lane: Int, block: Int) {
  (re, im) = root(block)
  expect (found.re[lane] - re).abs() < 2e-15 and (found.im[lane] - im).abs() < 2e-15
}

test "the tables give each block's own roots" (block: u32) {
  same = Roots.everywhere(of_block(block))
  below = Roots.by_lane(of_block(block))
  for lane in 0..8 {
    for (roots, j) in [(same, Int(block)), (below, 8 * Int(block) + lane)] {
      expect_root(roots.top, lane, j)
      expect_root(roots.middle, lane, 2 * j)
      expect_root(roots.low, lane, 4 * j)
      expect_root(roots.other_low, lane, 4 * j + 2)
    }
  }
}
