fn is_sure_of(column: F64, lane: Int) -> Bool {
  var carry = Carry(), columns = [7.0; 8], limbs = [Limb(0); 8]
  columns[lane] = column
  carry.next(columns, edit limbs)

  // A doubt has to outlast the good rows that follow it.
  for _ in 0..3 { carry.next([0.0; 8], edit limbs) }
  carry.is_sure()
}

test "a column that's near a whole number is sure" {
  expect is_sure_of(each(0.0, 0.3, -1_000_000.3, 499_999.9, 1e14), each(0..8))
}

test "one that's between two, too large or not a number isn't" {
  infinity = F64.infinity()
  column = each(0.4, -1_000_000.5, 1e15, -1e300, infinity, -infinity, infinity - infinity)
  expect not is_sure_of(column, each(0..8))
}
