// Why the sums of the digits' columns have the same remainder as the number.
part of remainder

// The first `size` columns' sums, read as the digits of one number. Each of the rows has added a
// '0' to every column.
spec fn total_of(sums: [u64], rows: Int, size: Int) -> Int {
  decreases size

  if size <= 0 or size > sums.size { return 0 }
  10 * total_of(sums, rows, size - 1) + sums[size - 1] - '0' * rows
}

// 10^40 is 1 more than this many times the modulus.
spec fn multiples_in_row() -> Int {
  1_0000_0000_0000_0000_0000_0000 + 1_0000_0000_0000_0000_0000 - 1_0000 - 1
}

proof fn one_more_row(before: [u64], after: [u64], row: [u8], rows: Int, size: Int) {
  require 0 <= size <= row.size, row.size == before.size == after.size, are_digits(row)
  require every at in 0..row.size { after[at] == before[at] + row[at] }
  claim total_of(after, rows + 1, size) == total_of(before, rows, size) + spelled(row[..size])
  decreases size

  if size > 0 { one_more_row(before, after, row, rows, size - 1) }
}
