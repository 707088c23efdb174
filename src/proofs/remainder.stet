// Why the sums of the digits' columns have the same remainder as the number.
part of remainder

// The first `size` columns' sums, read as the digits of one number. Each of the rows has added a
// '0' to every column.
spec fn total_of(sums: [u64], rows: Int, size: Int) -> Int {
  decreases size

  if size <= 0 or size > sums.size { return 0 }
  10 * total_of(sums, rows, size - 1) + sums[size - 1] - '0' * rows
}

spec fn multiples_in_row() -> Int {
  1_0000_0000_0000_0000_0000_0000 + 1_0000_0000_0000_0000_0000 - 1_0000 - 1
}

proof fn row_is_a_multiple() {
  claim Int(10).power(width) == 1 + multiples_in_row() * modulus
}

proof fn no_rows(sums: [u64], size: Int) {
  require every sum in sums { sum == 0 }
  claim total_of(sums, 0, size) == 0
}

proof fn one_more_row(before: [u64], after: [u64], row: [u8], rows: Int, size: Int) {
  require 0 <= size <= row.size, row.size == before.size == after.size, are_digits(row)
  require every at in 0..row.size { after[at] == before[at] + row[at] }
  claim total_of(after, rows + 1, size) == total_of(before, rows, size) + spelled(row[..size])
  decreases size

  if size > 0 { one_more_row(before, after, row, rows, size - 1) }
}

proof fn one_more_place(number: Int, digit: Int) {
  require number >= 0, digit >= 0
  claim (10 * (number % modulus) + digit) % modulus == (10 * number + digit) % modulus
}

proof fn remainders_multiply(a: Int, b: Int) {
  require a >= 0, b >= 0
  claim ((a % modulus) * (b % modulus)) % modulus == (a * b) % modulus
}
