import random

fn packed(coefficients: [F64]) -> List<Pair> {
  half = coefficients.size / 2
  var rows = List.filled(half / 8, zero)
  for at in 0..half {
    rows[at / 8].re[at % 8] = coefficients[at]
    rows[at / 8].im[at % 8] = coefficients[half + at]
  }

  rows
}

// The plain version multiplies each pair of terms, and t^size is -1.
fn plain_product(a: [F64], b: [F64]) -> List<F64> {
  var product = List.filled(a.size, 0.0)
  for i, left in a {
    if left == 0.0 { continue }
    for j, right in b {
      product[(i + j) % a.size] += if i + j < a.size { left * right } else { -left * right }
    }
  }

  product
}

// Only a few terms aren't zero, which keeps the plain version quick.
fn sparse(size: Size, seed: Int) -> List<F64> {
  var rng = random.new(seed), coefficients = List.filled(size, 0.0)
  for _ in 0..12 { coefficients[rng.below(size)] = F64(rng.below(2001) - 1000) }
  coefficients
}

// The sizes cover each number of parts, and blocks whose numbers have more than one byte.
test "each product matches the plain one" {
  size = 16 * each(8, 16, 32, 64, 128, 256, 512, 2048)
  (a, b) = (sparse(size, 1), sparse(size, 2))
  count = each(1..4)
  var rows = packed(a) + packed(b) + packed(a)
  rows.truncate(count * size / 16)
  multiply(edit rows, size / 16)
  expected = [plain_product(a, a), plain_product(a, b), plain_product(b, b)]
  for at, polynomial in rows.chunks(size / 16).list() {
    for row, exact in packed(expected[at]) {
      for lane in 0..8 {
        expect (polynomial[row].re[lane] - exact.re[lane]).abs() < 1e-7
        expect (polynomial[row].im[lane] - exact.im[lane]).abs() < 1e-7
      }
    }
  }
}
