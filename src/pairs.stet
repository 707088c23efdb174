// Complex numbers, eight at a time, for vector registers.

pub type Row = [F64; 8]

// Eight complex numbers.
pub data Pair { re: Row, im: Row }

pub const zero = Pair { re: [0.0; 8], im: [0.0; 8] }

pub inline fn Pair.lane(self, lane: Int) -> Pair { Pair { re: [@re[lane]; 8], im: [@im[lane]; 8] } }

pub inline fn Pair.times(self, other: Pair) -> Pair {
  var product = zero
  for lane in 0..8 {
    product.re[lane] = @re[lane].mul_add(other.re[lane], -(@im[lane] * other.im[lane]))
    product.im[lane] = @re[lane].mul_add(other.im[lane], @im[lane] * other.re[lane])
  }

  product
}

pub inline fn Pair.scaled(self, factor: F64) -> Pair {
  var pair = zero
  for lane in 0..8 {
    (pair.re[lane], pair.im[lane]) = (@re[lane] * factor, @im[lane] * factor)
  }

  pair
}

// Multiplies by i.
pub inline fn Pair.turned(self) -> Pair {
  var pair = zero
  for lane in 0..8 { (pair.re[lane], pair.im[lane]) = (-@im[lane], @re[lane]) }
  pair
}

// Copying lane by lane, and not as a whole, is what keeps a pair in registers.
pub inline fn loaded(from: Pair) -> Pair {
  var pair = zero
  store(edit pair, from)
  pair
}

pub inline fn store(edit to: Pair, from: Pair) {
  for lane in 0..8 { to.re[lane] = from.re[lane] }
  for lane in 0..8 { to.im[lane] = from.im[lane] }
}

// Interleaving the upper four rows with the lower four, three times over, transposes them.
pub inline fn transposed(x: [Pair; 8]) -> [Pair; 8] { interleaved(interleaved(interleaved(x))) }

inline fn interleaved(x: [Pair; 8]) -> [Pair; 8] {
  var y = [zero; 8]
  for i in 0..4 {
    y[2 * i] = Pair { re: zipped(x[i].re, x[i + 4].re, 0), im: zipped(x[i].im, x[i + 4].im, 0) }
    y[2 * i + 1] = Pair { re: zipped(x[i].re, x[i + 4].re, 4), im: zipped(x[i].im, x[i + 4].im, 4) }
  }

  y
}

inline fn zipped(a: Row, b: Row, first: Int) -> Row {
  var row = [0.0; 8]
  for lane in 0..8 {
    row[lane] = if lane % 2 == 0 { a[first + lane / 2] } else { b[first + lane / 2] }
  }

  row
}
