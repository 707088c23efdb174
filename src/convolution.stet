// The columns of a long multiplication, as floats, before any rounding or carrying.
import ./fft
import ./pairs { Pair, Row, zero }

// The columns are the real parts of `wrapped`, then its imaginary parts, and then `top`.
pub data Columns { wrapped: List<Pair>, top: List<Row> }

pub fn Columns.row_count(self) -> Size { 2 * @wrapped.size + @top.size }

// Returns eight columns.
pub inline fn Columns.row(self, at: Size) -> read Row {
  half = @wrapped.size
  if at < half {
    @wrapped[at].re
  } else if at < 2 * half {
    @wrapped[at - half].im
  } else {
    @top[at - 2 * half]
  }
}

// Returns the columns of the first `count` of a², a·b and b².
pub fn products(a: [i32], b: [i32], count: Int) -> List<Columns> {
  needed = (2 * max(a.size, b.size)).ceil_div(8)

  // A transform's size is a power of 2, but it may be a little short. The top columns then wrap
  // around onto the bottom ones, which a much smaller product can supply to tell them apart.
  var size = fft.leaf_size
  while 2 * size + size / 2 < needed { size *= 2 }
  excess = max(needed - 2 * size, 0)

  var polynomials = [packed(a, size)].list()
  if count > 1 { polynomials.push(packed(b, size)) }
  if count > 2 { polynomials.push(List.filled(size, zero)) }
  fft.multiply(edit polynomials)

  var all = List<Columns>()
  for wrapped in take polynomials { all.push(Columns { wrapped, top: [] }) }
  if excess > 0 {
    bottoms = products(a.first_items(8 * excess), b.first_items(8 * excess), count)
    for at, bottom in bottoms { all[at].unwrap(bottom, excess) }
  }

  all
}

// Each of the first `excess` rows has had one from the top subtracted from it.
simd fn Columns.unwrap(edit self, bottom: Columns, excess: Size) {
  @top = List.filled(excess, [0.0; 8])
  for at in 0..excess {
    exact = bottom.row(at)
    for lane in 0..8 { @top[at][lane] = exact[lane] - @wrapped[at].re[lane] }
    for lane in 0..8 { @wrapped[at].re[lane] = exact[lane] }
  }
}

simd fn packed(limbs: [i32], size: Size) -> List<Pair> {
  var rows = List.filled(size, zero)
  lower = limbs.first_items(8 * size)
  upper = limbs[lower.size..]
  for at in 0..lower.size / 8 { widen(edit rows[at].re, lower[8 * at..8 * at + 8]) }
  for at in 0..upper.size / 8 { widen(edit rows[at].im, upper[8 * at..8 * at + 8]) }
  for at in limbs.size / 8 * 8..limbs.size {
    edit pair = rows[at / 8 % size]
    if at < lower.size {
      pair.re[at % 8] = F64(limbs[at])
    } else {
      pair.im[at % 8] = F64(limbs[at])
    }
  }

  rows
}

inline fn widen(edit row: Row, limbs: [i32]) {
  require limbs.size == 8

  for lane in 0..8 { row[lane] = F64(limbs[lane]) }
}
