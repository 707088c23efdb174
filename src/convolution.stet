// The columns of a long multiplication, as floats, before any rounding or carrying.
import ./carry { Limb }
import ./fft
import ./pairs { Pair, Row, zero }

// The columns are the real parts of `wrapped`, then its imaginary parts, and then `top`. Any after
// `row_count` rows are zeros.
pub data Columns { wrapped: List<Pair>, top: List<Row>, row_count: Size }

// Returns eight columns.
pub inline fn Columns.row(self, at: Size) -> read Row {
  half = @wrapped.size
  if at < half {
    @wrapped[at].re
  } else if at < 2 * half {
    @wrapped[at - half].im
  } else {
    @top[at - 2 * half]
  }
}

// Returns the columns of the first `count` of a², a·b and b².
pub fn products(a: [Limb], b: [Limb], count: Int) -> List<Columns> {
  needed = (2 * max(a.size, b.size)).ceil_div(8)

  // A transform's size is a power of 2, but it may be a little short. The top columns then wrap
  // around onto the bottom ones, which a much smaller product can supply to tell them apart.
  var size = fft.leaf_size
  while 2 * size + size / 2 < needed { size *= 2 }
  excess = max(needed - 2 * size, 0)

  var polynomials = List<List<Pair>>()
  polynomials.push(packed(a, size))
  if count > 1 { polynomials.push(packed(b, size)) }
  if count > 2 { polynomials.push(List.filled(size, zero)) }
  fft.multiply(edit polynomials)

  var all = List<Columns>()
  for wrapped in take polynomials { all.push(Columns { wrapped, top: [], row_count: needed }) }
  if excess > 0 {
    bottoms = products(a.first_items(8 * excess), b.first_items(8 * excess), count)
    for at, bottom in bottoms { all[at].unwrap(bottom, excess) }
  }

  all
}

// Each of the first `excess` rows has had one from the top subtracted from it.
simd fn Columns.unwrap(edit self, bottom: Columns, excess: Size) {
  @top = List.filled(excess, [0.0; 8])
  for at in 0..excess {
    exact = bottom.row(at)
    for lane in 0..8 { @top[at][lane] = exact[lane] - @wrapped[at].re[lane] }
    for lane in 0..8 { @wrapped[at].re[lane] = exact[lane] }
  }
}

simd fn packed(limbs: [Limb], size: Size) -> List<Pair> {
  var last = [Limb(0); 8]
  last[..limbs.size % 8].copy_from(limbs.last_items(limbs.size % 8))
  List.filled_by(size, at => Pair {
    re: row_of(limbs, last, at),
    im: row_of(limbs, last, at + size),
  })
}

// `last` has the limbs that don't fill a row.
inline fn row_of(limbs: [Limb], last: [Limb; 8], at: Size) -> Row {
  var row = [0.0; 8]
  if 8 * at + 8 <= limbs.size {
    for lane in 0..8 { row[lane] = F64(limbs[8 * at + lane]) }
  } else if 8 * at < limbs.size {
    for lane in 0..8 { row[lane] = F64(last[lane]) }
  }

  row
}
