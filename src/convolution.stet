// The columns of a long multiplication, as floats, before any rounding or carrying.
import ./carry { Limb }
import ./fft
import ./pairs { Pair, Row, store, zero }

// The columns are the real parts of `wrapped`, then its imaginary parts, and then `top`. Any after
// `row_count` rows are zeros.
pub data Columns { wrapped: [Pair], top: [Row], row_count: Size }

// Returns eight columns.
pub inline fn Columns.row(self, at: Size) -> read Row {
  half = @wrapped.size
  if at < half {
    @wrapped[at].re
  } else if at < 2 * half {
    @wrapped[at - half].im
  } else {
    @top[at - 2 * half]
  }
}

// Room for transforms, which holds the last one's products. Using the same room for all of an
// answer's saves getting fresh memory for each.
pub type Workspace { rows: List<Pair>, tops: List<Row>, shape: Shape }

// A product has `needed` rows of columns, and its transform has `size` rows of complex numbers.
data Shape { needed: Size, size: Size }

// A transform's size is a power of 2, but it may be a little short. The top columns then wrap
// around onto the bottom ones, which a much smaller product can supply to tell them apart.
fn Shape.for_limbs(limbs: Size) -> Shape {
  needed = (2 * limbs).ceil_div(8)
  var size = fft.leaf_size
  while 2 * size + size / 2 < needed { size *= 2 }
  Shape { needed, size }
}

fn Shape.excess(self) -> Size { max(@needed - 2 * @size, 0) }

// It starts with room to square a number of this many limbs, and grows if it has to.
pub fn Workspace.new(limbs: Size) -> Workspace {
  var rows = List<Pair>()
  rows.reserve_exact(Shape.for_limbs(limbs).size)
  Workspace { rows, tops: [], shape: Shape.for_limbs(0) }
}

// Works out the first `count` of a², a·b and b².
pub fn Workspace.multiply(edit self, a: [Limb], b: [Limb], count: Int) {
  shape = Shape.for_limbs(max(a.size, b.size))
  (size, excess) = (shape.size, shape.excess())
  var bottoms = List<Row>()
  if excess > 0 {
    @multiply(a.first_items(8 * excess), b.first_items(8 * excess), count)
    bottoms.reserve_exact(count * excess)
    for product in 0..count {
      columns = @columns(product)
      for at in 0..excess { bottoms.push(columns.row(at)) }
    }
  }

  @rows.grow_to(max(@rows.size, count * size), zero)
  pack(a, edit @rows[..size])
  if count > 1 { pack(b, edit @rows[size..2 * size]) }
  fft.multiply(edit @rows[..count * size], size)
  for product in 0..count {
    unwrap(edit @rows[product * size..][..excess], edit bottoms[product * excess..][..excess])
  }

  (@tops, @shape) = (bottoms, shape)
}

// Returns one of the last products.
pub fn Workspace.columns(self, product: Int) -> Columns {
  (size, excess) = (@shape.size, @shape.excess())
  Columns {
    wrapped: @rows[product * size..][..size],
    top: @tops[product * excess..][..excess],
    row_count: @shape.needed,
  }
}

// Each wrapped row is a bottom one less a top one. This swaps in the bottoms, and leaves the tops.
simd fn unwrap(edit wrapped: [Pair], edit bottoms: [Row]) {
  require wrapped.size == bottoms.size

  for at in 0..bottoms.size {
    for lane in 0..8 {
      bottom = bottoms[at][lane]
      bottoms[at][lane] = bottom - wrapped[at].re[lane]
      wrapped[at].re[lane] = bottom
    }
  }
}

simd fn pack(limbs: [Limb], edit rows: [Pair]) {
  var last = [Limb(0); 8]
  last[..limbs.size % 8].copy_from(limbs.last_items(limbs.size % 8))
  for at in 0..rows.size {
    store(edit rows[at], Pair {
      re: row_of(limbs, last, at),
      im: row_of(limbs, last, at + rows.size),
    })
  }
}

// `last` has the limbs that don't fill a row.
inline fn row_of(limbs: [Limb], last: [Limb; 8], at: Size) -> Row {
  var row = [0.0; 8]
  if 8 * at + 8 <= limbs.size {
    for lane in 0..8 { row[lane] = F64(limbs[8 * at + lane]) }
  } else if 8 * at < limbs.size {
    for lane in 0..8 { row[lane] = F64(last[lane]) }
  }

  row
}
