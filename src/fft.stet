// Multiplies polynomials by the fast Fourier transform, in rows of eight floats.
//
// A real polynomial modulo t^2n + 1 is held as a complex one modulo t^n - i, with its upper half as
// the imaginary parts. Each level of the transform splits a remainder modulo t^2m - w² into those
// modulo t^m - w and t^m + w. These blocks are numbered like a binary heap, from 2, so block j has
// the children 2j and 2j + 1, and a single root w for all of its butterflies.
import ./pairs { Pair, loaded, store, transposed, zero }
import ./roots { Roots, of_block }

// The smallest block, which is transformed in registers.
pub const leaf_size = 8

// Blocks up to this size fit in the fastest cache, three at a time.
const cached_size = 64

// `rows` has one, two or three polynomials of `size` rows each. This replaces the first, a, with
// a². If there's a second, b, it becomes a·b, and a third becomes b², whatever it was. The products
// wrap around, and have some rounding error.
pub fn multiply(edit rows: [Pair], size: Size) {
  require size >= leaf_size, size.is_power_of_two()
  require rows.size == size or rows.size == 2 * size or rows.size == 3 * size

  multiply_block(edit rows, size, 0, size, 2)
}

// It goes depth first, so that a block is multiplied and transformed back while it's in the cache.
// The block's rows begin at `start` in each polynomial, and those are `spacing` apart.
fn multiply_block(edit rows: [Pair], spacing: Size, start: Size, size: Size, block: Size) {
  inputs_end = min(rows.size, 2 * spacing)
  if size <= cached_size {
    for at in start..inputs_end by spacing { transform(edit rows[at..at + size], block) }
    multiply_points(edit rows, spacing, start, size)
    for at in start..rows.size by spacing { transform_back(edit rows[at..at + size], block) }
    return
  }

  parts = parts_of(size)
  for at in start..inputs_end by spacing { split(edit rows[at..at + size], block) }
  for part in 0..parts {
    multiply_block(
      edit rows,
      spacing,
      start + part * size / parts,
      size / parts,
      block * parts + part,
    )
  }

  for at in start..rows.size by spacing { join(edit rows[at..at + size], block) }
}

// Three levels are done in each pass over a block. Any that are left over go first.
fn parts_of(size: Size) -> Size {
  match size.trailing_zeros() % 3 {
    1 => 2
    2 => 4
    else => 8
  }
}

// This also divides by the length, since the way back multiplies by it.
simd fn multiply_points(edit rows: [Pair], spacing: Size, start: Size, size: Size) {
  scale = 1.0 / F64(8 * spacing)
  if rows.size == spacing {
    for edit a in rows[start..start + size] { store(edit a, a.times(a.scaled(scale))) }
    return
  }

  for at in start..start + size {
    (a, b) = (loaded(rows[at]), loaded(rows[at + spacing]))
    store(edit rows[at], a.times(a.scaled(scale)))
    store(edit rows[at + spacing], b.times(a.scaled(scale)))
    if rows.size > 2 * spacing { store(edit rows[at + 2 * spacing], b.times(b.scaled(scale))) }
  }
}

fn transform(edit rows: [Pair], block: Size) {
  if rows.size == leaf_size { return split_leaves(edit rows, block) }
  split(edit rows, block)
  split_leaves(edit rows, block * (rows.size / leaf_size))
}

fn transform_back(edit rows: [Pair], block: Size) {
  if rows.size == leaf_size { return join_leaves(edit rows, block) }
  join_leaves(edit rows, block * (rows.size / leaf_size))
  join(edit rows, block)
}

simd fn split(edit rows: [Pair], block: Size) {
  match parts_of(rows.size) {
    2 => pass<2>(edit rows, block, true)
    4 => pass<4>(edit rows, block, true)
    else => pass<8>(edit rows, block, true)
  }
}

simd fn join(edit rows: [Pair], block: Size) {
  match parts_of(rows.size) {
    2 => pass<2>(edit rows, block, false)
    4 => pass<4>(edit rows, block, false)
    else => pass<8>(edit rows, block, false)
  }
}

inline fn pass<n>(edit rows: [Pair], block: Size, is_split: Bool) {
  roots = Roots.everywhere(of_block(block))
  stride = rows.size / n
  for at in 0..stride {
    var x = [zero; n]
    for i in 0..n { x[i] = loaded(rows[at + i * stride]) }
    if is_split { split_levels<n>(edit x, roots) } else { join_levels<n>(edit x, roots) }
    for i in 0..n { store(edit rows[at + i * stride], x[i]) }
  }
}

// The last three levels would mix the lanes of a row. So the rows are transposed first, which gives
// each lane a block of its own. They're left that way, since the order of the points doesn't
// matter.
simd fn split_leaves(edit rows: [Pair], first_block: Size) {
  for leaf in 0..rows.size / leaf_size {
    edit part = rows[leaf * leaf_size..(leaf + 1) * leaf_size]
    roots = of_block(first_block + leaf)
    var x = [zero; 8]
    for i in 0..8 { x[i] = loaded(part[i]) }
    split_levels<8>(edit x, Roots.everywhere(roots))
    var y = transposed(x)
    split_levels<8>(edit y, Roots.by_lane(roots))
    for i in 0..8 { store(edit part[i], y[i]) }
  }
}

simd fn join_leaves(edit rows: [Pair], first_block: Size) {
  for leaf in 0..rows.size / leaf_size {
    edit part = rows[leaf * leaf_size..(leaf + 1) * leaf_size]
    roots = of_block(first_block + leaf)
    var y = [zero; 8]
    for i in 0..8 { y[i] = loaded(part[i]) }
    join_levels<8>(edit y, Roots.by_lane(roots))
    var x = transposed(y)
    join_levels<8>(edit x, Roots.everywhere(roots))
    for i in 0..8 { store(edit part[i], x[i]) }
  }
}

inline fn split_levels<n>(edit x: [Pair; n], w: Roots) {
  for i in 0..n / 2 { (x[i], x[i + n / 2]) = butterfly(x[i], x[i + n / 2], w.top) }
  for i in 0..n / 4 {
    (x[i], x[i + n / 4]) = butterfly(x[i], x[i + n / 4], w.middle)
    (x[i + n / 2], x[i + 3 * n / 4]) = butterfly(x[i + n / 2], x[i + 3 * n / 4], w.middle.turned())
  }

  for i in 0..n / 8 {
    (x[i], x[i + 1]) = butterfly(x[i], x[i + 1], w.low)
    (x[i + 2], x[i + 3]) = butterfly(x[i + 2], x[i + 3], w.low.turned())
    (x[i + 4], x[i + 5]) = butterfly(x[i + 4], x[i + 5], w.other_low)
    (x[i + 6], x[i + 7]) = butterfly(x[i + 6], x[i + 7], w.other_low.turned())
  }
}

inline fn join_levels<n>(edit x: [Pair; n], w: Roots) {
  for i in 0..n / 8 {
    (x[i], x[i + 1]) = butterfly_back(x[i], x[i + 1], w.low)
    (x[i + 2], x[i + 3]) = butterfly_back(x[i + 2], x[i + 3], w.low.turned())
    (x[i + 4], x[i + 5]) = butterfly_back(x[i + 4], x[i + 5], w.other_low)
    (x[i + 6], x[i + 7]) = butterfly_back(x[i + 6], x[i + 7], w.other_low.turned())
  }

  for i in 0..n / 4 {
    (x[i], x[i + n / 4]) = butterfly_back(x[i], x[i + n / 4], w.middle)
    (x[i + n / 2], x[i + 3 * n / 4]) =
      butterfly_back(x[i + n / 2], x[i + 3 * n / 4], w.middle.turned())
  }

  for i in 0..n / 2 {
    (x[i], x[i + n / 2]) = butterfly_back(x[i], x[i + n / 2], w.top)
  }
}

// Returns a + w·b and a - w·b.
inline fn butterfly(a: Pair, b: Pair, w: Pair) -> (Pair, Pair) {
  var sum = zero, difference = zero
  for lane in 0..8 {
    re = (-b.im[lane]).mul_add(w.im[lane], b.re[lane].mul_add(w.re[lane], a.re[lane]))
    im = b.re[lane].mul_add(w.im[lane], b.im[lane].mul_add(w.re[lane], a.im[lane]))
    sum.re[lane] = re
    sum.im[lane] = im
    difference.re[lane] = a.re[lane].mul_add(2.0, -re)
    difference.im[lane] = a.im[lane].mul_add(2.0, -im)
  }

  (sum, difference)
}

// Returns a + b and (a - b) / w.
inline fn butterfly_back(a: Pair, b: Pair, w: Pair) -> (Pair, Pair) {
  var sum = zero, quotient = zero
  for lane in 0..8 {
    re = a.re[lane] - b.re[lane]
    im = a.im[lane] - b.im[lane]
    sum.re[lane] = a.re[lane] + b.re[lane]
    sum.im[lane] = a.im[lane] + b.im[lane]
    quotient.re[lane] = re.mul_add(w.re[lane], im * w.im[lane])
    quotient.im[lane] = im.mul_add(w.re[lane], -(re * w.im[lane]))
  }

  (sum, quotient)
}
