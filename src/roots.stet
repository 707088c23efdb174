// The roots of unity that the transform's blocks use. The tables serve every length.
import math { pi }
import ./pairs { Pair, loaded, zero }

// The roots of blocks j, 2j, 4j and 4j + 2. The next block after each of the last three has i times
// its root.
pub data Roots { top: Pair, middle: Pair, low: Pair, other_low: Pair }

// Block j's root is at an angle of π times j's bits in reverse, after the binary point. So the root
// for a number is the product of those for its bytes.
fn root(block: Int) -> (F64, F64) {
  angle = pi * F64(u64(block).reverse_bits() >> 11) / F64(1 << 53)
  (angle.cos(), angle.sin())
}

fn roots_by(block_in: fn(Int) -> Int) -> Pair {
  var pair = zero
  for lane in 0..8 { (pair.re[lane], pair.im[lane]) = root(block_in(lane)) }
  pair
}

// For each value of each byte of j, lane s has the root for j·2^s. In the lowest byte, the last
// lane has the one for 4j + 2.
const roots_by_byte: List<Pair> = List.filled_by(4 * 256, index => {
  block = (index % 256) << (index / 256 * 8)
  roots_by(lane => if lane < 7 { block << lane } else { 4 * block + 2 * Int(index < 256) })
})

// Returns what `Roots.everywhere` and `Roots.by_lane` need for this block.
pub inline fn of_block(block: Size) -> Pair {
  var roots = loaded(roots_by_byte[block % 256]), rest = block / 256, table = 256
  while rest > 0 {
    roots = roots.times(roots_by_byte[table + rest % 256])
    (rest, table) = (rest / 256, table + 256)
  }

  roots
}

// Returns one block's roots, in every lane.
pub inline fn Roots.everywhere(roots: Pair) -> Roots {
  Roots { top: roots.lane(0), middle: roots.lane(1), low: roots.lane(2), other_low: roots.lane(7) }
}

const first_eight = Roots {
  top: roots_by(lane => lane),
  middle: roots_by(lane => 2 * lane),
  low: roots_by(lane => 4 * lane),
  other_low: roots_by(lane => 4 * lane + 2),
}

// Returns the roots of the eight blocks that are three levels below one, each in its own lane.
pub inline fn Roots.by_lane(roots: Pair) -> Roots {
  Roots {
    top: roots.lane(3).times(first_eight.top),
    middle: roots.lane(4).times(first_eight.middle),
    low: roots.lane(5).times(first_eight.low),
    other_low: roots.lane(5).times(first_eight.other_low),
  }
}
