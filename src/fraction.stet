// The continued-fraction method modulo 2^64, where it needs no long numbers.
//
// It shares nothing with the chakravala or with Integer, so it would notice a missed midpoint, a
// leap too far or a fault in the limbs. Each step waits for a division, so several numbers go side
// by side.
import ./squares { Squares }

pub const lane_count = 16

// The least solution's x and y, modulo 2^64. Only this module can make one.
pub type LowBits { pub readonly squares: Squares, pub readonly x: u64, pub readonly y: u64 }

// A float with this added holds a small whole number in its low bits.
const rounder = 4_503_599_627_370_496.0

type Row = [F64; lane_count]

// What's left of the fraction is (p + √N) / q. Its whole numbers are below 2^33, and so are exact.
// `b` is the last convergent's denominator.
type Step {
  p: Row = [0.0; lane_count],
  q: Row = [1.0; lane_count],
  earlier_q: Row = [1.0; lane_count],
  b: [u64; lane_count] = [0; lane_count],
  earlier_b: [u64; lane_count] = [0; lane_count],
}

pub fn low_bits(batch: [Squares]) -> List<LowBits> {
  require 1 <= batch.size <= lane_count

  // The first step is taken here, since the q before it is N, which a float may not hold. Spare
  // lanes repeat the last number.
  var step = Step {}, roots = [0.0; lane_count], found = List<LowBits?>.filled(batch.size, none)
  for lane in 0..lane_count {
    squares = batch[min(lane, batch.size - 1)]
    roots[lane] = F64(squares.root)
    step.p[lane] = F64(squares.root)
    step.q[lane] = F64(squares.count - squares.root * squares.root)
    step.b[lane] = 1
  }

  loop {
    for lane, squares in batch {
      if found[lane] is none { found[lane] = step.solution_at_middle(lane, squares) }
    }

    if found.all(bits => bits is not none) { return found.filter_map(bits => bits) }
    var is_pending = [0.0; lane_count]
    for lane, bits in found { is_pending[lane] = F64(Int(bits is none)) }
    step.advance(roots, is_pending)
  }
}

// Takes at least one step in every lane, and stops when one that's pending is in its period's
// middle.
simd fn Step.advance(edit self, roots: Row, is_pending: Row) {
  var p = [0.0; lane_count], q = [0.0; lane_count], earlier_q = [0.0; lane_count]
  var b = [u64(0); lane_count], earlier_b = [u64(0); lane_count]
  for lane in 0..lane_count {
    (p[lane], q[lane], earlier_q[lane]) = (@p[lane], @q[lane], @earlier_q[lane])
  }

  for lane in 0..lane_count { (b[lane], earlier_b[lane]) = (@b[lane], @earlier_b[lane]) }

  // This is p + √N, rounded down. Keeping it beside p takes an addition out of each step's wait.
  var top = [0.0; lane_count], has_moved = false
  for lane in 0..lane_count { top[lane] = roots[lane] + p[lane] }
  loop {
    var terms = [0.0; lane_count], drops = [0.0; lane_count], middles: u32 = 0
    for lane in 0..lane_count {
      terms[lane] = (top[lane] / q[lane]).floor()
      drops[lane] = (-terms[lane]).mul_add(q[lane], 2.0 * p[lane])
      is_middle = (drops[lane] * (q[lane] - earlier_q[lane]) == 0.0) & (is_pending[lane] != 0.0)
      middles |= if is_middle { u32(1) << lane } else { 0 }
    }

    if middles != 0 and has_moved { break }
    has_moved = true
    for lane in 0..lane_count {
      (p[lane], top[lane]) = (p[lane] - drops[lane], top[lane] - drops[lane])
      (q[lane], earlier_q[lane]) = (terms[lane].mul_add(drops[lane], earlier_q[lane]), q[lane])
      term = (terms[lane] + rounder).bits() & 0xf_ffff_ffff_ffff
      (b[lane], earlier_b[lane]) = (b[lane] *% term +% earlier_b[lane], b[lane])
    }
  }

  for lane in 0..lane_count {
    (@p[lane], @q[lane], @earlier_q[lane]) = (p[lane], q[lane], earlier_q[lane])
  }

  for lane in 0..lane_count { (@b[lane], @earlier_b[lane]) = (b[lane], earlier_b[lane]) }
}

// The period's second half mirrors its first. It's odd if q repeats in the middle, and even if p
// does.
fn Step.solution_at_middle(self, lane: Int, squares: Squares) -> LowBits? {
  (p, q, earlier_q) = (whole(@p[lane]), whole(@q[lane]), whole(@earlier_q[lane]))
  (b, earlier_b) = (@b[lane], @earlier_b[lane])
  a = p *% b +% q *% earlier_b
  earlier_a = earlier_q *% b -% p *% earlier_b
  if q == earlier_q {
    // This has t² - N·u² = -1, so the solution is its square.
    (t, u) = (a *% b +% earlier_a *% earlier_b, b *% b +% earlier_b *% earlier_b)
    return LowBits { squares, x: t *% t +% u64(squares.count) *% u *% u, y: 2 *% t *% u }
  }

  term = (u64(squares.root) + p) / q
  if term * q != 2 * p { return none }
  next_a = term *% a +% earlier_a
  next_b = term *% b +% earlier_b
  LowBits { squares, x: next_a *% b +% a *% earlier_b, y: b *% (next_b +% earlier_b) }
}

fn whole(number: F64) -> u64 {
  u64(number.to_int() else panic("a small quantity should be finite"))
}
