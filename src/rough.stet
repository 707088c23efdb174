// Screens many numbers side by side in single precision, which is several times as fast as
// lanes.stet.
//
// The small quantities are still exact, so the wheel takes the very same turns. Only α is rough.
import ./chakravala { Wheel }
import ./estimate { Estimate, Progress }
import ./squares { Squares }

const lane_count = 64

// Below this, m + √N is below 2^22, where a float has two places to spare after the point.
pub const count_limit = 1 << 40

// A turn rounds α five times, by up to 2^-24 each, and multiplies it by at least 1.6.
const relative_error = 1e-6

// A turn multiplies α by less than 2^22, so this many can't take it past 2^127.
const turns_per_round = 5

type Row = [F32; lane_count]

// N is too large for a float, but it's enough to know c, where N - m² = c·k. α is `alpha` times 2
// to the power `exponent`.
type Wheels {
  m: Row = [1.0; lane_count],
  k: Row = [1.0; lane_count],
  c: Row = [1.0; lane_count],
  alpha: Row = [1.0; lane_count],
  exponent: [u32; lane_count] = [0; lane_count],
}

// No lane stops by itself. When one has passed the middle of its cycle, the ordinary wheel takes
// over from `before` that round. A lane with no `squares` is idle, and keeps turning whatever it
// last had, which at first is the wheel for 2.
type Lanes {
  squares: [Squares?; lane_count] = [none; lane_count],
  root: Row = [1.4; lane_count],
  whole_root: Row = [1.0; lane_count],
  now: Wheels = Wheels {},
  before: Wheels = Wheels {},
}

// Passes `found` an estimate for each number that `next` gives, in the order that they finish. The
// numbers have to be below `count_limit`.
pub fn estimate_each(next: fn() -> Squares?, found: fn(Estimate)) {
  var lanes = Lanes {}, busy: u64 = 0
  loop {
    while busy != u64.max_value() and next() is some(squares) {
      lane = (~busy).trailing_zeros()
      if lanes.load(lane, squares) { busy |= u64(1) << lane } else { found(Estimate.of(squares)) }
    }

    if busy == 0 { return }
    var finished = lanes.turn_all(busy)
    busy &= ~finished
    while finished != 0 {
      found(lanes.unload(finished.trailing_zeros()).finish(relative_error))
      finished &= finished - 1
    }
  }
}

// Takes the first turn, after which c is small. Returns false if that's already the middle.
fn Lanes.load(edit self, lane: Int, squares: Squares) -> Bool {
  require squares.count < count_limit

  var wheel = Wheel(squares)
  if wheel.turn() is not none { return false }

  root = F64(squares.count).sqrt()
  @squares[lane] = squares
  @root[lane] = F32(root)
  @whole_root[lane] = F32(squares.root)
  @now.m[lane] = F32(wheel.m)
  @now.k[lane] = F32(wheel.k)
  @now.c[lane] = if wheel.m > squares.root { -1.0 } else { 1.0 }
  @now.alpha[lane] = F32((F64(wheel.m) + root).ldexp(-first_exponent))
  @now.exponent[lane] = first_exponent
  true
}

// This leaves the first α below 2.
const first_exponent = 21

fn Lanes.unload(edit self, lane: Int) -> Progress {
  squares = @squares[lane].take() else panic("the lane should be busy")
  wheel = Wheel.resume(squares, whole(@before.m[lane]), whole(@before.k[lane]))
  Progress {
    wheel,
    alpha: F64(@before.alpha[lane]),
    dropped_digits: F64(@before.exponent[lane]) * log_of_2,
  }
}

const log_of_2 = F64(2).log10()

fn whole(number: F32) -> Int {
  number.to_int() else panic("a small quantity should be finite")
}

// Does rounds of `Wheel.turn` in every lane until some busy ones pass their middles, and returns
// those.
simd fn Lanes.turn_all(edit self, busy: u64) -> u64 {
  var wheels = Wheels {}
  wheels.set(@now)
  loop {
    @before.set(wheels)
    var least_gap = [F32(1); lane_count]
    for _ in 0..turns_per_round {
      for lane in 0..lane_count {
        (m, k) = (wheels.m[lane], wheels.k[lane])

        // The added half is more than the reciprocal's rounding error, so the floor is exact.
        reciprocal = 1.0 / k
        quotient = ((@whole_root[lane] + 0.5 + m) * reciprocal).floor()
        low = quotient.mul_add(k, -m)
        high = low + k
        k_low = quotient.mul_add(m - low, wheels.c[lane])
        k_high = low + high - k_low
        next_m = if k_low < k_high { low } else { high }
        next_k = if k_low < k_high { k_low } else { k_high }
        wheels.m[lane] = next_m
        wheels.k[lane] = next_k
        wheels.c[lane] = if k_low < k_high { k } else { -k }
        wheels.alpha[lane] *= (next_m + @root[lane]) * reciprocal
        is_middle = (k_low == k_high) | (next_m == m) | (next_k == k)
        least_gap[lane] = if is_middle { 0.0 } else { least_gap[lane] }
      }
    }

    var finished: u64 = 0
    for lane in 0..lane_count {
      bits = wheels.alpha[lane].bits()
      wheels.exponent[lane] = wheels.exponent[lane] +% (bits >> 23) -% 127
      wheels.alpha[lane] = F32.from_bits(bits & 0x7f_ffff | 127 << 23)
    }

    for lane in 0..lane_count {
      finished |= if least_gap[lane] == 0.0 { u64(1) << lane } else { 0 }
    }

    if finished & busy != 0 {
      @now.set(wheels)
      return finished & busy
    }
  }
}

// Copying lane by lane, and not as a whole, is what keeps the wheels in registers.
inline fn Wheels.set(edit self, other: Wheels) {
  for lane in 0..lane_count {
    (@m[lane], @k[lane], @c[lane]) = (other.m[lane], other.k[lane], other.c[lane])
    (@alpha[lane], @exponent[lane]) = (other.alpha[lane], other.exponent[lane])
  }
}
