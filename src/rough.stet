// Screens many numbers side by side in single precision, which is several times as fast as
// lanes.stet.
//
// The small quantities are still exact, so the wheel takes the very same turns. Only α is rough.
import masks
import ./chakravala { Wheel }
import ./estimate { Entry, Estimate, Progress }
import ./sizes { Cutoff, log_of_2 }

const lane_count = 64

// Below this, m + √N is below 2^22, where a float has two places to spare after the point.
pub const count_limit = 1 << 40

// A turn rounds α five times, by up to 2^-24 each, and multiplies it by at least 1.36. So this is
// above `turn_error` / ln 1.36, the most that a turn's part of the logarithm can be off by.
const relative_error = 1e-6
const turn_error = 3e-7

// A turn multiplies α by less than 2^22, so this many can't take it past 2^127.
const turns_per_round = 5

// The lanes are in groups of one vector each, whose turns overlap.
const group_size = 16
const group_count = lane_count / group_size

type Row = [F32; group_size]

// N is too large for a float, but it's enough to know c, where N - m² = c·k. α is `alpha` times 2
// to the power `exponent`.
type Wheels {
  m: Row = [1.0; group_size],
  k: Row = [1.0; group_size],
  c: Row = [1.0; group_size],
  alpha: Row = [1.0; group_size],
  exponent: Row = [0.0; group_size],
}

// No lane stops by itself. When one has passed the middle of its cycle or the cutoff, the ordinary
// wheel takes over from `before` that round. A lane with no entry is idle, and keeps turning
// whatever it last had, which at first is the wheel for 2. `half_root` is √N rounded down, plus a
// half.
type Group {
  root: Row = [1.4; group_size],
  half_root: Row = [1.5; group_size],
  now: Wheels = Wheels {},
  before: Wheels = Wheels {},
}

type Lanes {
  groups: [Group; group_count] = [Group {}; group_count],
  entries: [Entry?; lane_count] = [none; lane_count],
}

// Passes `found` an estimate for each number that `next` gives, in the order that they finish. It
// leaves out those whose α passes the cutoff. The numbers have to be below `count_limit`.
pub fn estimate_each(next: fn() -> Entry?, found: fn(Estimate), cutoff: Cutoff = Cutoff {}) {
  cutoff_exponent = F32(cutoff.alpha_bits())
  var lanes = Lanes {}, busy: u64 = 0
  loop {
    while busy != u64.max_value() and next() is some(entry) {
      lane = (~busy).trailing_zeros()
      if lanes.load(lane, entry) {
        busy |= u64(1) << lane
      } else if entry.start().finish(cutoff, relative_error) is some(estimate) {
        found(estimate)
      }
    }

    if busy == 0 { return }
    var finished = lanes.turn_all(busy, cutoff_exponent)
    busy &= ~finished
    while finished != 0 {
      progress = lanes.unload(finished.trailing_zeros())
      if progress.finish(cutoff, relative_error) is some(estimate) { found(estimate) }
      finished &= finished - 1
    }
  }
}

// Takes the first turn, after which c is small. Returns false if that's already the middle.
fn Lanes.load(edit self, lane: Int, entry: Entry) -> Bool {
  require entry.squares.count < count_limit

  squares = entry.squares
  var wheel = Wheel(squares)
  if wheel.turn() is not none { return false }

  root = F64(squares.count).sqrt()
  @entries[lane] = entry
  edit group = @groups[lane / group_size]
  at = lane % group_size
  group.root[at] = F32(root)
  group.half_root[at] = F32(squares.root) + 0.5
  group.now.m[at] = F32(wheel.m)
  group.now.k[at] = F32(wheel.k)
  group.now.c[at] = if wheel.m > squares.root { -1.0 } else { 1.0 }
  group.now.alpha[at] = F32((F64(wheel.m) + root) / F64(1 << first_exponent))
  group.now.exponent[at] = F32(first_exponent)
  true
}

// This leaves the first α below 2.
const first_exponent = 21

fn Lanes.unload(edit self, lane: Int) -> Progress {
  entry = @entries[lane].take() else panic("the lane should be busy")
  before = @groups[lane / group_size].before
  at = lane % group_size
  if before.exponent[at] >= F32(1 << 24) { panic("a float should hold α's exponent exactly") }
  Progress {
    wheel: Wheel.resume(entry.squares, whole(before.m[at]), whole(before.k[at])),
    ceiling: entry.ceiling,
    alpha: F64(before.alpha[at]),
    dropped_digits: F64(before.exponent[at]) * log_of_2,
  }
}

fn whole(number: F32) -> Int {
  number.to_int() else panic("a small quantity should be finite")
}

// Does rounds of `Wheel.turn` in every lane until some busy ones have met the middle of their
// cycle, or have an α whose exponent is past the cutoff's. Returns those.
simd fn Lanes.turn_all(edit self, busy: u64, cutoff_exponent: F32 = F32.infinity()) -> u64 {
  var wheels = [Wheels {}; group_count]
  for group in 0..group_count { wheels[group].set(@groups[group].now) }
  loop {
    var has_met_middle = [[u32(0); group_size]; group_count], finished: u64 = 0
    for group in 0..group_count { @groups[group].before.set(wheels[group]) }
    for _ in 0..turns_per_round {
      for group in 0..group_count {
        wheels[group].turn(@groups[group], edit has_met_middle[group])
      }
    }

    for group in 0..group_count {
      wheels[group].rescale()
      done = masks.bitmask_x16(at => {
        is_past_cutoff = wheels[group].exponent[at] > cutoff_exponent
        (has_met_middle[group][at] != 0) | is_past_cutoff
      })

      finished |= u64(done) << (group * group_size)
    }

    if finished & busy != 0 {
      for group in 0..group_count { @groups[group].now.set(wheels[group]) }
      return finished & busy
    }
  }
}

// Adding this to a float rounds it to a whole number.
const rounder: F32 = 12_582_912.0

inline fn Wheels.turn(edit self, group: Group, edit has_met_middle: [u32; group_size]) {
  for at in 0..group_size {
    (m, k) = (@m[at], @k[at])
    quotient = floor_quotient(group.half_root[at] + m, k)
    low = quotient.mul_add(k, -m)
    k_low = quotient.mul_add(m - low, @c[at])
    k_high = low.mul_add(2.0, k) - k_low
    next_m = if k_low < k_high { low } else { low + k }
    next_k = if k_low < k_high { k_low } else { k_high }
    (@m[at], @k[at], @c[at]) = (next_m, next_k, if k_low < k_high { k } else { 0.0 - k })
    @alpha[at] = grown(@alpha[at], next_m, group.root[at], k)
    is_middle = (k_low == k_high) | (next_m == m) | (next_k == k)
    has_met_middle[at] = if is_middle { 1 } else { has_met_middle[at] }
  }
}

// Divides a whole number plus a half by k, and rounds down. The half is more than the reciprocal's
// rounding error, so it's exact.
inline fn floor_quotient(with_half: F32, k: F32) -> F32 {
  k.mul_add(-0.5, with_half).mul_add(1.0 / k, rounder) - rounder
}

inline fn grown(alpha: F32, m: F32, root: F32, k: F32) -> F32 { alpha * ((m + root) * (1.0 / k)) }

pub proof fn turn_rounds_little(alpha: F32, m: F32, root: F64, k: F32) {
  require 1e-7 <= alpha <= 1e31,
    1.0 <= m <= 2_097_152.0,
    1.0 <= root <= 1_048_576.0,
    1.0 <= k <= 1_048_576.0

  spec exact = F64(alpha) * (F64(m) + root) / F64(k)
  claim (F64(grown(alpha, m, F32(root), k)) - exact).abs() <= turn_error * exact
}

// Moves each float's own exponent into `exponent`.
inline fn Wheels.rescale(edit self) {
  for at in 0..group_size {
    bits = @alpha[at].bits()
    @exponent[at] += F32(i32(bits >> 23) - 127)
    @alpha[at] = F32.from_bits((bits & 0x7f_ffff) | (127 << 23))
  }
}

// Copying lane by lane, and not as a whole, is what keeps the wheels in registers.
inline fn Wheels.set(edit self, other: Wheels) {
  for at in 0..group_size {
    (@m[at], @k[at], @c[at]) = (other.m[at], other.k[at], other.c[at])
    (@alpha[at], @exponent[at]) = (other.alpha[at], other.exponent[at])
  }
}
