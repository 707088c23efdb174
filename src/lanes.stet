// Screens many numbers side by side, one in each vector lane.
//
// A single wheel spends its time waiting for divisions, since each turn needs the one before. Here
// the small quantities are whole numbers held in floats, which vectors can divide. A lane stops in
// the middle of its cycle, where the ordinary wheel takes over to work out the hinge.
import ./chakravala { Wheel }
import ./estimate { Entry, Estimate, Progress }
import ./sizes { Cutoff }
import ./squares { Count }

const lane_count = 32

// Floats hold N and m² exactly below this. A larger number is estimated by the ordinary wheel.
const count_limit = 1 << 52

pub fn turns_alone(count: Count) -> Bool { count >= count_limit }

// A turn multiplies α by less than 3√N, so this many multiply it by less than 10^200.
const turns_per_round = 24

type Row = [F64; lane_count]

// A lane with no entry is idle, and keeps turning whatever it last had. At first that's the wheel
// for 2, which is already in the middle of its cycle, and so stays put.
type Lanes {
  entries: [Entry?; lane_count] = [none; lane_count],
  n: Row = [2.0; lane_count],
  root: Row = [1.0; lane_count],
  whole_root: Row = [1.0; lane_count],
  m: Row = [0.0; lane_count],
  k: Row = [1.0; lane_count],
  alpha: Row = [1.0; lane_count],
  dropped_digits: Row = [0.0; lane_count],
}

// Passes `found` an estimate for each number that `next` gives, in the order that they finish. It
// leaves out those whose α passes the cutoff.
pub fn estimate_each(next: fn() -> Entry?, found: fn(Estimate), cutoff: Cutoff = Cutoff {}) {
  var lanes = Lanes {}
  loop {
    for lane in 0..lane_count {
      while lanes.entries[lane] is none and next() is some(entry) {
        if not turns_alone(entry.squares.count) {
          lanes.load(lane, entry)
        } else if entry.start().finish(cutoff) is some(finished) {
          found(finished)
        }
      }
    }

    if lanes.entries.all(entry => entry is none) { return }
    has_stopped = lanes.turn_all()
    for lane in 0..lane_count {
      estimate.rescale(edit lanes.alpha[lane], edit lanes.dropped_digits[lane])
      is_done =
        has_stopped[lane] != 0 or cutoff.is_passed_by(lanes.alpha[lane], lanes.dropped_digits[lane])
      if is_done and lanes.unload(lane)?.finish(cutoff) is some(finished) { found(finished) }
    }
  }
}

fn Lanes.load(edit self, lane: Int, entry: Entry) {
  squares = entry.squares
  @entries[lane] = entry
  @n[lane] = F64(squares.count)
  @root[lane] = F64(squares.count).sqrt()
  @whole_root[lane] = F64(squares.root)
  @m[lane] = 0.0
  @k[lane] = 1.0
  @alpha[lane] = 1.0
  @dropped_digits[lane] = 0.0
}

// Returns none if the lane is idle.
fn Lanes.unload(edit self, lane: Int) -> Progress? {
  entry = try @entries[lane].take()
  wheel = Wheel.resume(entry.squares, whole(@m[lane]), whole(@k[lane]))
  Progress {
    wheel,
    ceiling: entry.ceiling,
    alpha: @alpha[lane],
    dropped_digits: @dropped_digits[lane],
  }
}

fn whole(number: F64) -> Int {
  number.to_int() else panic("a small quantity should be finite")
}

// Does `Wheel.turn` in every lane for one round, and returns 1 for each lane that has stopped.
simd fn Lanes.turn_all(edit self) -> [u64; lane_count] {
  var has_stopped = [u64(0); lane_count]
  for _ in 0..turns_per_round {
    for lane in 0..lane_count {
      (m, k) = (@m[lane], @k[lane])
      (next_m, next_k, is_middle) = turned(@n[lane], @whole_root[lane], m, k)
      growth = (next_m + @root[lane]) * (1.0 / k)
      @m[lane] = if is_middle { m } else { next_m }
      @k[lane] = if is_middle { k } else { next_k }
      @alpha[lane] *= if is_middle { 1.0 } else { growth }
      has_stopped[lane] = if is_middle { 1 } else { 0 }
    }
  }

  has_stopped
}

// Returns one lane's next m and k, and whether it's in the middle of its cycle. Apart from the two
// divisions, it only adds and multiplies whole numbers that floats hold exactly.
inline fn turned(n: F64, whole_root: F64, m: F64, k: F64) -> (F64, F64, Bool) {
  low = floor_quotient(whole_root + m, k) * k - m
  high = low + k
  k_low = exact_quotient(n - low * low, k)
  k_high = low + high - k_low
  next_m = if k_low < k_high { low } else { high }
  next_k = if k_low < k_high { k_low } else { k_high }
  (next_m, next_k, (k_low == k_high) | (next_m == m) | (next_k == k))
}

// Each added half is far more than the reciprocal's rounding error.
inline fn floor_quotient(number: F64, k: F64) -> F64 { ((number + 0.5) * (1.0 / k)).floor() }

inline fn exact_quotient(multiple: F64, k: F64) -> F64 { (multiple * (1.0 / k) + 0.5).floor() }

// √N is below 2^26, so √N + m and a candidate for k are below 2^28.
pub proof fn floor_quotient_is_right(number: Int, k: Int) {
  require 0 <= number <= 1 << 28, 1 <= k <= 1 << 26
  claim floor_quotient(F64(number), F64(k)).to_int() == number / k

  quotient = (F64(number) + 0.5) * (1.0 / F64(k))
  prove (quotient * F64(k) - F64(number) - 0.5).abs() < 0.01
  prove F64(number / k) < quotient < F64(number / k + 1)
}

pub proof fn exact_quotient_is_right(quotient: Int, k: Int) {
  require 0 <= quotient <= 1 << 28, 1 <= k <= 1 << 26
  claim exact_quotient(F64(quotient * k), F64(k)).to_int() == quotient

  prove (F64(quotient * k) * (1.0 / F64(k)) - F64(quotient)).abs() < 0.01
}
