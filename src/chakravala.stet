// The chakravala ("wheel") method, on its small quantities alone.
//
// The method keeps a number α = a + b√N with a² - N·b² = ±k, and starts with α = 1 and k = 1. Each
// turn picks the m that makes |m² - N| least among those for which k divides a + b·m, and
// multiplies α by (m + √N) / k. When k is 1 again, α is the least unit: the least a + b√N with a² -
// N·b² = ±1. The choice needs only k and the previous m, so nothing here holds a or b.
//
// The second half of the cycle mirrors the first, so the wheel stops in the middle. It knows the
// middle by the three tests in Matthews, Robertson and White, "Midpoint criteria for solving Pell's
// equation using the nearest square continued fraction" (2010).
import ./squares { Squares }

// The small quantities stay small, and the divisions by k are exact.
pub type Wheel { pub readonly squares: Squares, pub readonly m: Int, pub readonly k: Int }
  claim 1 <= @k <= @squares.root and 0 <= @m <= 2 * @squares.root
  claim (@squares.count - @m * @m) % @k == 0

// The number p + q√N that joins the two halves of the cycle. With α and k as they are in the
// middle, the least unit is α² · (p + q√N) / k².
pub data Hinge { p: Int, q: Int }

// Says whether the least unit has a² - N·b² = -1, so that it has to be squared to give a parade.
pub fn Hinge.needs_squaring(self, squares: Squares) -> Bool {
  i128(@p) * @p < i128(squares.count) * @q * @q
}

pub fn Wheel.new(squares: Squares) -> Wheel { Wheel { squares, m: 0, k: 1 } }

// Returns a wheel that has already been turned elsewhere.
pub fn Wheel.resume(squares: Squares, m: Int, k: Int) -> Wheel {
  require 1 <= k <= squares.root, 0 <= m <= 2 * squares.root, (squares.count - m * m) % k == 0

  Wheel { squares, m, k }
}

// The method's rule: the next m is -m modulo k, no other such number's square is nearer to N, and
// the next k is that distance divided by k.
pub spec fn is_turn(n: Int, m: Int, k: Int, next_m: Int, next_k: Int) -> Bool {
  k >= 1
    and (next_m + m) % k == 0
    and next_k * k == (next_m * next_m - n).abs()
    and every other: Int {
      if other >= 0 and (other + m) % k == 0 { next_k * k <= (other * other - n).abs() }
    }
}

// Makes one turn and returns none. In the middle of the cycle, it stays put and returns the hinge.
pub fn Wheel.turn(edit self) -> Hinge? {
  claim @squares == old @squares
  claim if result is none { is_turn(@squares.count, old @m, old @k, @m, @k) }

  // So α is multiplied by at least 1.36, which is what limits an estimate's error.
  claim if result is none { 100 * @m >= 36 * old @k }
  claim never panics

  // The new m is -m modulo k, and is the nearest such number below √N or the nearest above it.
  low = @squares.root - (@squares.root + @m) % @k
  high = low + @k
  k_low = (@squares.count - low * low) / @k
  k_high = low + high - k_low  // This is (high² - N) / k, but high² may not fit in an Int.
  proof stays_divisible(@squares.count, @m, low, @k)
  prove k_low * @k == @squares.count - low * low
  prove k_high * @k == high * high - @squares.count
  proof stays_small(@squares.count, @squares.root, low, @k, k_low, k_high)
  if k_low == k_high { return Hinge { p: low + high, q: 2 } }

  (m, k) = if k_low < k_high { (low, k_low) } else { (high, k_high) }
  if m == @m { return Hinge { p: @k, q: 0 } }
  if k == @k { return Hinge { p: m, q: 1 } }
  proof multiple_is_divisible(k, if k_low < k_high { @k } else { -@k })
  proof nearer_is_turn(@squares, @m, @k, low, m, k)
  if k_low < k_high {
    proof low_is_large(@squares.count, low, @k)
  }

  (@m, @k) = (m, k)
  none
}

// Only the two candidates on either side of √N need to be compared.
pub proof fn nearer_is_turn(squares: Squares, m: Int, k: Int, low: Int, next_m: Int, next_k: Int) {
  require k >= 1, (low + m) % k == 0, low <= squares.root < low + k
  require next_m == low or next_m == low + k, next_k * k == (next_m * next_m - squares.count).abs()
  require next_k * k <= (low * low - squares.count).abs()
  require next_k * k <= ((low + k) * (low + k) - squares.count).abs()
  claim is_turn(squares.count, m, k, next_m, next_k)

  prove every other: Int {
    if other >= 0 and (other + m) % k == 0 { next_k * k <= (other * other - squares.count).abs() }
  } by {
    prove other <= low or other >= low + k
    prove if other <= low { other * other <= low * low <= squares.root * squares.root }
  }
}

pub proof fn multiple_is_divisible(k: Int, factor: Int) {
  require k > 0
  claim (k * factor) % k == 0
}

proof fn stays_divisible(n: Int, m: Int, next: Int, k: Int) {
  require k > 0, (n - m * m) % k == 0, (m + next) % k == 0
  claim (n - next * next) % k == 0

  // Both terms on the right are multiples of k.
  prove n - next * next == (n - m * m) + (m + next) * (m - next)
}

// The smaller of the two candidates for k is below √N.
proof fn stays_small(n: Int, root: Int, low: Int, k: Int, k_low: Int, k_high: Int) {
  require root * root < n < (root + 1) * (root + 1), k >= 1, 1 <= low <= root < low + k
  require k_low * k == n - low * low, k_low + k_high == 2 * low + k
  claim 1 <= min(k_low, k_high) <= root

  // It's at most their average, low + k/2, and that keeps its square within low² + least·k.
  least = min(k_low, k_high)
  prove least * least <= low * low + least * k <= n
}

// If the candidate below √N is the nearer, it isn't far below.
proof fn low_is_large(n: Int, low: Int, k: Int) {
  require k >= 1, low >= 0, k * k <= n, n - low * low < (low + k) * (low + k) - n
  claim 100 * low >= 36 * k
}
