// Plans how to reach the least unit by squaring, so that the wheel needn't be turned all the way.
//
// Squaring α leaps twice as far along the chakravala's cycle, and a few turns then put the wheel
// back on its track. The estimate says how far there is to go, so each leap is aimed at half the
// distance of the next. All of that needs only small quantities.
//
// Beside α, the plan follows β = α·(√N - m) / k, which is ± the α before. If b and e are their
// multiples of √N, then α = m·b + k·e + b√N. After a leap, the new b and e are sums of multiples of
// b², b·e and e², so the long numbers never have to be divided.
import ./estimate { Estimate }
import ./squares { Squares }

// The first leap is aimed at no more than this. All distances are natural logarithms of α.
const max_first_distance = 20.0

// Getting back on track can carry the wheel forward a little, so each leap stops this much short.
const slack = 3.0

// The multiples of b², b·e and e² that make up a new long number.
pub type Multiples = [i128; 3]

pub data Leap { b: Multiples, e: Multiples }

// From b = 0 and e = 1, the leaps give the least unit, where k is 1.
pub data Plan { leaps: List<Leap>, m: Int }

// The small quantities, with N - m² = c·k. Just after a leap, k is far too large for a Wheel.
type Place { m: Int, k: Int, c: i128, leap: Leap, growth: F64 }

pub fn plan(estimate: Estimate) -> Plan {
  squares = estimate.squares
  goal = estimate.least_log_unit()
  var halvings = 0
  while goal.ldexp(-halvings) > max_first_distance { halvings += 1 }

  var place = Place {
    m: 0,
    k: 1,
    c: squares.count,
    leap: Leap { b: [0; 3], e: [0; 3] },
    growth: 1.0,
  }

  var leaps = List<Leap>(), distance = 0.0
  for left in reverse 0..=halvings {
    place = place.squared(squares)
    distance *= 2.0
    while place.k > squares.root { place = place.turned(squares) }
    if left > 0 {
      place.turn_until((goal.ldexp(-left) - slack - distance).exp(), squares)
    } else {
      // α = 1 has k = 1 too, but every other unit is over 2.
      while place.k != 1 or distance + place.growth.ln() < 0.5 { place = place.turned(squares) }
    }

    distance += place.growth.ln()
    leaps.push(place.leap)
  }

  Plan { leaps, m: place.m }
}

// Turns for as long as α stays within `max_growth` times the square that it came from.
fn Place.turn_until(edit self, max_growth: F64, squares: Squares) {
  loop {
    next = @turned(squares)
    if next.growth > max_growth { return }
    self = next
  }
}

// Gauss's composition of a form with itself. If u·k - 2v·m is their greatest common divisor g, the
// new α is α² / g, and the new β is u·α·β + v·β², plus whatever multiple of that α keeps m small.
fn Place.squared(self, squares: Squares) -> Place {
  (g, u, v) = bezout(@k, -2 * @m)
  k = @k / g * (@k / g)
  far_m = @m - @c * v * (@k / g)
  steps = floor_quotient(far_m - squares.root + k - 1, k)
  m = Int(far_m - steps * k)
  b: Multiples = [2 * @m / g, 2 * @k / g, 0]
  e: Multiples = [@c * u + steps * b[0], @c * 2 * v + steps * b[1], g]
  Place { m, k, c: (squares.count - i128(m) * m) / k, leap: Leap { b, e }, growth: 1.0 / F64(g) }
}

// A turn of the chakravala, in which m or the new α may be negative if k is large.
fn Place.turned(self, squares: Squares) -> Place {
  var quotient = (squares.root + @m).floor_div(@k)
  var m = Int(i128(quotient) * @k - @m)
  var norm = @c + i128(quotient) * (i128(@m) - m)  // This is (N - m²) / k.
  high_norm = norm - 2 * i128(m) - @k
  if high_norm.abs() < norm.abs() { (quotient, m, norm) = (quotient + 1, m + @k, high_norm) }

  // Both of these are (m + √N) / k. Each avoids a subtraction that would lose digits.
  root = F64(squares.count).sqrt()
  factor = if m >= 0 { (F64(m) + root) / F64(@k) } else { F64(Int(norm)) / (root - F64(m)) }

  // α and β change sign together, to keep α positive.
  sign = if factor < 0.0 { -1 } else { 1 }
  norm_sign = if norm < 0 { -1 } else { 1 }
  var leap = @leap
  for at in 0..3 {
    leap.b[at] = sign * (quotient * @leap.b[at] + @leap.e[at])
    leap.e[at] = sign * norm_sign * @leap.b[at]
  }

  Place { m, k: Int(norm.abs()), c: norm_sign * @k, leap, growth: @growth * factor.abs() }
}

// Returns the greatest common divisor g, and u and v with u·a + v·b = g.
fn bezout(a: Int, b: Int) -> (Int, Int, Int) {
  var row = (a, 1, 0), next = (b.abs(), 0, b.sign())
  while next.0 != 0 {
    quotient = row.0 / next.0
    (row, next) = (next, (row.0 % next.0, row.1 - quotient * next.1, row.2 - quotient * next.2))
  }

  row
}

fn floor_quotient(number: i128, divisor: Int) -> i128 {
  number / divisor - Int(number % divisor < 0)
}
