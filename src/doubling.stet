// Plans how to reach the least unit by squaring, so that the wheel needn't be turned all the way.
//
// Squaring α leaps twice as far along the chakravala's cycle, and a few turns then put the wheel
// back on its track. The estimate says how far there is to go, so each leap is aimed at half the
// distance of the next. All of that needs only small quantities.
//
// Beside α, the plan follows β = α·(√N - m) / k, which is ± the α before. If b and e are their
// multiples of √N, then α = m·b + k·e + b√N. After a leap, the new b and e are sums of multiples of
// b², b·e and e², so the long numbers never have to be divided.
part proofs/doubling

import ./chakravala { is_turn }
import ./estimate { Estimate }
import ./squares { Squares, no_square_between }

// The first leap is aimed at no more than this. All distances are natural logarithms of α.
const max_first_distance = 20.0

// Getting back on track can carry the wheel forward a little, so each leap stops this much short.
const slack = 3.0

// The multiples of b², b·e and e² that make up a new long number.
pub type Multiples = [i128; 3]

pub data Leap { b: Multiples, e: Multiples }

// From b = 0 and e = 1, the leaps give the least unit, where k is 1.
pub data Plan { leaps: List<Leap>, m: Int }

// The long numbers b and e, which a plan never works out.
pub spec data Long { b: Int, e: Int }

pub spec fn Leap.from(self, long: Long) -> Long {
  Long { b: combination(@b, long), e: combination(@e, long) }
}

pub spec fn combination(multiples: Multiples, long: Long) -> Int {
  multiples[0] * long.b * long.b + multiples[1] * long.b * long.e + multiples[2] * long.e * long.e
}

pub spec fn after_leaps(leaps: [Leap]) -> Long {
  last = leaps.last() else return Long { b: 0, e: 1 }
  last.from(after_leaps(leaps[..leaps.size - 1]))
}

// Says whether a + b√N has a² - N·b² = ±1.
pub spec fn is_unit(n: Int, a: Int, b: Int) -> Bool { (a * a - n * b * b).abs() == 1 }

// The small quantities. Just after a leap, k is far too large for a Wheel.
type Place { squares: Squares, m: Int, k: Int, c: i128, leap: Leap, growth: F64 }
  claim @k >= 1 and @squares.count - @m * @m == @c * @k

// α's norm divided by k, which is ±1 for as long as the wheel is true.
spec fn Place.norm(self, long: Long) -> Int { form(@m, @k, @c, long) }

spec fn Place.norm_after_leap(self, from: Long) -> Int {
  opaque

  @norm(@leap.from(from))
}

spec fn Place.keeps_norm_of(self, earlier: Place) -> Bool {
  @squares == earlier.squares and every from: Long {
    @norm_after_leap(from).abs() == earlier.norm_after_leap(from).abs()
  }
}

pub fn plan(estimate: Estimate) -> Plan {
  // Carried out exactly, the leaps end at a unit.
  spec end = after_leaps(result.leaps)
  claim is_unit(estimate.squares.count, result.m * end.b + end.e, end.b)

  squares = estimate.squares
  goal = estimate.least_log_unit()
  var halvings = 0
  while goal.ldexp(-halvings) > max_first_distance { halvings += 1 }

  var place = Place {
    squares,
    m: 0,
    k: 1,
    c: squares.count,
    leap: Leap { b: [0; 3], e: [0; 3] },
    growth: 1.0,
  }

  var leaps = List<Leap>(), distance = 0.0
  for left in reverse 0..halvings + 1 {
    invariant place.squares == squares and place.norm(after_leaps(leaps)).abs() == 1
    invariant left > 0 or place.k == 1

    spec from = after_leaps(leaps)
    place = place.squared()
    distance *= 2.0
    while place.k > squares.root {
      invariant place.squares == squares and place.norm_after_leap(from).abs() == 1

      place = place.turned()
    }

    if left > 0 {
      place.turn_until((goal.ldexp(-left) - slack - distance).exp())
    } else {
      // α = 1 has k = 1 too, but every other unit is over 2.
      while place.k != 1 or distance + place.growth.ln() < 0.5 {
        invariant place.squares == squares and place.norm_after_leap(from).abs() == 1

        place = place.turned()
      }
    }

    distance += place.growth.ln()
    prove place.norm(place.leap.from(from)).abs() == 1 by { unfold place.norm_after_leap(from) 1 }
    leaps.push(place.leap)
  }

  // α's norm is k times `place.norm`, and k is now 1.
  Plan { leaps, m: place.m }
}

// Turns for as long as α stays within `max_growth` times the square that it came from.
fn Place.turn_until(edit self, max_growth: F64) {
  claim @keeps_norm_of(old self)

  loop {
    next = @turned()
    if next.growth > max_growth { return }
    self = next
  }
}

// Gauss's composition of a form with itself. If u·k - 2v·m is their greatest common divisor g, the
// new α is α² / g, and the new β is u·α·β + v·β², plus whatever multiple of that α keeps m small.
fn Place.squared(self) -> Place {
  claim result.squares == @squares
  claim every from: Long { result.norm_after_leap(from) == @norm(from) * @norm(from) }

  (g, u, v) = bezout(@k, -2 * @m)
  (h, n) = (@k / g, 2 * @m / g)
  k = h * h
  far_m = @m - @c * v * h
  steps = floor_quotient(far_m - @squares.root + k - 1, k)
  m = Int(far_m - steps * k)
  b: Multiples = [n, 2 * h, 0]
  e: Multiples = [@c * u + steps * b[0], @c * 2 * v + steps * b[1], g]
  prove g * h == @k and g * n == 2 * @m and h >= 1
  proof square_is_divisible(@squares.count, @m, @c, g, h, n, u, v, steps)
  c = (@squares.count - i128(m) * m) / k
  place = Place { squares: @squares, m, k, c, leap: Leap { b, e }, growth: 1.0 / F64(g) }
  prove every from: Long { place.norm_after_leap(from) == @norm(from) * @norm(from) } by {
    leap_squares_alpha(@m, @c, g, h, n, u, v, steps, from, place.leap.from(from))
    squaring_squares_norm(self, place, g, from, place.leap.from(from))
  }

  place
}

// A turn of the chakravala, in which m or the new α may be negative if k is large.
fn Place.turned(self) -> Place {
  claim is_turn(@squares.count, @m, @k, result.m, result.k)
  claim result.keeps_norm_of(self)

  var quotient = (@squares.root + @m).floor_div(@k)
  var m = Int(i128(quotient) * @k - @m)
  var norm = @c + i128(quotient) * (i128(@m) - m)  // This is (N - m²) / k.
  high_norm = norm - 2 * i128(m) - @k
  proof candidates_are_turns(self, quotient, m, norm, high_norm)
  if high_norm.abs() < norm.abs() { (quotient, m, norm) = (quotient + 1, m + @k, high_norm) }
  prove norm * @k == @squares.count - m * m and norm != 0

  // Both of these are (m + √N) / k. Each avoids a subtraction that would lose digits.
  root = F64(@squares.count).sqrt()
  factor = if m >= 0 { (F64(m) + root) / F64(@k) } else { F64(Int(norm)) / (root - F64(m)) }

  // α and β change sign together, to keep α positive.
  sign = if factor < 0.0 { -1 } else { 1 }
  norm_sign = if norm < 0 { -1 } else { 1 }
  var leap = @leap
  for at in 0..3 {
    leap.b[at] = sign * (quotient * @leap.b[at] + @leap.e[at])
    leap.e[at] = sign * norm_sign * @leap.b[at]
  }

  place = Place {
    squares: @squares,
    m,
    k: Int(norm.abs()),
    c: norm_sign * @k,
    leap,
    growth: @growth * factor.abs(),
  }

  prove every from: Long {
    place.norm_after_leap(from).abs() == @norm_after_leap(from).abs()
  } by {
    turn_keeps_norm(self, place, quotient, sign, norm_sign, from)
  }

  place
}

// Returns the greatest common divisor g, and u and v with u·a + v·b = g.
fn bezout(a: Int, b: Int) -> (Int, Int, Int) {
  proved require a >= 1
  claim result.0 >= 1 and a % result.0 == 0 and b % result.0 == 0
  claim result.1 * a + result.2 * b == result.0

  var row = (a, 1, 0), next = (b.abs(), 0, b.sign())

  // Both numbers stay sums of multiples of the two rows' remainders.
  spec var a_row = 1
  spec var a_next = 0
  spec var b_row = 0
  spec var b_next = b.sign()
  while next.0 != 0 {
    invariant row.0 >= 1 and next.0 >= 0
    invariant row.1 * a + row.2 * b == row.0 and next.1 * a + next.2 * b == next.0
    invariant a == a_row * row.0 + a_next * next.0 and b == b_row * row.0 + b_next * next.0

    quotient = row.0 / next.0
    spec a_was = a_row
    spec b_was = b_row
    spec a_row = a_row * quotient + a_next
    spec b_row = b_row * quotient + b_next
    spec a_next = a_was
    spec b_next = b_was
    (row, next) = (next, (row.0 % next.0, row.1 - quotient * next.1, row.2 - quotient * next.2))
  }

  row
}

fn floor_quotient(number: i128, divisor: Int) -> i128 {
  number / divisor - Int(number % divisor < 0)
}
