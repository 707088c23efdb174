// Why squaring α and turning the wheel keep α's norm at ±k.
part of doubling

spec fn form(m: Int, k: Int, c: Int, long: Long) -> Int {
  k * long.e * long.e + 2 * m * long.b * long.e - c * long.b * long.b
}

// α is a + b√N, where a is this.
spec fn whole_part(m: Int, k: Int, long: Long) -> Int { m * long.b + k * long.e }

proof fn candidates_are_turns(place: Place, quotient: Int, low: Int, norm: Int, high_norm: Int) {
  spec count = place.squares.count
  spec high = low + place.k

  require low == quotient * place.k - place.m, low <= place.squares.root < high
  require norm == place.c + quotient * (place.m - low), high_norm == norm - 2 * low - place.k

  claim norm * place.k == count - low * low and high_norm * place.k == count - high * high
  claim norm != 0 and high_norm != 0
  claim if high_norm.abs() < norm.abs() {
    is_turn(count, place.m, place.k, high, high_norm.abs())
  } else {
    is_turn(count, place.m, place.k, low, norm.abs())
  }

  prove norm * place.k == count - low * low and high_norm * place.k == count - high * high
  no_square_between(place.squares.root, low)
  no_square_between(place.squares.root, high)
  if high_norm.abs() < norm.abs() {
    chakravala.nearer_is_turn(place.squares, place.m, place.k, low, high, high_norm.abs())
  } else {
    chakravala.nearer_is_turn(place.squares, place.m, place.k, low, low, norm.abs())
  }
}

proof fn turn_keeps_norm(
  before: Place,
  after: Place,
  quotient: Int,
  sign: Int,
  norm_sign: Int,
  from: Long,
) {
  require sign == 1 or sign == -1, norm_sign == 1 or norm_sign == -1
  require after.m == quotient * before.k - before.m, after.c == norm_sign * before.k
  require after.k == norm_sign * (before.c + quotient * (before.m - after.m))
  require every i in 0..3 {
    after.leap.b[i] == sign * (quotient * before.leap.b[i] + before.leap.e[i])
      and after.leap.e[i] == sign * norm_sign * before.leap.b[i]
  }

  claim after.norm_after_leap(from).abs() == before.norm_after_leap(from).abs()

  (was, now) = (before.leap.from(from), after.leap.from(from))
  turn_flips_form(
    before.m, before.k, before.c, after.m, after.k, after.c, quotient, sign, norm_sign, was, now,
  )
}

proof fn turn_flips_form(
  m: Int,
  k: Int,
  c: Int,
  next_m: Int,
  next_k: Int,
  next_c: Int,
  quotient: Int,
  sign: Int,
  norm_sign: Int,
  was: Long,
  now: Long,
) {
  require sign == 1 or sign == -1, norm_sign == 1 or norm_sign == -1
  require next_m == quotient * k - m, next_c == norm_sign * k
  require next_k == norm_sign * (c + quotient * (m - next_m))
  require now.b == sign * (quotient * was.b + was.e), now.e == sign * norm_sign * was.b
  claim form(next_m, next_k, next_c, now) == -norm_sign * form(m, k, c, was)

  plain = Long { b: quotient * was.b + was.e, e: was.b }
  norm = c + quotient * (m - next_m)
  signs_factor_out(next_m, norm, k, sign, norm_sign, plain)
}

proof fn signs_factor_out(m: Int, k: Int, c: Int, sign: Int, other: Int, long: Long) {
  require sign * sign == 1, other * other == 1
  claim form(m, other * k, other * c, Long { b: sign * long.b, e: sign * other * long.e })
    == other * form(m, k, c, long)

  prove form(m, other * k, other * c, Long { b: sign * long.b, e: sign * other * long.e })
    == other * (sign * sign) * form(m, (other * other) * k, c, long)
}

// In these two, k is g·h and 2m is g·n.
proof fn square_is_divisible(
  count: Int,
  m: Int,
  c: Int,
  g: Int,
  h: Int,
  n: Int,
  u: Int,
  v: Int,
  steps: Int,
) {
  require h >= 1, count - m * m == c * g * h, g * n == 2 * m, u * h - v * n == 1

  spec far_m = m - c * v * h
  spec next_m = far_m - steps * h * h
  claim (count - next_m * next_m) % (h * h) == 0

  // Bezout's identity is what brings out the second h.
  prove count - far_m * far_m == h * h * (c * u * g - c * c * v * v)
}

// The new α times g is the old one's square.
proof fn leap_squares_alpha(
  m: Int,
  c: Int,
  g: Int,
  h: Int,
  n: Int,
  u: Int,
  v: Int,
  steps: Int,
  was: Long,
  now: Long,
) {
  require g * n == 2 * m, u * h - v * n == 1
  require now.b == n * was.b * was.b + 2 * h * was.b * was.e
  require now.e
    == (c * u + steps * n) * was.b * was.b
      + (2 * c * v + 2 * h * steps) * was.b * was.e
      + g * was.e * was.e

  spec a = whole_part(m, g * h, was)
  spec next_a = whole_part(m - c * v * h - steps * h * h, h * h, now)
  claim g * now.b == 2 * a * was.b
  claim g * next_a == a * a + (m * m + c * g * h) * was.b * was.b
}

proof fn squaring_squares_norm(before: Place, after: Place, g: Int, was: Long, now: Long) {
  spec count = before.squares.count
  spec a = whole_part(before.m, before.k, was)
  spec next_a = whole_part(after.m, after.k, now)

  require after.squares == before.squares, g * g * after.k == before.k * before.k
  require g * now.b == 2 * a * was.b, g * next_a == a * a + count * was.b * was.b

  claim after.norm(now) == before.norm(was) * before.norm(was)

  norms_square(
    count,
    g,
    a,
    was.b,
    next_a,
    now.b,
    before.k,
    after.k,
    before.norm(was),
    after.norm(now),
  )
}

proof fn norms_square(
  n: Int,
  g: Int,
  a: Int,
  b: Int,
  next_a: Int,
  next_b: Int,
  k: Int,
  next_k: Int,
  norm: Int,
  next_norm: Int,
) {
  require k >= 1, g * g * next_k == k * k, g * next_b == 2 * a * b, g * next_a == a * a + n * b * b
  require a * a - n * b * b == k * norm, next_a * next_a - n * next_b * next_b == next_k * next_norm
  claim next_norm == norm * norm

  prove g * g * (next_k * next_norm) == (k * norm) * (k * norm)
}
