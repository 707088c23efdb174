// The library's big integers, which have binary limbs, say what's right.
import big { Nat }
import random

// A number is the first less the second.
type Signed = (Nat, Nat)

fn value(number: Integer) -> Signed {
  var above = Nat.from_u64(0), below = Nat.from_u64(0)
  for limb in reverse number.limbs {
    expect limb.abs() <= 502_000
    above = above.mul(Nat.from_u64(base)).add(Nat.from_u64(u64(max(limb, 0))))
    below = below.mul(Nat.from_u64(base)).add(Nat.from_u64(u64(max(-limb, 0))))
  }

  (above, below)
}

fn plus(a: Signed, b: Signed) -> Signed { (a.0.add(b.0), a.1.add(b.1)) }

fn times(a: Signed, b: Signed) -> Signed {
  (a.0.mul(b.0).add(a.1.mul(b.1)), a.0.mul(b.1).add(a.1.mul(b.0)))
}

fn expect_value(number: Integer, expected: Signed) {
  (above, below) = value(number)
  expect above.add(expected.1).decimal() == below.add(expected.0).decimal()
}

fn of_machine_integer(number: i128) -> Signed {
  digits = "{number}".trim_prefix("-")
  size = Nat.parse_decimal(digits, digits.size) else panic("not a number")
  if number < 0 { (Nat.from_u64(0), size) } else { (size, Nat.from_u64(0)) }
}

type Filling = largest | mixed | extremes

fn filled(size: Size, filling: Filling) -> Integer {
  var rng = random.new(size), limbs = List<Limb>()
  for _ in 0..size {
    limbs.push(Limb(match filling {
      :largest => 502_000
      :mixed => rng.below(base) - base / 2
      :extremes => (rng.below(3) - 1) * 502_000
    }))
  }

  trimmed(limbs)
}

test "a machine integer keeps its value" {
  number = each(i128(0), 499_999, 500_000, 999_999, 1_000_000, 1 << 63, i128.max_value())
  signed = each(number, -number)
  expect_value(Integer(signed), of_machine_integer(signed))
}

test "sums match the library's" (first: i128, second: i128, filling: Filling) {
  a = filled(each(0, 6, 7, block_size + 3), filling)
  b = filled(9, filling)
  total = sum([Term { factor: first, number: a }, Term { factor: second, number: b }])
  expected =
    plus(times(of_machine_integer(first), value(a)), times(of_machine_integer(second), value(b)))
  expect_value(total, expected)
}

// The sizes are on both sides of each point where a product changes its method.
test "every way of multiplying matches the library's" {
  filling = each(Filling.all)
  a = filled(each(0, 1, 12, 13, 64, 65, 80, 81, 151, 301), filling)
  b = filled(each(0, 2, 64, 130, 320), filling)
  (x, y) = (value(a), value(b))
  expected = [times(x, x), times(x, y), times(y, y)]

  // Each way leaves its own rubbish in the workspace for the next.
  var room = Workspace(0)
  halved = halved_products(a, b, 3, edit room)
  two = products(a, b, 2, edit room)
  three = products(a, b, 3, edit room)
  for found in [halved, two, three] {
    for at, product in found { expect_value(product, expected[at]) }
  }

  expect_value(a.squared(edit room), expected[0])
}

test "a product that floats can't hold is noticed, and done another way" {
  size = 8000
  a = filled(size, :largest)
  var room = Workspace(size)
  expect whole_products(a, Integer(0), 1, edit room) is none

  // Each column of the square is a known multiple of the limb's square.
  var rest: i128 = 0
  square = a.squared(edit room)
  for at, limb in square.limbs {
    rest += i128(502_000) * 502_000 * max(min(at + 1, 2 * size - 1 - at), 0) - limb
    expect rest % base == 0
    rest /= base
  }

  expect rest == 0 and square.limbs.size >= 2 * size
}

test "doubling matches the library's" {
  number = filled(each(0, 1, 15, 16, 17, 40), each(Filling.all))
  twice = plus(value(number), value(number))
  expect_value(number.doubled(0), twice)
  expect_value(number.doubled(1), plus(twice, of_machine_integer(1)))
}

test "the largest factors that aren't split still sum exactly" {
  number = filled(20, :largest)
  term = Term { factor: max_whole_factor, number }
  expect_value(sum([term, term, term]), times(of_machine_integer(3 * term.factor), value(number)))
}

fn of_limbs(limbs: [Int]) -> Integer { Integer { limbs: limbs.map(limb => Limb(limb)) } }

test "numbers are compared by value, whatever their forms" {
  zeros = List.filled(each(0, 14, 15, 16), 0)
  one_form = of_limbs(zeros + [500_000, 500_500, -1, 1])
  other_form = of_limbs(zeros + [-500_000, -499_499, 0, 1])
  expect one_form.is_above(other_form, 0) and other_form.is_above(one_form, 0)
  expect not one_form.is_above(other_form, 1)
  expect of_limbs([500_000]).is_above(Integer(499_999), 1)
  expect Integer(500_000).is_above(of_limbs([499_999]), 1)
  expect Integer(1).is_above(Integer(0), 1) and not Integer(0).is_above(Integer(0), 1)
}

test "a difference in any limb is noticed" {
  number = filled(40, each(Filling.all))
  var other = copy number
  other.limbs.push(0)
  edit limb = other.limbs[each(0..other.limbs.size)]
  limb += each(1, if limb == 0 { base - 1 } else { base }) * if limb > 0 { -1 } else { 1 }
  expect not number.is_above(trimmed(other.limbs), 0)
}
