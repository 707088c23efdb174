// Solves N·y² + 1 = x² in full.
//
// Multiplying a long number by each turn's (m + √N) / k would take quadratic time. So a few dozen
// turns at a time are multiplied in machine integers, and those stretches are then joined in a
// balanced tree, where the long multiplications are few and even.
import ./chakravala { Hinge, Wheel }
import ./natural { Natural }
import ./squares { Squares }

// A stretch ends when its a reaches this. Since m and √N are below 2^33, the turn that takes it
// there still fits in an i128.
const stretch_limit: i128 = 1 << 90

pub data Solution { x: Natural, y: Natural }

// The number a + b√N.
type Surd { a: Natural, b: Natural }

// Some consecutive turns, which together multiply α by `factor / first_k`.
type Stretch { factor: Surd, first_k: Int }

// Returns the least solution in positive integers.
pub fn solve(squares: Squares) -> Solution {
  n = Natural(squares.count)
  var wheel = Wheel(squares)
  (stretches, hinge) = turn_to_middle(edit wheel)
  half = join(stretches, n)
  other_half = compose(half, Surd(hinge.p, hinge.q), n, wheel.k)
  var unit = compose(half, other_half, n, wheel.k)
  if hinge.needs_squaring(squares) { unit = compose(unit, unit, n, 1) }
  Solution { x: unit.a, y: unit.b }
}

fn turn_to_middle(edit wheel: Wheel) -> (List<Stretch>, Hinge) {
  var stretches = List<Stretch>()
  loop {
    first_k = wheel.k
    var a: i128 = first_k, b: i128 = 0, hinge: Hinge? = none
    while a < stretch_limit {
      k = wheel.k
      hinge = wheel.turn()
      if hinge is not none { break }
      (a, b) = ((a * wheel.m + b * wheel.squares.count) / k, (a + b * wheel.m) / k)
    }

    stretches.push(Stretch { factor: Surd(a, b), first_k })
    if hinge is some(found) { return (stretches, found) }
  }
}

fn Surd.new(a: i128, b: i128) -> Surd { Surd { a: Natural(a), b: Natural(b) } }

// Returns the factor of the one stretch that these make up.
fn join(stretches: [Stretch], n: Natural) -> Surd {
  require stretches.size > 0

  if stretches.size == 1 { return stretches[0].factor }
  middle = stretches.size / 2
  compose(join(stretches[..middle], n), join(stretches[middle..], n), n, stretches[middle].first_k)
}

// Brahmagupta's composition: the product of two surds, divided by a k that's known to divide it. It
// takes three long multiplications, where the obvious way takes four.
fn compose(left: Surd, right: Surd, n: Natural, k: Int) -> Surd {
  aa = left.a.times(right.a)
  bb = left.b.times(right.b)
  crossed = left.a.plus(left.b).times(right.a.plus(right.b)).minus(aa).minus(bb)
  Surd { a: aa.plus(bb.times(n)).divided_exactly(k), b: crossed.divided_exactly(k) }
}
