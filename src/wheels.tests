// Wheels in any state that their type allows, for comparing the turns in floats with Wheel.turn.
import random
import ./chakravala { Wheel }
import ./squares { Squares }

// Returns a number from 1 to `most`, which is often near one end or the other.
fn any_up_to(most: Int, edit rng: random.Rng) -> Int {
  offset = rng.below(max(most >> rng.below(28), 1))
  if rng.below(2) == 0 { 1 + offset } else { most - offset }
}

// Each N is below the square of `root_limit`, and N - m² is k times a number no larger than √N.
pub fn any_wheels(root_limit: Int, seed: Int) -> List<Wheel> {
  var rng = random.new(seed), wheels = List<Wheel>()
  while wheels.size < 500 {
    root = any_up_to(root_limit - 1, edit rng)
    (k, c) = (any_up_to(root, edit rng), any_up_to(root, edit rng) * (2 * rng.below(2) - 1))
    m = max((root * root - c * k).isqrt() + 1, 1)
    count = m * m + c * k
    squares = Squares.of(count) else continue
    if max(k, c.abs()) <= squares.root < root_limit and m <= 2 * squares.root {
      wheels.push(Wheel.resume(squares, m, k))
    }
  }

  wheels
}
