// Solves N·y² + 1 = x² in full.
//
// Each leap of the plan doubles the length of the long numbers, so the last few are nearly all of
// the work.
import ./convolution { Workspace }
import ./doubling { Multiples }
import ./estimate { Estimate }
import ./integer { Integer, Term }

pub data Solution { x: Integer, y: Integer }

// Returns the least solution in positive integers.
pub fn solve(estimate: Estimate, edit room: Workspace) -> Solution {
  (a, b) = least_unit(estimate, edit room)
  if not estimate.needs_squaring { return Solution { x: a, y: b } }

  // Here N·b² = a² + 1, so the square of a + b√N is 2a² + 1 + 2ab√N.
  var products = integer.products(a, b, 2, edit room)
  Solution { y: products.remove(1).doubled(0), x: products.remove(0).doubled(1) }
}

// Returns the a and b of the least a + b√N with a² - N·b² = ±1.
fn least_unit(estimate: Estimate, edit room: Workspace) -> (Integer, Integer) {
  plan = doubling.plan(estimate)
  var b = Integer(0), e = Integer(1)
  for leap in plan.leaps {
    products = integer.products(b, e, 3, edit room)
    (b, e) = (combined(leap.b, products), combined(leap.e, products))
  }

  (integer.sum([Term { factor: plan.m, number: b }, Term { factor: 1, number: e }]), b)
}

fn combined(multiples: Multiples, products: [Integer]) -> Integer {
  integer.sum(List.filled_by(3, at => Term { factor: multiples[at], number: products[at] }))
}
