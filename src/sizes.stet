// The two scales that a search measures on: the size of an answer, and the length of a wheel's α.

// The base-10 logarithm of a number of penguins. Estimates, ceilings and bars are all on this
// scale.
pub type Magnitude = F64

// A wheel is given up on once its α has more digits than this. That's only about a quarter of the
// answer's digits, so a cutoff can't be compared with a Magnitude. The default gives up on none.
pub data Cutoff { alpha_digits: F64 = F64.infinity() }

pub const log_of_2 = F64(2).log10()

// Returns a cutoff that α only passes if the answer has more than `digits` digits.
//
// α only grows, and the hinge is at least k, so the least unit is at least α²/√N. That puts x²
// above α⁴/4N, and 4N is below 10^20. The last factor is ten times what a rough α can be off by.
pub fn Cutoff.for_answers_over(digits: Int) -> Cutoff {
  Cutoff { alpha_digits: (F64(digits) + 20.0) / 4.0 * 1.000_01 }
}

// α is `alpha` times 10 to the power `dropped_digits`. This only looks at the float's exponent, so
// α may double, which adds 0.3 of a digit, between passing the cutoff and being noticed.
pub inline fn Cutoff.is_passed_by(self, alpha: F64, dropped_digits: F64) -> Bool {
  dropped_digits + F64(Int(alpha.bits() >> 52) - 1023) * log_of_2 > @alpha_digits
}

// Returns the same length in binary digits.
pub fn Cutoff.alpha_bits(self) -> F64 { @alpha_digits / log_of_2 }
