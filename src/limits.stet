// The setter's limits on how many digits an answer has.
import ./answer { Parade }
import ./estimate { Estimate }
import ./squares { Count }

// Both ends are allowed. The defaults leave out no answer.
pub data Limits { min_digits: Count = 1, max_digits: Count = Int.max_value() }
  where min_digits <= max_digits

// Says whether the answer's true length is within the limits. It's only solved if even a fine
// estimate has a limit within its error.
pub fn Limits.admit(self, estimate: Estimate) -> Bool {
  if @verdict(estimate) is some(is_within) { return is_within }
  fine = if estimate.is_rough() { Estimate.of(estimate.squares) } else { estimate }
  @verdict(fine) else @allow(Parade.find(fine).digits())
}

// Returns none if the estimate is too close to call.
fn Limits.verdict(self, estimate: Estimate) -> Bool? {
  (fewest, most) = (estimate.fewest_digits(), estimate.most_digits())
  if most < @min_digits or fewest > @max_digits { return false }
  if @allow(fewest) and @allow(most) { true } else { none }
}

fn Limits.allow(self, digits: Int) -> Bool { @min_digits <= digits <= @max_digits }

pub fn Limits.has_min(self) -> Bool { @min_digits > 1 }

pub fn Limits.has_max(self) -> Bool { @max_digits < Int.max_value() }

// Returns the magnitude of the least number that has enough digits.
pub fn Limits.least_magnitude(self) -> F64 { F64(@min_digits - 1) }

// N·y² is at least N, so any number of squares above this has too long an answer.
pub fn Limits.largest_count(self) -> Count {
  if @max_digits <= 18 { Int(10).pow(@max_digits) - 1 } else { Int.max_value() }
}

// Returns the length to show for an answer that was admitted. Next to a power of ten, its estimate
// may be just past a limit, and then the limit is its true length.
pub fn Limits.digits_of(self, admitted: Estimate) -> Int {
  admitted.digits().clamp(@min_digits, @max_digits)
}
