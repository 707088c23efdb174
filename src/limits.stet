// The setter's limits on how many digits an answer has.
import ./answer { Parade }
import ./estimate { Estimate }
import ./question { Question }
import ./sizes { Cutoff, Magnitude }
import ./squares { Count }

// Both ends are allowed. The defaults leave out no answer. What's judged is the answer to
// `question`, since the king can add a digit.
pub data Limits {
  min_digits: Count = 1,
  max_digits: Count = Int.max_value(),
  question: Question = :marchers,
} where min_digits <= max_digits

spec fn Limits.include(self, digits: Int) -> Bool { @min_digits <= digits <= @max_digits }

// The decision is right for every length that the estimate allows.
spec fn Limits.agree(self, estimate: Estimate, is_within: Bool) -> Bool {
  every digits in estimate.fewest_digits(@question)..estimate.most_digits(@question) + 1 {
    is_within == @include(digits)
  }
}

// The estimate allows lengths on both sides of a limit.
spec fn Limits.are_near(self, estimate: Estimate) -> Bool {
  (fewest, most) = (estimate.fewest_digits(@question), estimate.most_digits(@question))
  fewest < @min_digits <= most or fewest <= @max_digits < most
}

// Says whether the answer's true length is within the limits. It's only solved if even a fine
// estimate has a limit within its error.
pub fn Limits.admit(self, estimate: Estimate) -> Bool {
  claim @agree(estimate, result)
    or (any Estimate.of(_) returned fine {
      fine.squares == estimate.squares and @agree(fine, result)
    })
    or any Parade.find(solved, asked) returned parade {
      solved.squares == estimate.squares
        and asked == @question
        and result == @include(parade.digits())
    }

  claim before Parade.find(fine, _) { @are_near(estimate) and @are_near(fine) }

  if @verdict(estimate) is some(is_within) { return is_within }
  fine = if estimate.is_rough() { Estimate.of(estimate.squares) } else { estimate }
  @verdict(fine) else @allow(Parade.find(fine, @question).digits())
}

// Returns none if the estimate is too close to call.
fn Limits.verdict(self, estimate: Estimate) -> Bool? {
  claim if result is some(is_within) { @agree(estimate, is_within) }

  (fewest, most) = (estimate.fewest_digits(@question), estimate.most_digits(@question))
  if most < @min_digits or fewest > @max_digits { return false }
  if @allow(fewest) and @allow(most) { true } else { none }
}

fn Limits.allow(self, digits: Int) -> Bool { @min_digits <= digits <= @max_digits }

// Says when to give up on a wheel whose answer is too long. Near 2^63, the rest of its turns can
// take most of a minute.
pub fn Limits.cutoff(self) -> Cutoff { Cutoff.for_answers_over(@max_digits) }

pub fn Limits.has_min(self) -> Bool { @min_digits > 1 }

// Returns the magnitude of the least number that has enough digits. It's only for comparing with
// ceilings, which allow for the king, and not with estimates, which don't.
pub fn Limits.least_magnitude(self) -> Magnitude { F64(@min_digits - 1) }

// N·y² is at least N, so any number of squares above this has too long an answer.
pub fn Limits.largest_count(self) -> Count {
  claim result == Int.max_value() or result + 1 == Int(10).power(@max_digits)

  if @max_digits <= 18 { Int(10).pow(@max_digits) - 1 } else { Int.max_value() }
}

// Returns the length to show for an answer that was admitted. Next to a power of ten, its estimate
// may be just past a limit, and then the limit is its true length.
pub fn Limits.digits_of(self, admitted: Estimate) -> Int {
  claim @include(result)
    and if @include(admitted.digits(@question)) { result == admitted.digits(@question) }

  admitted.digits(@question).clamp(@min_digits, @max_digits)
}
