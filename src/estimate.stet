// Estimates how large an answer is, by following the chakravala with α as a float.
import ./ceiling { Candidate }
import ./chakravala { Hinge, Wheel }
import ./question { Question }
import ./sizes { Cutoff, Magnitude }
import ./squares { Squares }

// α soon outgrows a float, so this power of ten is divided out whenever α passes it.
const rescale_digits = 100.0
const rescale_limit = 1e100

// With α in double precision, a magnitude is off by less than this part of itself.
const fine_error = 1e-12

// `magnitude` is the base-10 logarithm of the number of penguins marching, give or take `error`.
// `needs_squaring` says that the solution is the square of the least unit, and not that unit
// itself.
pub data Estimate { squares: Squares, magnitude: Magnitude, error: F64, needs_squaring: Bool }

// A number whose wheel is to be turned, and a magnitude that its answer is known to be below.
pub data Entry { squares: Squares, ceiling: Magnitude = F64.infinity() }

// An estimate that's under way. The wheel's α is `alpha` times 10 to the power `dropped_digits`.
pub data Progress { wheel: Wheel, ceiling: Magnitude, alpha: F64 = 1.0, dropped_digits: F64 = 0.0 }

pub fn Estimate.of(squares: Squares) -> Estimate {
  Entry { squares }.start().finish() else panic("a wheel with no cutoff should finish")
}

// Returns none for a perfect square, which has no wheel.
pub fn Entry.of(candidate: Candidate) -> Entry? {
  Entry { squares: try Squares.of(candidate.count), ceiling: candidate.ceiling }
}

pub fn Entry.start(self) -> Progress { Progress { wheel: Wheel(@squares), ceiling: @ceiling } }

// Turns the wheel the rest of the way, or returns none as soon as α is past the cutoff. Skipping
// numbers is only sound if no answer reaches its ceiling, so that's checked here for each estimate.
pub fn Progress.finish(
  self,
  cutoff: Cutoff = Cutoff {},
  relative_error: F64 = fine_error,
) -> Estimate? {
  claim if result is some(found) { found.least() < @ceiling and found.squares == @wheel.squares }

  var middle = copy self
  hinge = match middle.turn(Int.max_value(), cutoff) {
    :middle(reached) => reached
    :past_cutoff => return none
    :out_of_turns => panic("no cycle is that long")
  }

  (squares, k) = (@wheel.squares, F64(middle.wheel.k))
  root = F64(squares.count).sqrt()
  log_alpha = middle.dropped_digits + middle.alpha.log10()
  log_unit = 2.0 * log_alpha + ((F64(hinge.p) + F64(hinge.q) * root) / (k * k)).log10()
  needs_squaring = hinge.needs_squaring(squares)
  log_solution = if needs_squaring { 2.0 * log_unit } else { log_unit }
  magnitude = log_marchers(log_solution)
  found = Estimate { squares, magnitude, error: relative_error * (magnitude + 1.0), needs_squaring }
  if not (found.least() < @ceiling) { panic("an answer reaches its ceiling") }
  found
}

// Why a wheel isn't turning any more. In the middle of its cycle, it stays put.
pub type Halt = middle(Hinge) | past_cutoff | out_of_turns

// Makes up to this many turns.
pub inline fn Progress.turn(edit self, turns: Int, cutoff: Cutoff) -> Halt {
  root = F64(@wheel.squares.count).sqrt()
  var turns_left = turns
  while not cutoff.is_passed_by(@alpha, @dropped_digits) {
    if turns_left <= 0 { return :out_of_turns }
    turns_left -= 1
    k = F64(@wheel.k)
    if @wheel.turn() is some(hinge) { return :middle(hinge) }
    @alpha *= (F64(@wheel.m) + root) / k
    rescale(edit @alpha, edit @dropped_digits)
  }

  :past_cutoff
}

// Leaves room for α to grow by a factor of 10^208.
pub fn rescale(edit alpha: F64, edit dropped_digits: F64) {
  while alpha > rescale_limit {
    alpha /= rescale_limit
    dropped_digits += rescale_digits
  }
}

// This can be off by one for an answer that's very close to a power of ten.
pub fn Estimate.digits(self, question: Question) -> Int { answer_digits(@magnitude, question) }

pub fn Estimate.fewest_digits(self, question: Question) -> Int { answer_digits(@least(), question) }

pub fn Estimate.most_digits(self, question: Question) -> Int { answer_digits(@most(), question) }

fn answer_digits(marchers_magnitude: Magnitude, question: Question) -> Int {
  match question {
    :marchers => digits_at(marchers_magnitude)
    :great_square => digits_at(with_king(marchers_magnitude))
  }
}

// The king can make a power of ten, as he does with 99 marchers, and then the least error would
// lose a digit. So this adds one and a half, which has the same length as adding one.
fn with_king(magnitude: Magnitude) -> Magnitude {
  if magnitude > 20.0 { magnitude } else { (F64(10).pow(magnitude) + 1.5).log10() }
}

fn digits_at(magnitude: Magnitude) -> Int {
  claim if 0.0 <= magnitude <= 1e15 { F64(result - 1) <= magnitude < F64(result - 1) + 1.0 }

  (magnitude.floor().to_int() else panic("a magnitude should be finite")) + 1
}

pub fn Estimate.is_rough(self) -> Bool { @error > fine_error * (@magnitude + 1.0) }

pub fn Estimate.least(self) -> Magnitude { @magnitude - @error }

pub fn Estimate.most(self) -> Magnitude { @magnitude + @error }

pub fn Estimate.allows(self, magnitude: Magnitude) -> Bool { @least() <= magnitude <= @most() }

// Returns a little less than the natural logarithm of the least unit.
pub fn Estimate.least_log_unit(self) -> F64 {
  log_solution = @least() * F64(10).ln() / 2.0
  if @needs_squaring { log_solution / 2.0 } else { log_solution }
}

// If u is x + y√N, then 1/u is x - y√N. So N·y² is the square of u · (1 - 1/u²) / 2.
fn log_marchers(log_u: F64) -> Magnitude {
  inverse_square = if log_u > 10.0 { 0.0 } else { F64(10).pow(-2.0 * log_u) }
  2.0 * (log_u + ((1.0 - inverse_square) / 2.0).log10())
}
