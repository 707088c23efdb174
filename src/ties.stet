// Orders the numbers whose estimates are too close to call, by their exact answers.
import parallel
import ./answer { Parade }
import ./estimate { Estimate }
import ./squares { Count }

// Two solutions in one field differ by a factor of at least φ², so their answers differ by φ⁴.
const least_gap_in_field = 0.8

// Puts the cruelest first. If two have the very same answer, the smaller number comes first.
pub fn settle(edit close: [Estimate]) {
  close.sort_by(estimate => estimate.squares.count)
  if close[1..].all(estimate => is_sure_tie(estimate, close[0])) { return }

  var solved = parallel.map(close, estimate => (estimate, Parade.find(estimate, :marchers)))
  solved.sort_with((a, b) => a.1.outnumbers(b.1))
  for at, (estimate, _) in solved { close[at] = estimate }
}

// N and 4N often have the same answer, which may be far too long to work out just for a ranking.
fn is_sure_tie(a: Estimate, b: Estimate) -> Bool {
  spread = max(a.most(), b.most()) - min(a.least(), b.least())
  spread < least_gap_in_field and share_a_field(a.squares.count, b.squares.count)
}

// Says whether one number's square root is a rational multiple of the other's.
fn share_a_field(a: Count, b: Count) -> Bool {
  common = a.gcd(b)
  [a / common, b / common].all(part => part.isqrt() * part.isqrt() == part)
}
