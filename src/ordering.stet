// Puts numbers in the order of their exact answers, looking no closer than it has to.
import ./ceiling { Candidate }
import ./estimate { Estimate }
import ./leaders { sort_worst_first }
import ./screening { Screen }
import ./squares { Count }
import ./ties

// Returns the `wanted` cruelest, in their true order. Any two that are too close to call are
// estimated again, and if they're still too close, their exact answers decide. Close calls have to
// be between neighbors, as they are among thinned leaders.
pub fn winners(take estimates: List<Estimate>, wanted: Count, cores: Count) -> List<Estimate> {
  refine(edit estimates, cores, (all, at) => is_close_call(all, at) or is_close_call(all, at + 1))
  sort_worst_first(edit estimates)

  var start = 0
  while start < min(wanted, estimates.size) {
    var end = start + 1
    while is_close_call(estimates, end) { end += 1 }
    if end - start > 1 { ties.settle(edit estimates[start..end]) }
    start = end
  }

  estimates.truncate(wanted)
  estimates
}

// A tie goes to the smaller number, so the challenger only wins with a larger answer.
pub fn beats(challenger: Estimate, holder: Estimate) -> Bool {
  require holder.squares.count < challenger.squares.count

  if challenger.most() < holder.least() { return false }
  if challenger.least() > holder.most() { return true }
  winners([holder, challenger], wanted: 1, cores: 1)[0].squares == challenger.squares
}

fn is_close_call(estimates: [Estimate], at: Int) -> Bool {
  0 < at < estimates.size and estimates[at].most() >= estimates[at - 1].least()
}

// Replaces the rough estimates at the chosen places with fine ones for the same numbers.
pub fn refine(edit estimates: [Estimate], cores: Count, is_chosen: fn([Estimate], Int) -> Bool) {
  var places = List<Int>()
  for at, estimate in estimates {
    if estimate.is_rough() and is_chosen(estimates, at) { places.push(at) }
  }

  if places.is_empty() { return }
  candidates = places.map(place => Candidate { count: estimates[place].squares.count })
  refined = Screen { cores }.all_among(candidates, :fine)
  places.sort_by_int(place => estimates[place].squares.count)
  for at, fine in refined {
    edit estimate = estimates[places[at]]
    if not estimate.allows(fine.magnitude) {
      panic("a rough estimate is off by more than its error")
    }

    estimate = fine
  }
}
