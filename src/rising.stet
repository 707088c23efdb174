// Goes up through a range a slab at a time, so that a search can stop as soon as it has enough.
import ./ceiling { Candidate }
import ./estimate { Estimate }
import ./screening { Contest, precision_up_to }
import ./sieve { Sieve }
import ./squares { Count }

// Returns the wanted number of the smallest numbers within the limits, in rising order, or all of
// them if there are fewer. Their estimates may be rough.
pub fn smallest(first: Count, last: Count, contest: Contest, slab: Count) -> List<Estimate> {
  var kept = List<Estimate>(), done = first - 1
  while done < last and kept.size < contest.wanted {
    // One wheel can take seconds, so slabs start small. They only hold more numbers than are still
    // needed once numbers have been left out.
    (seen, needed) = (done - first + 1, contest.wanted - kept.size)
    size = min(seen + 1, max(needed, seen - kept.size))
    top = done + min(min(size, slab), last - done)
    candidates = candidates_reaching(contest.limits.least_magnitude(), done + 1, top)
    kept.append(contest.all_among(candidates, precision_up_to(top)))
    done = top
  }

  kept.truncate(contest.wanted)
  kept
}

fn candidates_reaching(bar: F64, first: Count, last: Count) -> List<Candidate> {
  Sieve.up_to(last).find(first, last, bar, F64.infinity())
}
