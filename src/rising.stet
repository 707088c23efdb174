// Goes up through a range a slab at a time, so that a search can stop as soon as it has enough.
import ./ceiling { Candidate }
import ./estimate { Estimate }
import ./limits { Limits }
import ./screening { Contest, precision_up_to }
import ./sieve { Sieve }
import ./squares { Count, Squares }

// A search may have enough early in a batch, and then the rest is wasted. So batches are small.
const batch_room = 1 << 13

// Returns the wanted number of the smallest numbers within the limits, in rising order, or all of
// them if there are fewer. Their estimates may be rough.
pub fn smallest(first: Count, last: Count, contest: Contest, slab: Count) -> List<Estimate> {
  var kept = List<Estimate>(), done = first - 1
  while done < last and kept.size < contest.wanted {
    // One wheel can take seconds, so slabs start small. They only hold more numbers than are still
    // needed once numbers have been left out.
    (seen, needed) = (done - first + 1, contest.wanted - kept.size)
    size = min(seen + 1, max(needed, seen - kept.size))
    end = done + min(min(size, slab), last - done)
    (candidates, top) = batch_reaching(contest.limits.least_magnitude(), done + 1, end)
    kept.append(contest.all_among(candidates, precision_up_to(top)))
    done = top
  }

  kept.truncate(contest.wanted)
  kept
}

// The same, for the record holders within the limits.
//
// An answer that's too short can't beat one that's long enough, so its record can be ignored. One
// that's too long ends the search, since only longer ones could beat it.
pub fn record_holders(first: Count, last: Count, contest: Contest, slab: Count) -> List<Estimate> {
  capped = Contest { ..contest, limits: Limits { ..contest.limits, min_digits: 1 } }
  var holders = List<Estimate>(), done = first - 1
  while done < last {
    // A slab is no larger than the stretch that set the record, so few of its ceilings reach that.
    end = done + min(min(done - first + 2, slab), last - done)
    bar = holders.last()?.least() else contest.limits.least_magnitude()
    var (candidates, top) = batch_reaching(bar, done + 1, end)
    candidates.retain(candidate => Squares.of(candidate.count) is not none)
    candidates.sort_by_int(candidate => candidate.count)
    found = capped.all_among(candidates, precision_up_to(top))
    short_enough = Map.of(found, estimate => (estimate.squares.count, estimate))
    for candidate in candidates {
      challenger = short_enough.get(candidate.count) else return holders
      if holders.last() is some(holder) and not beats(challenger, holder) { continue }
      if contest.limits.admit(challenger) { holders.push(challenger) }
      if holders.size == contest.wanted { return holders }
    }

    done = top
  }

  holders
}

// A contest gives a tie to the smaller number, so the challenger only wins with a larger answer.
fn beats(challenger: Estimate, holder: Estimate) -> Bool {
  require holder.squares.count < challenger.squares.count

  if challenger.most() < holder.least() { return false }
  if challenger.least() > holder.most() { return true }
  Contest { wanted: 1, cores: 1 }.winners([holder, challenger])[0].squares == challenger.squares
}

// Returns the candidates from `first` on, and the last number that they cover. That's short of
// `last` if there would be too many to hold.
fn batch_reaching(bar: F64, first: Count, last: Count) -> (List<Candidate>, Count) {
  sieve = Sieve.up_to(last)
  top = first - 1 + sieve.batch_size(first, last, bar, batch_room)
  (sieve.find(first, top, bar, F64.infinity()), top)
}
