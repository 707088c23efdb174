// Goes up through a range a slab at a time, so that a search can stop as soon as it has enough.
import ./ceiling { Candidate }
import ./estimate { Estimate }
import ./lanes
import ./limits { Limits }
import ./lone
import ./ordering { beats }
import ./screening { Screen, precision_up_to }
import ./sieve { Sieve }
import ./sizes { Magnitude }
import ./squares { Count, Squares }

// A search may have enough early in a batch, and then the rest is wasted. So batches are small.
const batch_room = 1 << 13

// Returns the wanted number of the smallest numbers within the limits, in rising order, or all of
// them if there are fewer. Their estimates may be rough.
pub fn smallest(
  first: Count,
  last: Count,
  wanted: Count,
  screen: Screen,
  slab: Count,
) -> List<Estimate> {
  var kept = List<Estimate>(), done = first - 1
  while done < last and kept.size < wanted {
    // One wheel can take seconds, so slabs start small. They only hold more numbers than are still
    // needed once numbers have been left out.
    (seen, needed) = (done - first + 1, wanted - kept.size)
    size = max(min(seen + 1, max(needed, seen - kept.size)), least_slab(done))
    end = done + min(min(size, slab), last - done)
    (candidates, top) = batch_reaching(screen.limits.least_magnitude(), done + 1, end)
    if done < lanes.count_limit {
      kept.append(screen.all_among(candidates, precision_up_to(top)))
    } else {
      judge_in_order(candidates, screen, top, found => {
        if found is some(estimate) { kept.push(estimate) }
        if kept.size < wanted { 0.0 } else { F64.infinity() }
      })
    }

    done = top
  }

  kept.truncate(wanted)
  kept
}

// The same, for the record holders within the limits.
//
// An answer that's too short can't beat one that's long enough, so its record can be ignored. One
// that's too long ends the search, since only longer ones could beat it.
pub fn record_holders(
  first: Count,
  last: Count,
  wanted: Count,
  screen: Screen,
  slab: Count,
) -> List<Estimate> {
  capped = Screen { ..screen, limits: Limits { ..screen.limits, min_digits: 1 } }
  var holders = List<Estimate>(), done = first - 1, bar = screen.limits.least_magnitude()
  while done < last and bar < F64.infinity() {
    // A slab is no larger than the stretch that set the record, so few of its ceilings reach that.
    size = max(done - first + 2, least_slab(done))
    (candidates, top) = batch_reaching(bar, done + 1, done + min(min(size, slab), last - done))
    judge_in_order(candidates, capped, top, found => {
      if found is some(challenger) {
        is_record = holders.last().map(holder => beats(challenger, holder)) else true
        if is_record and screen.limits.admit(challenger) {
          holders.push(challenger)
          bar = challenger.least()
        }
      }

      if found is none or holders.size == wanted { bar = F64.infinity() }
      bar
    })

    done = top
  }

  holders
}

// Wheels that turn alone are dropped as soon as they aren't needed, so a large slab wastes nothing,
// and gives every core one to turn.
fn least_slab(done: Int) -> Count {
  if done < lanes.count_limit { 1 } else { 1 << 16 }
}

// Passes `judge` each candidate's estimate in rising order, or none if it's outside the limits.
// `judge` returns a bar, and candidates whose ceilings are below it are skipped.
fn judge_in_order(
  take candidates: List<Candidate>,
  screen: Screen,
  last: Count,
  judge: fn(Estimate?) -> F64,
) {
  candidates.retain(candidate => Squares.of(candidate.count) is not none)
  candidates.sort_by_int(candidate => candidate.count)
  if candidates.all(candidate => candidate.count >= lanes.count_limit) {
    limits = screen.limits
    return lone.estimate_in_order(candidates, limits.cutoff(), screen.cores, found => {
      judge(if found is some(estimate) and limits.admit(estimate) { estimate } else { none })
    })
  }

  within = screen.all_among(candidates, precision_up_to(last))
  var next = 0, bar = 0.0
  for candidate in candidates {
    is_within = next < within.size and within[next].squares.count == candidate.count
    if candidate.ceiling >= bar {
      bar = judge(if is_within { within[next] } else { none })
    }

    next += Int(is_within)
  }
}

// Returns the candidates from `first` on, and the last number that they cover. That's short of
// `last` if there would be too many to hold.
fn batch_reaching(bar: Magnitude, first: Count, last: Count) -> (List<Candidate>, Count) {
  sieve = Sieve.up_to(last)
  top = first - 1 + sieve.batch_size(first, last, bar, batch_room)
  (sieve.find(first, top, bar, F64.infinity()), top)
}
