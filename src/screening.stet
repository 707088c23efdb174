// Turns the wheels of many numbers on all cores, and keeps all of their estimates or just the
// cruelest.
import parallel
import ./ceiling { Candidate }
import ./dealing { Deal, Places }
import ./estimate { Entry, Estimate }
import ./lanes
import ./leaders { Leaders }
import ./limits { Limits }
import ./rough
import ./squares { Count }

pub type Precision = rough | fine

pub fn precision_up_to(last: Count) -> Precision {
  if last < rough.count_limit { :rough } else { :fine }
}

// Turns wheels on this many cores, and only lets through the numbers within the limits.
pub data Screen { cores: Count, limits: Limits = Limits {} }

// Returns an estimate for every candidate that's within the limits, in rising order.
pub fn Screen.all_among(self, candidates: [Candidate], precision: Precision) -> List<Estimate> {
  deal = Deal(candidates.size, at => candidates[at], @cores)
  var within = parallel
    .filled_by(deal.parts, part => @all_in_part(deal.places(part), candidates, precision))
    .flatten()
  within.sort_by_int(estimate => estimate.squares.count)
  within
}

fn Screen.all_in_part(
  self,
  part: Places,
  candidates: [Candidate],
  precision: Precision,
) -> List<Estimate> {
  var within = List<Estimate>()
  @estimate_each(part, at => candidates[at], precision, found => {
    if @limits.admit(found) { within.push(found) }
  })

  within
}

// Turns the wheel of each of the `size` numbers that `candidate_at` gives, and returns all within
// the limits that may be among the wanted, with the worst first.
pub fn Screen.leaders_among(
  self,
  wanted: Count,
  size: Int,
  candidate_at: pure fn(Int) -> Candidate,
  precision: Precision,
) -> Leaders {
  deal = Deal(size, candidate_at, @cores, dealing.parts_for(size / @cores, wanted))
  estimates = parallel
    .filled_by(deal.parts, part => {
      @leaders_in_part(wanted, deal.places(part), candidate_at, precision)
    })
    .flatten()

  var leaders = Leaders { wanted, estimates }
  leaders.thin()
  leaders
}

// Its memory depends on `wanted`, and not on the size of the part.
fn Screen.leaders_in_part(
  self,
  wanted: Count,
  part: Places,
  candidate_at: fn(Int) -> Candidate,
  precision: Precision,
) -> List<Estimate> {
  var leaders = Leaders { wanted }, bar = 0.0
  @estimate_each(part, candidate_at, precision, found => {
    if found.most() < bar or not @limits.admit(found) { return }
    leaders.estimates.push(found)
    if leaders.estimates.size / 2 > wanted {
      leaders.thin()
      bar = leaders.bar()
    }
  })

  leaders.thin()
  take leaders.estimates
}

// Passes `found` an estimate for each candidate in one part, in the order that they finish. It
// leaves out perfect squares, and the wheels that it gives up on.
fn Screen.estimate_each(
  self,
  part: Places,
  candidate_at: fn(Int) -> Candidate,
  precision: Precision,
  found: fn(Estimate),
) {
  var places = copy part
  cutoff = @limits.cutoff()
  match precision {
    :rough => rough.estimate_each(() => next_entry(edit places, candidate_at), found, cutoff)
    :fine => lanes.estimate_each(() => next_entry(edit places, candidate_at), found, cutoff)
  }
}

fn next_entry(edit places: Places, candidate_at: fn(Int) -> Candidate) -> Entry? {
  while places.next() is some(at) {
    if Entry.of(candidate_at(at)) is some(entry) { return entry }
  }

  none
}
