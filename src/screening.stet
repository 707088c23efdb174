// Turns the wheels of many numbers on all cores, and keeps the cruelest.
import parallel
import ./ceiling { Candidate }
import ./dealing { Deal, Places }
import ./estimate { Entry, Estimate }
import ./lanes
import ./limits { Limits }
import ./rough
import ./sizes { Magnitude }
import ./squares { Count }
import ./ties

pub type Precision = rough | fine

pub fn precision_up_to(last: Count) -> Precision {
  if last < rough.count_limit { :rough } else { :fine }
}

// Turns wheels on this many cores, and only lets through the numbers within the limits.
pub data Screen { cores: Count, limits: Limits = Limits {} }

// Returns an estimate for every candidate that's within the limits, in rising order.
pub fn Screen.all_among(self, candidates: [Candidate], precision: Precision) -> List<Estimate> {
  deal = Deal(candidates.size, at => candidates[at], @cores)
  var within = parallel
    .filled_by(deal.parts, part => @all_in_part(deal.places(part), candidates, precision))
    .flatten()
  within.sort_by_int(estimate => estimate.squares.count)
  within
}

fn Screen.all_in_part(
  self,
  places: Places,
  candidates: [Candidate],
  precision: Precision,
) -> List<Estimate> {
  var within = List<Estimate>()
  @estimate_each(places, at => candidates[at], precision, found => {
    if @limits.admit(found) { within.push(found) }
  })

  within
}

// Passes `found` an estimate for each candidate in one part, in the order that they finish. It
// leaves out perfect squares, and the wheels that it gives up on.
fn Screen.estimate_each(
  self,
  part: Places,
  candidate_at: fn(Int) -> Candidate,
  precision: Precision,
  found: fn(Estimate),
) {
  var places = copy part
  cutoff = @limits.cutoff()
  match precision {
    :rough => rough.estimate_each(() => next_entry(edit places, candidate_at), found, cutoff)
    :fine => lanes.estimate_each(() => next_entry(edit places, candidate_at), found, cutoff)
  }
}

fn next_entry(edit places: Places, candidate_at: fn(Int) -> Candidate) -> Entry? {
  while places.next() is some(at) {
    if Entry.of(candidate_at(at)) is some(entry) { return entry }
  }

  none
}

// How many of the cruelest numbers to keep, and how many cores there are to find them. All of one
// contest's estimates have the same precision, so a close call is always between neighbors. Only
// the numbers within the limits take part.
pub data Contest { wanted: Count, cores: Count, limits: Limits = Limits {} }

pub fn Contest.screen(self) -> Screen { Screen { cores: @cores, limits: @limits } }

// Turns the wheel of each of the `size` numbers that `candidate_at` gives, apart from perfect
// squares. Returns all that may be among the wanted, with the worst first.
pub fn Contest.leaders_among(
  self,
  size: Int,
  candidate_at: pure fn(Int) -> Candidate,
  precision: Precision,
) -> List<Estimate> {
  deal = Deal(size, candidate_at, @cores, dealing.parts_for(size / @cores, @wanted))
  var leaders = parallel
    .filled_by(deal.parts, part => @leaders_in_part(deal.places(part), candidate_at, precision))
    .flatten()
  @keep_leaders(edit leaders)
  leaders
}

// Its memory depends on `wanted`, and not on the size of the part.
fn Contest.leaders_in_part(
  self,
  places: Places,
  candidate_at: fn(Int) -> Candidate,
  precision: Precision,
) -> List<Estimate> {
  var leaders = List<Estimate>(), bar = 0.0
  @screen().estimate_each(places, candidate_at, precision, found => {
    if found.most() < bar or not @limits.admit(found) { return }
    leaders.push(found)
    if leaders.size / 2 > @wanted {
      @keep_leaders(edit leaders)
      bar = @bar(leaders)
    }
  })

  @keep_leaders(edit leaders)
  leaders
}

// Sorts the estimates, and drops those that can't be among the wanted.
pub fn Contest.keep_leaders(self, edit leaders: List<Estimate>) {
  // An estimate is only dropped if all of its error is below all of enough others'.
  claim every entrant in old leaders {
    (any leader in leaders { identical(leader, entrant) })
      or (old leaders).count(other => entrant.most() < other.least()) >= @wanted
  }

  sort(edit leaders)
  if leaders.size <= @wanted { return }
  bar = @bar(leaders)
  prove every entrant in leaders {
    if entrant.most() < bar {
      leaders.count(other => entrant.most() < other.least()) >= @wanted
    }
  } by {
    prove leaders[..@wanted].count(other => entrant.most() < other.least()) == @wanted
  }

  leaders.retain(leader => not (leader.most() < bar))
}

// Returns a magnitude that every wanted number reaches. It's highest if the leaders are sorted.
pub fn Contest.bar(self, leaders: [Estimate]) -> Magnitude {
  claim if leaders.size < @wanted {
    result == 0.0
  } else {
    every at in 0..@wanted { result <= leaders[at].least() }
  }

  if leaders.size < @wanted { return 0.0 }
  var bar = F64.infinity()
  for at in 0..@wanted {
    invariant not bar.is_nan() and every earlier in 0..at { bar <= leaders[earlier].least() }

    least = leaders[at].least()
    if least.is_nan() { panic("a magnitude should be a number") }
    if least < bar { bar = least }
  }

  bar
}

// Returns just the wanted, in their true order. Any two that are too close to call are estimated
// again, and if they're still too close, their exact answers decide.
pub fn Contest.winners(self, take leaders: List<Estimate>) -> List<Estimate> {
  @refine(edit leaders, (all, at) => is_close_call(all, at) or is_close_call(all, at + 1))
  sort(edit leaders)

  var start = 0
  while start < min(@wanted, leaders.size) {
    var end = start + 1
    while is_close_call(leaders, end) { end += 1 }
    if end - start > 1 { ties.settle(edit leaders[start..end]) }
    start = end
  }

  leaders.truncate(@wanted)
  leaders
}

fn is_close_call(leaders: [Estimate], at: Int) -> Bool {
  0 < at < leaders.size and leaders[at].most() >= leaders[at - 1].least()
}

// Replaces the rough estimates at the chosen places with fine ones for the same numbers.
pub fn Contest.refine(self, edit leaders: [Estimate], is_chosen: fn([Estimate], Int) -> Bool) {
  var places = List<Int>()
  for at, leader in leaders {
    if leader.is_rough() and is_chosen(leaders, at) { places.push(at) }
  }

  if places.is_empty() { return }
  candidates = places.map(place => Candidate { count: leaders[place].squares.count })
  fine = Screen { cores: @cores }.all_among(candidates, :fine)
  places.sort_by_int(place => leaders[place].squares.count)
  for at, estimate in fine {
    edit leader = leaders[places[at]]
    if not leader.allows(estimate.magnitude) {
      panic("a rough estimate is off by more than its error")
    }

    leader = estimate
  }
}

fn sort(edit leaders: [Estimate]) {
  leaders.sort_by(leader => (-leader.magnitude, leader.squares.count))
}
