// Turns the wheels of many numbers on all cores, and keeps the cruelest.
import parallel
import ./ceiling { Candidate }
import ./estimate { Entry, Estimate }
import ./lanes
import ./limits { Limits }
import ./rough
import ./sizes { Cutoff, Magnitude }
import ./squares { Count }
import ./ties

pub type Precision = rough | fine

pub fn precision_up_to(last: Count) -> Precision {
  if last < rough.count_limit { :rough } else { :fine }
}

// A part's last few wheels leave most of its lanes idle, so each core gets only one part, unless
// the parts would be larger than this. Then it gets several, in case one core is slower than
// another.
const large_part = 640
const max_parts_per_core = 16

// Numbers are dealt to the parts this many at a time, so that each gets every remainder by 8.
const full_hand = 8

// How many of the cruelest numbers to keep, and how many cores there are to find them. All of one
// contest's estimates have the same precision, so a close call is always between neighbors. Only
// the numbers within the limits take part.
pub data Contest { wanted: Count, cores: Count, limits: Limits = Limits {} }

// Turns the wheel of each of the `size` numbers that `candidate_at` gives, apart from perfect
// squares. Returns all that may be among the wanted, with the worst first.
pub fn Contest.leaders_among(
  self,
  size: Int,
  candidate_at: pure fn(Int) -> Candidate,
  precision: Precision,
) -> List<Estimate> {
  deal = @deal(size, candidate_at)
  var leaders = parallel
    .filled_by(deal.parts, part => @leaders_in_part(size, candidate_at, part, deal, precision))
    .flatten()
  @keep_leaders(edit leaders)
  leaders
}

// Returns an estimate for every candidate that's within the limits, in rising order.
pub fn Contest.all_among(self, candidates: [Candidate], precision: Precision) -> List<Estimate> {
  everyone = Contest { ..self, wanted: Int.max_value() }
  var found = everyone.leaders_among(candidates.size, at => candidates[at], precision)
  found.sort_by_int(estimate => estimate.squares.count)
  found
}

data Deal { parts: Int, hand: Int }

// A core turns the wheels that are too large for the lanes one after another. So those are spread
// as thinly as they can be, or a few long ones could queue up while other cores are idle.
fn Contest.deal(self, size: Int, candidate_at: fn(Int) -> Candidate) -> Deal {
  for at in 0..size {
    if candidate_at(at).count < lanes.count_limit {
      parts = min(@cores * @parts_per_core(size), size.ceil_div(full_hand))
      return Deal { parts, hand: full_hand }
    }
  }

  Deal { parts: min(@cores * max_parts_per_core, size), hand: 1 }
}

// Each part holds leaders of its own, so if those are many, a part has to be many times larger.
fn Contest.parts_per_core(self, size: Int) -> Int {
  share = size / @cores
  parts = if @wanted > 4 * large_part { share / @wanted / 8 } else { share / large_part }
  parts.clamp(1, max_parts_per_core)
}

// Its memory depends on `wanted`, and not on the size of the part.
fn Contest.leaders_in_part(
  self,
  size: Int,
  candidate_at: fn(Int) -> Candidate,
  part: Int,
  deal: Deal,
  precision: Precision,
) -> List<Estimate> {
  Deal { parts, hand } = deal
  var leaders = List<Estimate>(), bar = 0.0, at = i128(part) * hand
  estimate_each(
    precision,
    @limits.cutoff(),
    () => {
      while at < size {
        candidate = candidate_at(Int(at))
        at += if Int(at) % hand == hand - 1 { (parts - 1) * hand + 1 } else { 1 }
        if Entry.of(candidate) is some(entry) { return entry }
      }

      none
    },
    found => {
      if found.most() < bar or not @limits.admit(found) { return }
      leaders.push(found)
      if leaders.size / 2 > @wanted {
        @keep_leaders(edit leaders)
        bar = @bar(leaders)
      }
    },
  )

  @keep_leaders(edit leaders)
  leaders
}

fn estimate_each(precision: Precision, cutoff: Cutoff, next: fn() -> Entry?, found: fn(Estimate)) {
  match precision {
    :rough => rough.estimate_each(next, found, cutoff)
    :fine => lanes.estimate_each(next, found, cutoff)
  }
}

// Sorts the estimates, and drops those that can't be among the wanted.
pub fn Contest.keep_leaders(self, edit leaders: List<Estimate>) {
  // An estimate is only dropped if all of its error is below all of enough others'.
  claim every entrant in old leaders {
    (any leader in leaders { identical(leader, entrant) })
      or (old leaders).count(other => entrant.most() < other.least()) >= @wanted
  }

  sort(edit leaders)
  if leaders.size <= @wanted { return }
  bar = @bar(leaders)
  prove every entrant in leaders {
    if entrant.most() < bar {
      leaders.count(other => entrant.most() < other.least()) >= @wanted
    }
  } by {
    prove leaders[..@wanted].count(other => entrant.most() < other.least()) == @wanted
  }

  leaders.retain(leader => not (leader.most() < bar))
}

// Returns a magnitude that every wanted number reaches. It's highest if the leaders are sorted.
pub fn Contest.bar(self, leaders: [Estimate]) -> Magnitude {
  claim if leaders.size < @wanted {
    result == 0.0
  } else {
    every at in 0..@wanted { result <= leaders[at].least() }
  }

  if leaders.size < @wanted { return 0.0 }
  var bar = F64.infinity()
  for at in 0..@wanted {
    invariant not bar.is_nan() and every earlier in 0..at { bar <= leaders[earlier].least() }

    least = leaders[at].least()
    if least.is_nan() { panic("a magnitude should be a number") }
    if least < bar { bar = least }
  }

  bar
}

// Returns just the wanted, in their true order. Any two that are too close to call are estimated
// again, and if they're still too close, their exact answers decide.
pub fn Contest.winners(self, take leaders: List<Estimate>) -> List<Estimate> {
  @refine(edit leaders, (all, at) => is_close_call(all, at) or is_close_call(all, at + 1))
  sort(edit leaders)

  var start = 0
  while start < min(@wanted, leaders.size) {
    var end = start + 1
    while is_close_call(leaders, end) { end += 1 }
    if end - start > 1 { ties.settle(edit leaders[start..end]) }
    start = end
  }

  leaders.truncate(@wanted)
  leaders
}

fn is_close_call(leaders: [Estimate], at: Int) -> Bool {
  0 < at < leaders.size and leaders[at].most() >= leaders[at - 1].least()
}

// Replaces the rough estimates at the chosen places with fine ones for the same numbers.
pub fn Contest.refine(self, edit leaders: [Estimate], is_chosen: fn([Estimate], Int) -> Bool) {
  var places = List<Int>()
  for at, leader in leaders {
    if leader.is_rough() and is_chosen(leaders, at) { places.push(at) }
  }

  if places.is_empty() { return }
  everyone = Contest { wanted: Int.max_value(), cores: @cores }
  var fine = everyone.leaders_among(
    places.size,
    at => Candidate { count: leaders[places[at]].squares.count },
    :fine,
  )
  fine.sort_by_int(estimate => estimate.squares.count)
  places.sort_by_int(place => leaders[place].squares.count)
  for at, estimate in fine {
    edit leader = leaders[places[at]]
    if not leader.allows(estimate.magnitude) {
      panic("a rough estimate is off by more than its error")
    }

    leader = estimate
  }
}

fn sort(edit leaders: [Estimate]) {
  leaders.sort_by(leader => (-leader.magnitude, leader.squares.count))
}
