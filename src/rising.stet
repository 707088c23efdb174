// Goes up through a range a slab at a time, so that a search can stop as soon as it has enough.
import ./ceiling { Candidate }
import ./estimate { Estimate }
import ./lanes { turns_alone }
import ./limits { Limits }
import ./lone { Ruling }
import ./ordering { beats }
import ./screening { Screen, precision_up_to }
import ./sieve { Sieve }
import ./sizes { Magnitude }
import ./squares { Count, Squares }

// A search may have enough early in a batch, and then the rest is wasted. So batches are small.
const batch_room = 1 << 13

// Wheels that turn alone are dropped as soon as they aren't needed, so a large slab wastes nothing,
// and gives every core one to turn.
const least_lone_slab = 1 << 16

// Returns the wanted number of the smallest numbers within the limits, in rising order, or all of
// them if there are fewer. Their estimates may be rough.
pub fn smallest(
  first: Count,
  last: Count,
  wanted: Count,
  screen: Screen,
  slab: Count,
) -> List<Estimate> {
  bar = screen.limits.least_magnitude()
  var climb = Climb { done: first - 1, last, slab, screen, bar, ends_at_outsider: false }
  var kept = List<Estimate>()
  while not climb.is_over() {
    // One wheel can take seconds, so slabs start small. They only hold more numbers than are still
    // needed once numbers have been left out.
    (seen, needed) = (climb.done - first + 1, wanted - kept.size)
    climb.advance(min(seen + 1, max(needed, seen - kept.size)), estimate => {
      kept.push(estimate)
      if kept.size < wanted { :go_on } else { :stop }
    })
  }

  kept
}

// The same, for the record holders within the limits.
//
// An answer that's too short can't beat one that's long enough, so its record can be ignored. One
// that's too long ends the search, since only longer ones could beat it. So the climb has just the
// upper limit, and the lower one is tried on each new record.
pub fn record_holders(
  first: Count,
  last: Count,
  wanted: Count,
  screen: Screen,
  slab: Count,
) -> List<Estimate> {
  capped = Screen { ..screen, limits: Limits { ..screen.limits, min_digits: 1 } }
  bar = screen.limits.least_magnitude()
  var climb = Climb { done: first - 1, last, slab, screen: capped, bar, ends_at_outsider: true }
  var holders = List<Estimate>()
  while not climb.is_over() {
    // A slab is no larger than the stretch that set the record, so few of its ceilings reach that.
    climb.advance(climb.done - first + 2, challenger => {
      is_record = holders.last().map(holder => beats(challenger, holder)) else true
      if not (is_record and screen.limits.admit(challenger)) { return :go_on }
      holders.push(challenger)
      if holders.size < wanted { :raise_bar(challenger.least()) } else { :stop }
    })
  }

  holders
}

// A way up a range, which has dealt with the numbers up to `done`. It may skip any number whose
// ceiling is below the bar. An outsider is a number whose answer is outside the screen's limits.
type Climb {
  done: Int,
  last: Count,
  slab: Count,
  screen: Screen,
  bar: Magnitude,
  ends_at_outsider: Bool,
  has_stopped: Bool = false,
}

fn Climb.is_over(self) -> Bool { @has_stopped or @done >= @last }

// Goes on by about `size` numbers, and shows `judge` the estimates of those within the limits, in
// rising order.
//
// A batch with even one wheel for the lanes goes to them whole. Cutting it in two would be slower,
// since stints cost more than they save where a cutoff soon stops the wheels.
fn Climb.advance(edit self, size: Count, judge: fn(Estimate) -> Ruling) {
  candidates = @next_batch(if turns_alone(@done + 1) { max(size, least_lone_slab) } else { size })
  if candidates.all(candidate => turns_alone(candidate.count)) {
    @judge_alone(candidates, judge)
  } else {
    @judge_in_lanes(candidates, judge)
  }
}

// Moves past up to `size` numbers, and returns those that reach the bar. It takes fewer if there
// would be too many to hold.
fn Climb.next_batch(edit self, size: Count) -> List<Candidate> {
  (first, end) = (@done + 1, @done + min(min(size, @slab), @last - @done))
  sieve = Sieve.up_to(end)
  @done += sieve.batch_size(first, end, @bar, batch_room)
  sieve.find(first, @done, @bar, F64.infinity())
}

// The lanes finish the whole batch before any of it is judged.
fn Climb.judge_in_lanes(edit self, candidates: [Candidate], judge: fn(Estimate) -> Ruling) {
  within = @screen.all_among(candidates, precision_up_to(@done))
  outsider = if @ends_at_outsider { first_left_out(candidates, within) } else { none }
  for estimate in within {
    if @has_stopped or (outsider is some(count) and count < estimate.squares.count) { break }
    @follow(judge(estimate))
  }

  if outsider is not none { @follow(:stop) }
}

// Returns the smallest candidate that has no estimate, apart from perfect squares.
fn first_left_out(candidates: [Candidate], estimates: [Estimate]) -> Count? {
  estimated = Set.of(estimates.map(estimate => estimate.squares.count))
  candidates
    .map(candidate => candidate.count)
    .filter(count => not estimated.has(count) and Squares.of(count) is not none)
    .min()
}

fn Climb.judge_alone(edit self, take candidates: List<Candidate>, judge: fn(Estimate) -> Ruling) {
  Screen { cores, limits } = @screen
  candidates.sort_by_int(candidate => candidate.count)
  lone.estimate_in_order(candidates, limits.cutoff(), cores, found => {
    ruling: Ruling = match found {
      some(estimate) if limits.admit(estimate) => judge(estimate)
      else => if @ends_at_outsider { :stop } else { :go_on }
    }

    @follow(ruling)
    ruling
  })
}

fn Climb.follow(edit self, ruling: Ruling) {
  match ruling {
    :go_on => {}
    :raise_bar(bar) => @bar = bar
    :stop => @has_stopped = true
  }
}
