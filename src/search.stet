// Finds the numbers of squares to list from a range, on all cores.
//
// To find the cruelest, the numbers with the highest ceilings go first, and the last of the leaders
// among them sets a bar. After that, a wheel is only turned if its ceiling reaches the bar.
import ./ceiling { Candidate }
import ./estimate { Estimate }
import ./leaders { Leaders }
import ./limits { Limits }
import ./ordering
import ./rising
import ./screening { Precision, Screen, precision_up_to }
import ./sieve { Sieve }
import ./sizes { Magnitude }
import ./squares { Count }

// A range is sieved this much at a time, with a sieve that suits that part of it.
const slab_size = 1 << 25

// This many candidates keep all the lanes busy.
const batch_room = 1 << 16

// The first round turns this many wheels for each number that's wanted. Any fewer would set a low
// bar. If that's a large part of the range, it's quicker to turn them all.
const first_round_factor = 12
const least_first_round = 512

// The first round's lowest ceiling is chosen by sieving one number in this many.
const sample_ratio = 16

// Which numbers a search lists, of those within the limits, and in what order.
pub data Listing { is_records_only: Bool = false, is_rising: Bool = false }

// What a setter asks for: a range, with both its ends, and which of its numbers to list.
pub data Query {
  first: Count,
  last: Count,
  wanted: Count,
  screen: Screen,
  listing: Listing = Listing {},
}

// Returns the numbers to list, in order. Their estimates are good enough to solve by, but a rough
// one can be off by several digits.
pub fn find_numbers(query: Query) -> List<Estimate> {
  Query { first, wanted, screen, listing, .. } = query

  // A search that can never have enough would otherwise go on to the end of a huge range.
  last = min(query.last, screen.limits.largest_count())
  if first > last or is_all_too_short(first, last, screen.limits) { return [] }

  match (listing.is_records_only, listing.is_rising) {
    (false, false) => cruelest(first, last, wanted, screen)
    (false, true) => rising.smallest(first, last, wanted, screen, slab_size)
    (true, true) => rising.record_holders(first, last, wanted, screen, slab_size)
    (true, false) => {
      // Each record holder is crueler than those before it, so all of them have to be found.
      var holders = rising.record_holders(first, last, Int.max_value(), screen, slab_size)
      holders.reverse()
      holders.truncate(wanted)
      holders
    }
  }
}

// Returns the same numbers, after refining each estimate that leaves its answer's length in doubt.
pub fn find_numbers_and_lengths(query: Query) -> List<Estimate> {
  var found = find_numbers(query)
  question = query.screen.limits.question
  ordering.refine(
    edit found,
    query.screen.cores,
    (all, at) => all[at].fewest_digits(question) != all[at].most_digits(question),
  )
  found
}

fn is_all_too_short(first: Count, last: Count, limits: Limits) -> Bool {
  limits.has_min() and Sieve.up_to(last).rules_out(first, last, limits.least_magnitude())
}

// Returns the wanted number of the cruelest from `first` to `last` inclusive, with the worst first,
// or all of them if there are fewer. Perfect squares are left out, and so are the numbers outside
// the limits. Their estimates may be rough.
fn cruelest(first: Count, last: Count, wanted: Count, screen: Screen) -> List<Estimate> {
  require first <= last

  size = last - first + 1
  is_selective = size / 4 / first_round_factor >= wanted
  leaders = if is_selective or screen.limits.has_min() {
    leaders_by_slabs(first, last, wanted, screen, slab_size)
  } else {
    // If most of the range is wanted, most of it would be too close to call.
    screen.leaders_among(wanted, size, offset => Candidate { count: first + offset }, :fine)
  }

  ordering.winners(take leaders.estimates, wanted, screen.cores)
}

// What a search for the cruelest carries from one round to the next.
type Tournament { screen: Screen, precision: Precision, leaders: Leaders }

// A stretch of the range, with the sieve that suits it.
type Slab { first: Count, last: Count, sieve: Sieve }

fn leaders_by_slabs(
  first: Count,
  last: Count,
  wanted: Count,
  screen: Screen,
  slab: Count,
) -> Leaders {
  // Each number is in a slab that's searched.
  claim every count in first..last + 1 {
    any Tournament.search_slab(_, bottom, top) returned _ { bottom <= count <= top }
  }

  precision = precision_up_to(last)
  var tournament = Tournament { screen, precision, leaders: Leaders { wanted } }, top = last
  while top >= first {
    bottom = max(first, top - slab + 1)
    tournament.search_slab(bottom, top)
    top = bottom - 1
  }

  take tournament.leaders
}

fn Tournament.search_slab(edit self, first: Count, last: Count) {
  // Between them, the rounds cover every ceiling.
  claim every height: Magnitude {
    if 0.0 <= height < F64.infinity() {
      any Tournament.run_round(_, searched, low, high) returned _ {
        searched.first == first and searched.last == last and low <= height < high
      }
    }
  }

  slab = Slab { first, last, sieve: Sieve.up_to(last) }
  var high = F64.infinity()
  if @leaders.estimates.size < @leaders.wanted {
    wanted = min(@leaders.wanted, last - first + 1)
    quota = max(max(least_first_round, first_round_factor * wanted), (last - first) / 8192)
    high = slab.ceiling_of_top(quota, @screen.limits.least_magnitude())
    @run_round(slab, high, F64.infinity())
  }

  @run_round(slab, 0.0, high)
}

// Turns the wheels whose ceilings are at least `lowest` and below `high`, unless they're below the
// bar. An upper limit on digits can hold that down, and then most of a slab may be candidates. So
// they're taken in batches, each of which may raise the bar for the next.
fn Tournament.run_round(edit self, slab: Slab, lowest: Magnitude, high: Magnitude) {
  // Each number's batch asks for every one of those ceilings that reaches the bar.
  claim every count in slab.first..slab.last + 1 {
    any Tournament.least_useful_ceiling(_) returned bar {
      every height: Magnitude {
        if lowest <= height < high and bar <= height {
          any Sieve.find(_, bottom, top, from, to) returned _ {
            bottom <= count <= top and from <= height < to
          }
        }
      }
    }
  }

  var top = slab.last
  while top >= slab.first {
    low = max(lowest, @least_useful_ceiling())
    if low >= high { return }

    // The leaders are sorted after each batch, so if they're many, it has to be larger.
    room = max(batch_room, 4 * @leaders.estimates.size)
    bottom = top - slab.sieve.batch_size(slab.first, top, low, room) + 1
    @compete(slab.sieve.find(bottom, top, low, high))
    top = bottom - 1
  }
}

// A number whose ceiling is below this is too short, or milder than as many leaders as are wanted.
fn Tournament.least_useful_ceiling(self) -> Magnitude {
  claim result == F64(@screen.limits.min_digits - 1)
    or @leaders.estimates.count(leader => result <= leader.least()) >= @leaders.wanted

  max(@leaders.bar(), @screen.limits.least_magnitude())
}

fn Tournament.compete(edit self, take candidates: List<Candidate>) {
  // If each lane has only a few wheels to turn, the longest should start first.
  if candidates.size < 8 * least_first_round { candidates.sort_by(candidate => -candidate.ceiling) }
  found = @screen.leaders_among(@leaders.wanted, candidates.size, at => candidates[at], @precision)
  @leaders.estimates.append(take found.estimates)
  @leaders.thin()
}

// Returns a ceiling that about `quota` of the numbers reach, or `lowest` if that's higher. A poor
// guess only costs time.
fn Slab.ceiling_of_top(self, quota: Count, lowest: Magnitude) -> Magnitude {
  require lowest >= 0.0
  claim not result.is_nan()

  if quota > @last - @first { return lowest }
  sample_first = @last - (@last - @first) / sample_ratio
  var low = F64(@last).sqrt() * F64(@last).ln() / 2.0
  while low > max(lowest, 1.0) {
    var sample = @sieve.find(sample_first, @last, low, F64.infinity())
    if sample.size > quota / sample_ratio {
      sample.sort_by(candidate => -candidate.ceiling)
      return sample[quota / sample_ratio].ceiling
    }

    low *= 0.85
  }

  lowest
}
