// Finds the cruelest numbers of squares in a range, on all cores.
//
// The numbers with the highest ceilings go first, and the last of the leaders among them sets a
// bar. After that, a wheel is only turned if its ceiling reaches the bar.
import parallel
import ./estimate { Estimate }
import ./lanes
import ./sieve { Candidate, Sieve }
import ./squares { Count }

// There are many more parts than cores, since some parts take much longer than others.
const part_count = 64

// A range is sieved this much at a time, so that its candidates needn't all be held in memory.
const slab_size = 1 << 25

// The first round turns this many wheels for each number that's wanted. Any fewer would set a low
// bar. If that's a large part of the range, it's quicker to turn them all.
const first_round_factor = 12
const least_first_round = 512

// The first round's lowest ceiling is chosen by sieving one number in this many.
const sample_ratio = 16

// Returns the `wanted` cruelest numbers from `first` to `last` inclusive, with the worst first, or
// all of them if there are fewer. Perfect squares are left out.
pub fn cruelest(first: Count, last: Count, wanted: Count) -> List<Estimate> {
  require first <= last

  size = last - first + 1
  if size / 4 < least_first_round or size / 4 / first_round_factor < wanted {
    return cruelest_among(size, offset => first + offset, wanted)
  }

  cruelest_by_slabs(first, last, wanted, slab_size)
}

fn cruelest_by_slabs(first: Count, last: Count, wanted: Count, slab: Count) -> List<Estimate> {
  var leaders = List<Estimate>(), top = last
  while top >= first {
    bottom = max(first, top - slab + 1)
    search_slab(edit leaders, bottom, top, wanted)
    top = bottom - 1
  }

  leaders
}

fn search_slab(edit leaders: List<Estimate>, first: Count, last: Count, wanted: Count) {
  sieve = Sieve.up_to(last)
  var high = F64.infinity()
  if leaders.size < wanted {
    quota = max(max(least_first_round, first_round_factor * wanted), (last - first) / 8192)
    high = ceiling_of_top(sieve, first, last, quota)
    compete(edit leaders, sieve.find(first, last, high, F64.infinity()), wanted)
  }

  bar = if leaders.size < wanted { 0.0 } else { leaders[wanted - 1].magnitude }
  if bar < high {
    compete(edit leaders, sieve.find(first, last, bar, high), wanted)
  }
}

// Returns a ceiling that about `quota` of the numbers reach. A poor guess only costs time.
fn ceiling_of_top(sieve: Sieve, first: Count, last: Count, quota: Count) -> F64 {
  sample_first = last - (last - first) / sample_ratio
  var low = F64(last).sqrt() * F64(last).ln() / 2.0
  while low > 1.0 {
    var sample = sieve.find(sample_first, last, low, F64.infinity())
    if sample.size > quota / sample_ratio {
      sample.sort_by(candidate => -candidate.ceiling)
      return sample[quota / sample_ratio].ceiling
    }

    low *= 0.85
  }

  0.0
}

fn compete(edit leaders: List<Estimate>, candidates: [Candidate], wanted: Count) {
  leaders.append(cruelest_among(candidates.size, at => candidates[at].count, wanted))
  keep_cruelest(edit leaders, wanted)
}

// Turns the wheel of each of the `size` numbers that `count_at` gives.
fn cruelest_among(size: Int, count_at: pure fn(Int) -> Count, wanted: Count) -> List<Estimate> {
  part_size = max(size.ceil_div(part_count), 1)
  var leaders = parallel
    .filled_by(size.ceil_div(part_size), part => {
      start = part * part_size
      cruelest_in_part(min(part_size, size - start), at => count_at(start + at), wanted)
    })
    .flatten()

  keep_cruelest(edit leaders, wanted)
  leaders
}

// Its memory depends on `wanted`, and not on the size of the part.
fn cruelest_in_part(size: Int, count_at: fn(Int) -> Count, wanted: Count) -> List<Estimate> {
  var leaders = List<Estimate>()
  lanes.estimate_each(size, count_at, found => {
    leaders.push(found)
    if leaders.size / 2 >= wanted { keep_cruelest(edit leaders, wanted) }
  })

  keep_cruelest(edit leaders, wanted)
  leaders
}

fn keep_cruelest(edit leaders: List<Estimate>, wanted: Count) {
  leaders.sort_by(leader => (-leader.magnitude, leader.squares.count))
  leaders.truncate(min(wanted, leaders.size))
}
