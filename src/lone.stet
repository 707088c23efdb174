// Turns the wheels that are too large for the lanes, for a search that may stop at any of them.
//
// One can take most of a minute. So the cores turn the next few side by side, a stint at a time,
// and any that the search no longer needs are dropped after their stint.
import parallel
import ./ceiling { Candidate }
import ./estimate { Entry, Estimate, Progress }
import ./sizes { Cutoff, Magnitude }
import ./squares { Count }

// A stint is this many turns, which take about 2 ms.
const stint = 1 << 17

// A low cutoff stops most wheels too soon to share them out singly. So a whole batch first takes a
// few turns each.
const batch_size = 4096
const first_stint = 256

// A wheel between two of its stints.
type Turning { progress: Progress, has_stopped: Bool = false }

// What a search wants next, once it has judged a number. After the bar is raised, it has no use for
// a number whose ceiling is below that.
pub type Ruling = go_on | raise_bar(Magnitude) | stop

// Passes `judge` each candidate's estimate in order, or none if its α passes the cutoff. Perfect
// squares are left out.
pub fn estimate_in_order(
  candidates: [Candidate],
  cutoff: Cutoff,
  cores: Count,
  judge: fn(Estimate?) -> Ruling,
) {
  var bar = 0.0
  for batch in candidates.chunks(batch_size) {
    entries = batch.filter_map(candidate => Entry.of(candidate))
    var wheels = parallel.map(entries, entry => turned(entry.start(), first_stint, cutoff))
    for at in 0..wheels.size {
      if wheels[at].progress.ceiling < bar { continue }
      while not wheels[at].has_stopped { turn_first_few(edit wheels[at..], bar, cutoff, cores) }
      match judge(wheels[at].progress.finish(cutoff)) {
        :go_on => {}
        :raise_bar(higher) => bar = higher
        :stop => return
      }
    }
  }
}

// Gives each core one of the first wheels that still matter, for a stint.
fn turn_first_few(edit wheels: [Turning], bar: Magnitude, cutoff: Cutoff, cores: Count) {
  var places = List<Int>()
  for at, wheel in wheels {
    if not wheel.has_stopped and wheel.progress.ceiling >= bar { places.push(at) }
    if places.size == cores { break }
  }

  later = parallel.map(places, at => turned(wheels[at].progress, stint, cutoff))
  for index, at in places { wheels[at] = later[index] }
}

fn turned(start: Progress, turns: Int, cutoff: Cutoff) -> Turning {
  var progress = start
  has_stopped = progress.turn(turns, cutoff) is not :out_of_turns
  Turning { progress, has_stopped }
}
