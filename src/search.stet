// Finds the cruelest numbers of squares in a range, on all cores.
import parallel
import ./estimate { Estimate }
import ./lanes
import ./squares { Count }

// There are many more parts than cores, since some parts take much longer than others.
const part_count = 64

// Returns the `wanted` cruelest numbers from `first` to `last` inclusive, with the worst first, or
// all of them if there are fewer. Perfect squares are left out.
pub fn cruelest(first: Count, last: Count, wanted: Count) -> List<Estimate> {
  require first <= last

  size = last - first + 1
  part_size = size.ceil_div(part_count)
  parts = parallel.filled_by(size.ceil_div(part_size), part => {
    start = first + part * part_size
    cruelest_in_part(start, min(part_size, last - start + 1), wanted)
  })

  var leaders = List<Estimate>()
  for part in parts { leaders.extend(part) }
  keep_cruelest(edit leaders, wanted)
  leaders
}

// Its memory depends on `wanted`, and not on the size of the part.
fn cruelest_in_part(start: Count, size: Int, wanted: Count) -> List<Estimate> {
  var leaders = List<Estimate>()
  lanes.estimate_each(start, size, found => {
    leaders.push(found)
    if leaders.size / 2 >= wanted { keep_cruelest(edit leaders, wanted) }
  })

  keep_cruelest(edit leaders, wanted)
  leaders
}

fn keep_cruelest(edit leaders: List<Estimate>, wanted: Count) {
  leaders.sort_by(leader => (-leader.magnitude, leader.squares.count))
  leaders.truncate(min(wanted, leaders.size))
}
