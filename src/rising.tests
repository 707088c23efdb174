import ./limits { Limits }
import ./model

type Small = Int where 1 <= it <= 400
type Few = Int where 1 <= it <= 30

fn counts(estimates: [Estimate]) -> List<Int> { estimates.map(estimate => estimate.squares.count) }

test "the smallest numbers within the limits are found, wherever the slabs end" (
  first: Small,
  slab: Small,
  wanted: Few,
  a: Few,
  b: Few,
) {
  (last, limits) = (first + 300, Limits { min_digits: min(a, b), max_digits: max(a, b) })
  kept = model.ranking(first, last).filter(n => min(a, b) <= model.digits(n) <= max(a, b))
  expect counts(smallest(first, last, Contest { wanted, cores: 3, limits }, slab + 20))
    == kept.sorted().first_items(wanted)
}

// These four have short cycles, and most of the wheels after them would take seconds.
test "with no limits, the first numbers that aren't squares are found" {
  square = Int(10).pow(18)
  found = smallest(square - 2, Int.max_value(), Contest { wanted: 4, cores: 4 }, 1000)
  expect counts(found) == [square - 2, square - 1, square + 1, square + 2]
}

test "a range can end at the largest number" {
  contest = Contest { wanted: 12, cores: 4, limits: Limits { min_digits: 1 << 40 } }
  expect smallest(Int.max_value() - 9, Int.max_value(), contest, 1000).is_empty()
}
