import ./limits { Limits }
import ./model

type Small = Int where 1 <= it <= 400
type Few = Int where 1 <= it <= 30

fn counts(estimates: [Estimate]) -> List<Int> { estimates.map(estimate => estimate.squares.count) }

test "the smallest numbers within the limits are found, wherever the slabs end" (
  first: Small,
  slab: Small,
  wanted: Few,
  a: Few,
  b: Few,
) {
  (last, limits) = (first + 300, Limits { min_digits: min(a, b), max_digits: max(a, b) })
  kept = model.ranking(first, last).filter(n => min(a, b) <= model.digits(n) <= max(a, b))
  expect counts(smallest(first, last, wanted, Screen { cores: 3, limits }, slab + 20))
    == kept.sorted().first_items(wanted)
}

// These four have short cycles, and most of the wheels after them would take seconds.
test "with no limits, the first numbers that aren't squares are found" {
  square = Int(10).pow(18)
  found = smallest(square - 2, Int.max_value(), 4, Screen { cores: 4 }, 1000)
  expect counts(found) == [square - 2, square - 1, square + 1, square + 2]
}

test "a range can end at the largest number" {
  screen = Screen { cores: 4, limits: Limits { min_digits: 1 << 40 } }
  expect smallest(Int.max_value() - 9, Int.max_value(), 12, screen, 1000).is_empty()
  expect record_holders(Int.max_value() - 9, Int.max_value(), 12, screen, 1000).is_empty()
}

test "the record holders are found, wherever the slabs end" (first: Small, slab: Small) {
  found = record_holders(first, first + 600, 600, Screen { cores: 3 }, slab + 20)
  expect counts(found) == model.record_holders(first, first + 600)
}

test "an answer that's too long ends the records, and a perfect square doesn't" (
  first: Small,
  slab: Small,
  a: Few,
  b: Few,
) {
  (last, limits) = (first + 300, Limits { min_digits: min(a, b), max_digits: max(a, b) })
  expect counts(record_holders(first, last, 300, Screen { cores: 3, limits }, slab))
    == model.record_holders(first, last).filter(n => min(a, b) <= model.digits(n) <= max(a, b))
}

// The numbers within 8 of these squares have short cycles. The first square is below 2^52.
test "wheels that turn alone give the same lists, wherever the slabs end" {
  square = each(67_108_440, 999_999_840).pow(2)
  (first, last, slab) = (square - each(8, 1), square + 8, each(3, 1000))
  (min_digits, max_digits) = each((1, 100), (30, 100), (1, 35), (35, 36))
  (wanted, screen) = (each(2, 20), Screen { cores: 3, limits: Limits { min_digits, max_digits } })
  within = model.ranking(first, last).filter(n => min_digits <= model.digits(n) <= max_digits)
  holders = model.record_holders(first, last).filter(n => within.has(n))
  expect counts(smallest(first, last, wanted, screen, slab)) == within.sorted().first_items(wanted)
  expect counts(record_holders(first, last, wanted, screen, slab)) == holders.first_items(wanted)
}

// These are the numbers within 2 of a square, so their cycles are short.
test "no number is lost or repeated where the lanes give way to wheels that turn alone" {
  (first, last) = ((1 << 52) - each(2, 1, 0), (1 << 52) + each(0, 1, 2))
  (screen, slab) = (Screen { cores: 3 }, each(1, 2, 1000))
  expect counts(smallest(first, last, 9, screen, slab)) == model.ranking(first, last).sorted()
  expect counts(record_holders(first, last, 9, screen, slab)) == model.record_holders(first, last)
}
