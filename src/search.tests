import ./model

fn counts(first: Count, last: Count, wanted: Count) -> List<Int> {
  cruelest(first, last, Contest { wanted, cores: 4 }).map(leader => leader.squares.count)
}

test "the known record holders come first" {
  expect counts(1, 100, 1) == [61]
  expect counts(1, 1000, 1) == [661]
  expect counts(1, 10_000, 1) == [9949]
}

test "both ends of the range count, and perfect squares don't" {
  expect counts(61, 61, 5) == [61]
  expect counts(4, 4, 5).is_empty()
  expect counts(1, 7, Int.max_value()) == [5, 7, 6, 2, 3]
}

type Small = Int where 1 <= it <= 400

test "no number is lost or repeated" (first: Small, extra: Small) {
  last = first + extra - 1
  expected = List.filled_by(extra, i => first + i).filter(n => n.isqrt() * n.isqrt() != n)
  expect counts(first, last, 400).sorted() == expected
}

type Few = Int where 1 <= it <= 20

// Different numbers can have the very same answer, so this compares the answers' sizes.
test "the leaders have the largest exact answers, in order" (
  first: Small,
  extra: Small,
  wanted: Few,
) {
  last = first + 3 * extra
  var exact = List<F64>()
  for n in first..=last {
    if n.isqrt() * n.isqrt() != n { exact.push(model.magnitude(n)) }
  }

  found = counts(first, last, wanted).map(n => model.magnitude(n))
  expect found == exact.sorted_by(magnitude => -magnitude).first_items(wanted)
}

// The plain version turns every wheel, in double precision.
fn expect_nothing_passed_over(first: Count, size: Count, wanted: Count, slab: Count) {
  contest = Contest { wanted, cores: 3 }
  var found = contest.winners(leaders_by_slabs(first, first + size - 1, contest, slab))
  expected = contest.leaders_among(size, offset => first + offset, :fine).first_items(wanted)
  expect found.map(leader => leader.squares) == expected.map(leader => leader.squares)
  contest.refine(edit found, (_, _) => true)
  expect found == expected
}

test "the sieve passes over no leader" {
  expect_nothing_passed_over(each(1, 200_000), 6000, each(1, 12, 100), each(2500, slab_size))
}

type First = Int where 1 <= it <= 100_000
type Thousands = Int where 1 <= it <= 3000

test "nor does it in any range" (first: First, size: Thousands, wanted: Few, slab: Thousands) {
  expect_nothing_passed_over(first, size, wanted, slab + 500)
}
