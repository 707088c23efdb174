import ./limits { Limits }
import ./model
import ./question { Question }

fn counts(first: Count, last: Count, wanted: Count) -> List<Int> {
  cruelest(first, last, wanted, Screen { cores: 4 }).map(leader => leader.squares.count)
}

test "the known record holders come first" {
  expect counts(1, 100, 1) == [61]
  expect counts(1, 1000, 1) == [661]
  expect counts(1, 10_000, 1) == [9949]
}

test "both ends of the range count, and perfect squares don't" {
  expect counts(61, 61, 5) == [61]
  expect counts(4, 4, 5).is_empty()
  expect counts(1, 7, Int.max_value()) == [5, 7, 6, 2, 3]
}

type Small = Int where 1 <= it <= 400

test "no number is lost or repeated" (first: Small, extra: Small) {
  last = first + extra - 1
  expected = List.filled_by(extra, i => first + i).filter(n => n.isqrt() * n.isqrt() != n)
  expect counts(first, last, 400).sorted() == expected
}

type Few = Int where 1 <= it <= 20

test "the leaders have the largest exact answers, in order" (
  first: Small,
  extra: Small,
  wanted: Few,
) {
  last = first + 3 * extra
  expect counts(first, last, wanted) == model.ranking(first, last).first_items(wanted)
}

test "of two numbers with the very same answer, the smaller comes first" {
  expect counts(2, 8, 6) == [5, 7, 6, 2, 8, 3]
  expect counts(1, 3000, 3000) == model.ranking(1, 3000)
}

// Beside a large square r², the answers for r² - d and r² + d agree in more digits than a float
// has. They're short if d divides r.
test "near ties are in their exact order, wherever the list is cut" {
  root = each(840, 30_000_000, 94_906_260, 3_037_000_440)
  (first, last) = (root * root - 6, root * root + 6)
  expected = model.ranking(first, last)
  (wanted, screen) = (each(1..=12), Screen { cores: 4 })
  for leaders in [
    cruelest(first, last, wanted, screen),
    find_numbers_and_lengths(Query { first, last, wanted, screen }),
  ] {
    expect leaders.map(leader => leader.squares.count) == expected[..wanted]
  }
}

test "a ranking's digit counts are sure, where a rough estimate's error is over a digit" {
  (first, last) = (100_000_015_001, 100_000_015_048)
  leaders = find_numbers_and_lengths(Query { first, last, wanted: 1, screen: Screen { cores: 4 } })
  [leader] = leaders else panic("one was wanted")
  expect leader.digits(:marchers) == Estimate.of(leader.squares).digits(:marchers)
  expect leader.magnitude > 1e6 and leader.least().floor() == leader.most().floor()
}

fn winners_of(leaders: Leaders) -> List<Estimate> {
  ordering.winners(leaders.estimates, leaders.wanted, cores: 3)
}

// The plain version turns every wheel, in double precision.
fn expect_nothing_passed_over(first: Count, size: Count, wanted: Count, slab: Count) {
  screen = Screen { cores: 3 }
  var found = winners_of(leaders_by_slabs(first, first + size - 1, wanted, screen, slab))
  everyone =
    screen.leaders_among(wanted, size, offset => Candidate { count: first + offset }, :fine)
  expected = winners_of(everyone)
  expect found.map(leader => leader.squares) == expected.map(leader => leader.squares)
  ordering.refine(edit found, screen.cores, (_, _) => true)
  expect found == expected
}

test "the sieve passes over no leader" {
  expect_nothing_passed_over(each(1, 200_000), 6000, each(1, 12, 100), each(2500, slab_size))
}

test "nor when a tie is at the last place, as 5 and 20 are here" {
  expect_nothing_passed_over(1, 20, 8, 501)
}

type First = Int where 1 <= it <= 100_000
type Thousands = Int where 1 <= it <= 3000

test "nor does it in any range" (first: First, size: Thousands, wanted: Few, slab: Thousands) {
  expect_nothing_passed_over(first, size, wanted, slab + 500)
}

type Digits = Int where 1 <= it <= 60

test "numbers outside the limits neither appear nor set the bar" (
  first: Small,
  wanted: Few,
  a: Digits,
  b: Digits,
) {
  (last, limits) = (first + 600, Limits { min_digits: min(a, b), max_digits: max(a, b) })
  screen = Screen { cores: 3, limits }
  kept = model.ranking(first, last).filter(n => min(a, b) <= model.digits(n) <= max(a, b))
  sieved = winners_of(leaders_by_slabs(first, last, wanted, screen, 250))
  for leaders in [cruelest(first, last, wanted, screen), sieved] {
    expect leaders.map(leader => leader.squares.count) == kept.first_items(wanted)
  }
}

// The plain version solves every number, and then keeps, orders and cuts.
fn expect_as_if_all_were_solved(first: Count, last: Count, wanted: Count, limits: Limits) {
  holders = model.record_holders(first, last)
  within = model.ranking(first, last)
    .filter(n => limits.min_digits <= model.digits(n, limits.question) <= limits.max_digits)
  for is_records_only in [false, true] {
    for is_rising in [false, true] {
      var expected = within.filter(n => holders.has(n) or not is_records_only)
      if is_rising { expected.sort() }
      listing = Listing { is_records_only, is_rising }
      found =
        find_numbers(Query { first, last, wanted, screen: Screen { cores: 3, limits }, listing })
      expect found.map(estimate => estimate.squares.count) == expected.first_items(wanted)
    }
  }
}

test "every listing is what solving the whole range would give" (
  first: Thousands,
  size: Small,
  wanted: Few,
  a: Digits,
  b: Digits,
  question: Question,
) {
  for limits in [
    Limits {},
    Limits { min_digits: a },
    Limits { max_digits: b },
    Limits { min_digits: min(a, b), max_digits: max(a, b) },
  ] {
    expect_as_if_all_were_solved(first, first + size - 1, wanted, Limits { ..limits, question })
  }
}

test "even where the answers are next to powers of ten" {
  power = each(2, 6, 12, 16, 18)
  (square, digits) = (Int(10).pow(power), each(power, 2 * power) + each(0, 1))
  limits = each(Limits { min_digits: digits }, Limits { max_digits: digits })
  expect_as_if_all_were_solved(square - each(1, 2), square + 2, each(1, 12), limits)
}

test "and where the king takes an answer past a limit" {
  question = Question.great_square
  count = each(11, 99, 1111, 9999, 999_999, 999_999_999_999, 999_999_999_999_999_999)
  digits = model.digits(count)
  limits =
    each(Limits { max_digits: digits, question }, Limits { min_digits: digits + 1, question })
  expect_as_if_all_were_solved(count - each(0, 1), count + 3, 12, limits)
}

test "no ceiling hides an answer that's only long enough with the king" {
  limits = Limits { min_digits: each(3, 5), max_digits: 5, question: :great_square }
  expect_as_if_all_were_solved(1, 2500, Int.max_value(), limits)
}

test "a search of the widest range ends, if its limits leave too few" {
  listing = Listing { is_records_only: each(false, true), is_rising: each(false, true) }
  short = Screen { cores: 3, limits: Limits { max_digits: each(1, 2, 3) } }
  widest = Query { first: 1, last: Int.max_value(), wanted: 1000, screen: short, listing }
  found = find_numbers(widest).map(estimate => estimate.squares.count)
  all = if listing.is_records_only { model.record_holders(1, 1100) } else { model.ranking(1, 1100) }
  expect found.sorted() == all.filter(n => model.digits(n) <= short.limits.max_digits).sorted()
  expect find_numbers(Query { ..widest, first: 1000 }).is_empty()

  long = Screen { ..short, limits: Limits { min_digits: each(1 << 40, Int.max_value()) } }
  expect find_numbers(Query { ..widest, screen: long }).is_empty()
}

test "a lower limit lets a search skip numbers, however many are wanted" {
  expect_as_if_all_were_solved(1, 2500, each(100, Int.max_value()), Limits { min_digits: 50 })
}
