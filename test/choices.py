#!/usr/bin/env python3
"""Runs the built program with every option of a search, at full size."""
import itertools
import math
import re

from program import ranking, run

LARGEST = 2**63 - 1


def printed(line):
    """Each command has to take seconds at most."""
    return run(line, time_limit=10, may_find_nothing=True).output


def rank(arguments):
    return ranking(printed(f"rank {arguments}"))


def hunt(arguments):
    """Returns the digits of each answer."""
    label = "in the great square" if "--count-king" in arguments else "marching"
    return re.findall(rf"Penguins {label}: (\d+)", printed(f"hunt {arguments}"))


def answer(n, max_digits):
    """By continued fractions. Returns infinity as soon as the answer has to be too long."""
    root, too_long = math.isqrt(n), 10**max_digits
    p, q, terms = 0, 1, 0
    x, earlier_x = 1, 0
    while terms == 0 or q != 1 or terms % 2 == 1:
        term = (root + p) // q
        x, earlier_x = term * x + earlier_x, x
        if x * x - 1 >= too_long:
            return math.inf
        p = term * q - p
        q = (n - p * p) // q
        terms += 1
    return x * x - 1


def answers(first, last, max_digits):
    return {n: answer(n, max_digits) for n in range(first, last + 1) if math.isqrt(n) ** 2 != n}


def record_holders(sizes):
    """Takes each number's size, in rising order of the numbers."""
    holders = []
    for n, size in sizes.items():
        if not holders or size > sizes[holders[-1]]:
            holders.append(n)
    return holders


def every_choice_matches_solving_the_range(first, last, limits, count_king=False):
    sizes = answers(first, last, 4000)
    assert math.inf not in sizes.values()
    if count_king:
        sizes = {n: marchers + 1 for n, marchers in sizes.items()}
    digits = {n: len(str(size)) for n, size in sizes.items()}
    holders = record_holders(sizes)
    for (low, high), records, rising, top in itertools.product(
        limits, ["", "--records"], ["", "--fewest-squares"], [1, 12, LARGEST]
    ):
        kept = [n for n in (holders if records else sizes) if low <= digits[n] <= high]
        if not rising:
            kept.sort(key=sizes.get, reverse=True)
        arguments = f"{first} {last} --min-digits {low} --max-digits {high} {records} {rising}"
        if count_king:
            arguments += " --count-king"
        listed = rank(f"{arguments} --top {top}")
        assert [n for n, _ in listed] == kept[:top], arguments
        assert all(low <= shown <= high and abs(shown - digits[n]) <= 1 for n, shown in listed)
        if top == 12:
            assert hunt(arguments) == [str(sizes[n]) for n in kept[:top]], arguments


def large_searches_match_turning_every_wheel():
    """To list a whole range with no options, the program skips nothing."""
    everyone = rank("1 4000000 --top 4000000")
    first_dozen = sorted(line for line in everyone if line[1] >= 10_000)[:12]
    expect_both(f"1 {LARGEST} --min-digits 10000 --fewest-squares", first_dozen)

    # These have so many candidates that a slab is taken in several batches.
    for low, high in [(1, 1000), (2000, 2001), (5000, 9000)]:
        within = [line for line in everyone if low <= line[1] <= high]
        arguments = f"1 4000000 --min-digits {low} --max-digits {high}"
        assert rank(f"{arguments} --top 5000") == within[:5000]
        if low > 1:
            assert rank(f"{arguments} --fewest-squares --top 4000000") == sorted(within)

    # A record holder comes before every smaller number in that list.
    holders = []
    for line in everyone:
        if not holders or line[0] < holders[-1][0]:
            holders.append(line)
    records = rank("1 100000000 --records --top 1000")
    assert records[-len(holders) :] == holders
    for (n, _), (earlier, _) in zip(records, records[1 : -len(holders) + 1]):
        assert rank(f"1 {n - 1} --top 1")[0][0] == earlier
    assert records[:1] == rank("1 100000000 --top 1")

    everyone = rank("50000000 50050000 --top 50001")
    within = [line for line in everyone if 5000 <= line[1] <= 6000]
    expect_both("50000000 50050000 --min-digits 5000 --max-digits 6000", within[:12])


def expect_both(arguments, expected):
    assert len(expected) == 12 and rank(arguments) == expected
    assert printed(f"hunt {arguments}") == printed("solve " + " ".join(str(n) for n, _ in expected))
    assert list(map(len, hunt(arguments))) == [digits for _, digits in expected]


def the_king_changes_no_large_search():
    """He adds a digit to none of these answers."""
    for arguments in [
        f"1 {LARGEST} --min-digits 10000 --fewest-squares",
        "50000000 50050000 --min-digits 5000 --max-digits 6000",
        "1 100000000 --records --top 1000",
        "90000000 91000000 --top 1000",
        f"{10**18} {10**18 + 3000} --max-digits 100",
    ]:
        assert rank(f"{arguments} --count-king") == rank(arguments) != [], arguments


def limits_count_the_king_wherever_he_adds_a_digit():
    """Finds each number whose great square has a side of 10, 100 and so on, with y below 1,000."""
    for power in range(1, 13):
        great_square, digits = 100**power, 2 * power + 1
        for y in range(1, 1000):
            n, rest = divmod(great_square - 1, y * y)
            if rest != 0 or n > LARGEST:
                continue
            assert answer(n, digits) == great_square - 1
            short = f"{n} {n} --max-digits {digits - 1}"
            long = f"{n} {n} --min-digits {digits}"
            assert rank(short) == [(n, digits - 1)] and rank(f"{short} --count-king") == []
            assert rank(long) == [] and rank(f"{long} --count-king") == [(n, digits)]
            assert hunt(f"{short} --count-king") == []
            assert hunt(f"{long} --count-king") == [str(great_square)]


def huge_answers_are_passed_over():
    """Most of these would have millions or billions of digits."""
    for middle in [10**12, 10**18, math.isqrt(LARGEST) ** 2, LARGEST - 1500]:
        first, last = middle - 1500, middle + 1500
        short = {n: size for n, size in answers(first, last, 100).items() if size != math.inf}
        arguments = f"{first} {last} --max-digits 100 --top 3001"
        expected = sorted(short, key=short.get, reverse=True)
        assert [n for n, _ in rank(arguments)] == expected, arguments
        assert hunt(arguments) == [str(short[n]) for n in expected], arguments


def a_high_lower_limit_is_quick_however_many_are_wanted():
    expected = [(n, digits) for n, digits in rank("1 100000000 --top 100") if digits >= 55_000]
    assert 12 < len(expected) < 100
    assert rank(f"1 100000000 --min-digits 55000 --top {LARGEST}") == expected


def limits_at_every_size_list_the_known_numbers():
    big, bigger = 10**16, 10**18
    for arguments, expected in [
        ("1 200000000000 --min-digits 5400000 --max-digits 100000000", []),
        (
            "1 1000000 --min-digits 4000 --max-digits 100000000 --top 3",
            [(952_429, 4949), (957_181, 4926), (986_749, 4917)],
        ),
        (
            f"{big + 1} {big + 600} --max-digits 106171 --top 2",
            [(big + 364, 106_171), (big + 31, 81_799)],
        ),
        (
            f"{big + 1} {big + 600} --max-digits 106170 --top 2",
            [(big + 31, 81_799), (big + 538, 75_154)],
        ),
        (f"{bigger + 1} {bigger + 60} --max-digits 1000001 --top 1", [(bigger + 1, 37)]),
        (f"{big + 1} {big + 2000} --min-digits 1000000000", []),
        ("56000 57000 --min-digits 1020", [(56_149, 1020)]),
        ("2 12 --min-digits 3 --count-king", [(10, 3), (11, 3)]),
    ]:
        assert rank(arguments) == expected, arguments
        assert list(map(len, hunt(arguments))) == [digits for _, digits in expected], arguments


def a_limit_keeps_an_answer_of_just_its_length():
    """With no upper limit, no wheel is given up on. These are in each kind of lane, and alone."""
    for first, size in [(10**9, 5000), (2**40 - 3000, 2000), (10**14, 500), (2**52, 20)]:
        span = f"{first} {first + size}"
        everyone = rank(f"{span} --top {LARGEST}")
        for _, max_digits in everyone[size // 2 :: size // 8]:
            within = [line for line in everyone if line[1] <= max_digits]
            arguments = f"{span} --max-digits {max_digits}"
            assert rank(f"{arguments} --top 3") == within[:3], arguments
            assert rank(f"{arguments} --fewest-squares --top {size + 1}") == sorted(within)


every_choice_matches_solving_the_range(
    1, 20_000, [(1, LARGEST), (300, LARGEST), (1, 4), (1, 200), (100, 100), (900, 1000)]
)
every_choice_matches_solving_the_range(
    199_000, 204_000, [(2, LARGEST), (1500, LARGEST), (1, 6), (1, 1200), (500, 600)]
)
every_choice_matches_solving_the_range(
    1, 20_000, [(1, LARGEST), (3, LARGEST), (1, 2), (1, 4), (5, 5), (100, 100)], count_king=True
)
large_searches_match_turning_every_wheel()
the_king_changes_no_large_search()
limits_count_the_king_wherever_he_adds_a_digit()
huge_answers_are_passed_over()
a_high_lower_limit_is_quick_however_many_are_wanted()
limits_at_every_size_list_the_known_numbers()
a_limit_keeps_an_answer_of_just_its_length()
