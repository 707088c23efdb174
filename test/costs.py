#!/usr/bin/env python3
"""Checks that adding or raising a search's upper limit doesn't make it much slower."""
import math
import random

from program import ranking
from timing import LISTINGS, expect_about_as_long, expect_at_most, timed


def a_generous_upper_limit_costs_nothing():
    search = "rank 1 200000000000 --min-digits 5400000"
    limited = timed(f"{search} --max-digits 100000000")
    assert limited.exit_code == 1
    expect_about_as_long(timed(search), limited)


def most_digits(first, last, min_digits):
    """Returns the length of the range's longest answer, or `min_digits` if that's more."""
    search = timed(f"rank {first} {last} --min-digits {min_digits} --top 1", cores=4)
    return max((digits for _, digits in ranking(search.output)), default=min_digits)


def nor_does_any_that_no_answer_comes_near(draw):
    """The longest answers up to N have about 0.4·√N·ln N digits."""
    for listing in LISTINGS:
        wide, high = int(10 ** draw.uniform(10, 10.7)), int(10 ** draw.uniform(9, 13))
        low = int(10 ** draw.uniform(6, 7.5))
        for first, last, share in [
            (1, wide, draw.uniform(0.44, 0.48)),
            (high, high + int(10**10 / math.sqrt(high)), draw.choice([0, 0.1, 0.3])),
            (1, low, draw.choice([0, 0.1, 0.3])),
        ]:
            min_digits = 1 + int(share * math.sqrt(last) * math.log(last))
            max_digits = int(most_digits(first, last, min_digits) * draw.choice([1.1, 2, 1000]))
            search = f"rank {first} {last} --min-digits {min_digits} {listing}"
            search += f" --top {draw.choice([1, 12, 300])}"
            expect_about_as_long(timed(search), timed(f"{search} --max-digits {max_digits}"))


def a_low_upper_limit_needs_little_memory():
    """It holds the bar down, so nearly every number is a candidate. Together they'd fill 250 MB."""
    for options in [
        "--max-digits 30",
        "--max-digits 9 --top 100000 --fewest-squares",
        "--min-digits 9 --max-digits 9 --top 100000000",
    ]:
        search = timed(f"rank 1 16000000 {options}", cores=4)
        assert search.megabytes < 100, f"`{search.line}` took {search.megabytes:.0f} MB"


def one_more_digit_costs_little():
    search = "rank 10000000000000001 10000000000000200 --max-digits"
    expect_about_as_long(timed(f"{search} 100000"), timed(f"{search} 100001"))


def a_rising_upper_limit_costs_more_gradually(draw):
    """Twice the limit means up to twice the turns, so a jump would show between two of these.

    The wheels are in rough lanes, in fine lanes and alone. Turning them all takes about 1.5 s.
    """
    for low, high, work in [(11, 12, 10e9), (13, 15, 10e9), (15.7, 16.2, 1.5e9)]:
        first = int(10 ** draw.uniform(low, high))
        size = int(work / math.sqrt(first))
        search = f"rank {first} {first + size} --top {size} {draw.choice(LISTINGS[:2])}"
        max_digits = draw.randint(20, 40)
        lower = timed(f"{search} --max-digits {max_digits}")
        while max_digits < math.sqrt(first) / 2:
            max_digits *= 2
            higher = timed(f"{search} --max-digits {max_digits}")
            expect_at_most(4, lower, higher)
            lower = higher


a_generous_upper_limit_costs_nothing()
nor_does_any_that_no_answer_comes_near(random.Random(1))
a_low_upper_limit_needs_little_memory()
one_more_digit_costs_little()
a_rising_upper_limit_costs_more_gradually(random.Random(2))
