#!/usr/bin/env python3
"""Checks that narrowing a range with a lower limit doesn't make its search much slower.

Given a number of cores, it compares the time on the clock, which needs an idle machine.
"""
import itertools
import math
import random
import sys

from program import ranking
from timing import LISTINGS, expect_about_as_long, timed

CORES = int(sys.argv[1]) if len(sys.argv) > 1 else 1


def rank(first, last, options):
    return timed(f"rank {first} {last} {options}", CORES)


def one_number_fewer_costs_no_more():
    first, options = 400_000_000_000_001, "--min-digits 200000000"
    expect_about_as_long(rank(first, first + 2047, options), rank(first, first + 2046, options))


def expect_no_narrower_range_slower(first, last, options, draw):
    """Closes in on the numbers that are listed, or on any one if there are none."""
    searches = [rank(first, last, options)]
    listed = [n for n, _ in ranking(searches[0].output)]
    listed = listed or [draw.randint(first, last)]
    while (first, last) != (min(listed), max(listed)):
        first = min(listed) - (min(listed) - first) // draw.choice([2, 8])
        last = max(listed) + (last - max(listed)) // draw.choice([2, 8])
        narrower = rank(first, last, options)
        for wider in searches:
            expect_about_as_long(wider, narrower)
        searches.append(narrower)


def nor_does_any_narrower_range(draw, listings, tops, sizes):
    """The lower limit is a share of √N·ln N, and the longest answers have about 0.4 of that."""
    for listing, (low, high, size, least_share, most_share) in itertools.product(listings, sizes):
        first = int(10 ** draw.uniform(low, high))
        share = draw.uniform(least_share, most_share)
        min_digits = int(share * math.sqrt(first) * math.log(first))
        options = f"--min-digits {min_digits} {listing} --top {draw.choice(tops)}"
        expect_no_narrower_range_slower(first, first + size, options, draw)


def nor_does_a_later_start_with_a_long_cycle_just_past_the_answer():
    """10^17 + 69 has 495 million digits, and 10^17 + 66 and + 68 have less than a fifth of that."""
    for later, options in [(64, "--min-digits 50000000"), (63, "--min-digits 30000000 --records")]:
        options += " --fewest-squares --top 1"
        wide = rank(10**17 + 61, 10**17 + 200, options)
        expect_about_as_long(wide, rank(10**17 + later, 10**17 + 200, options))


def main(draw):
    one_number_fewer_costs_no_more()
    in_lanes = [(11, 12, 20_000, 0.05, 0.4), (14, 14.5, 3000, 0.25, 0.4)]
    nor_does_any_narrower_range(draw, [""] * 2 + LISTINGS, [1, 12, 10**6], in_lanes)
    nor_does_a_later_start_with_a_long_cycle_just_past_the_answer()

    # From 2^52, each wheel has a core to itself, and may take seconds.
    if CORES > 1:
        nor_does_any_narrower_range(draw, LISTINGS * 2, [1, 3, 12], [(15.7, 16, 2500, 0.25, 0.35)])
        nor_does_any_narrower_range(draw, LISTINGS * 2, [1, 3, 12], [(16, 16.5, 60, 0.01, 0.05)])
        rising = [listing for listing in LISTINGS if "--fewest-squares" in listing]
        nor_does_any_narrower_range(draw, rising * 6, [1, 4], [(17, 17.5, 200, 0.002, 0.01)])


main(random.Random(3))
