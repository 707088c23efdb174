#!/usr/bin/env python3
"""Checks that a search which skips numbers lists the same leaders as one which can't skip any."""
import math
import sys

from program import ranking, run


def rank(first, last, top):
    return ranking(run(f"rank {first} {last} --top {top}").output)


def magnitude(n):
    """By continued fractions. The unit is the product of a period's complete quotients."""
    root, real_root = math.isqrt(n), math.sqrt(n)
    p, q, terms, log_unit = 0, 1, 0, 0.0
    while terms == 0 or q != 1:
        p = (root + p) // q * q - p
        q = (n - p * p) // q
        log_unit += math.log10((p + real_root) / q)
        terms += 1
    return 2 * log_unit * (1 + terms % 2) - math.log10(4)  # An odd period's unit is squared.


def check(first, last):
    """To list a whole range, the program turns every wheel, with no ceiling or rough estimate."""
    size = last - first + 1
    everyone = rank(first, last, size)
    assert len(everyone) == size - (math.isqrt(last) - math.isqrt(first - 1))
    for top in [1, 12, min(size // 48, 2000)]:  # A search for any more than this skips nothing.
        assert rank(first, last, top) == everyone[:top], f"the top {top} from {first}"
    return everyone


def check_by_continued_fractions(first, last):
    magnitudes = {n: magnitude(n) for n in range(first, last + 1) if math.isqrt(n) ** 2 != n}
    leaders = sorted(magnitudes, key=magnitudes.get, reverse=True)[:12]
    assert rank(first, last, 12) == [(n, int(magnitudes[n]) + 1) for n in leaders]


def main():
    check_by_continued_fractions(30_000_000, 30_005_000)
    check(50_000_000, 52_000_000)  # Each of the sieve's strides has several runs.
    check(10**10, 10**10 + 100_000)
    check(2**40 - 20_000, 2**40 - 1)  # These are the largest that get rough estimates.
    n, digits = check(2**40 - 5_000, 2**40 + 15_000)[0]
    assert digits == int(magnitude(n)) + 1
    check(2**46, 2**46 + 3_000)


if len(sys.argv) == 3:
    check(int(sys.argv[1]), int(sys.argv[2]))
else:
    main()
