#!/usr/bin/env python3
"""Runs the built program at the size that SPEC.md speaks of, and checks it with Python's integers."""
import math
import os
import re
import subprocess
import sys
import time

if hasattr(sys, "set_int_max_str_digits"):
    sys.set_int_max_str_digits(0)


def run(*arguments):
    command = [os.environ["PROGRAM"], *map(str, arguments)]
    return subprocess.run(command, check=True, capture_output=True, text=True).stdout


def least_solution(n):
    """The continued-fraction method."""
    root = math.isqrt(n)
    p, q, terms = 0, 1, 0
    x, y, earlier_x, earlier_y = 1, 0, 0, 1
    while terms == 0 or q != 1 or terms % 2 == 1:
        term = (root + p) // q
        x, earlier_x = term * x + earlier_x, x
        y, earlier_y = term * y + earlier_y, y
        p = term * q - p
        q = (n - p * p) // q
        terms += 1
    return x, y


def checked_riddles(output):
    """Checks each answer against the number in its verse, and returns (number, marchers) pairs."""
    riddles = []
    for riddle in output.split("~ The Parade")[1:]:
        n = int(re.search(r" (\d[\d,]*) squares", riddle)[1].replace(",", ""))
        marchers, y, x = map(int, re.findall(r": (\d+)$", riddle, re.MULTILINE))
        assert n * y * y == marchers and marchers + 1 == x * x, f"{n} doesn't fit its verse"
        assert (x, y) == least_solution(n), f"{n} has a smaller answer"
        riddles.append((n, marchers))
    return riddles


def non_squares(first, last):
    return [n for n in range(first, last + 1) if math.isqrt(n) ** 2 != n]


def hunt_takes_seconds():
    start = time.monotonic()
    output = run("hunt", 90_000_000, 90_090_000)
    seconds = time.monotonic() - start
    assert seconds < 10, f"the hunt took {seconds:.1f} s"
    answers = [marchers for _, marchers in checked_riddles(output)]
    assert len(answers) == 12 and answers == sorted(answers, reverse=True)
    assert answers[-1] > 10**10_000


def hunt_misses_nothing():
    first, last = 20_000_000, 20_001_000
    answers = [least_solution(n)[0] ** 2 - 1 for n in non_squares(first, last)]
    found = [marchers for _, marchers in checked_riddles(run("hunt", first, last))]
    assert found == sorted(answers, reverse=True)[:12]


def every_small_number_is_solved():
    riddles = checked_riddles(run("hunt", 1, 30_000, "--top", 30_000))
    assert sorted(n for n, _ in riddles) == non_squares(1, 30_000)


hunt_takes_seconds()
hunt_misses_nothing()
every_small_number_is_solved()
