#!/usr/bin/env python3
"""Runs the built program with digit limits, --records and --fewest-squares, at full size."""
import math
import os
import re
import subprocess

LARGEST = 2**63 - 1


def run(line):
    """Each command has to take seconds at most."""
    command = [os.environ["PROGRAM"], *line.split()]
    result = subprocess.run(command, capture_output=True, text=True, timeout=10)
    assert result.returncode == (0 if result.stdout else 1), f"{line}: {result.stderr}"
    return result.stdout


def rank(arguments):
    """Returns (number, digits) pairs."""
    lines = run(f"rank {arguments}").splitlines()
    return [(int(words[0]), int(words[3].replace(",", ""))) for words in map(str.split, lines)]


def answer(n, max_digits):
    """By continued fractions. Returns infinity as soon as the answer has to be too long."""
    root, too_long = math.isqrt(n), 10**max_digits
    p, q, terms = 0, 1, 0
    x, earlier_x = 1, 0
    while terms == 0 or q != 1 or terms % 2 == 1:
        term = (root + p) // q
        x, earlier_x = term * x + earlier_x, x
        if x * x - 1 >= too_long:
            return math.inf
        p = term * q - p
        q = (n - p * p) // q
        terms += 1
    return x * x - 1


def answers(first, last, max_digits):
    return {n: answer(n, max_digits) for n in range(first, last + 1) if math.isqrt(n) ** 2 != n}


def huge_answers_are_passed_over():
    """Most of these would have millions or billions of digits."""
    for middle in [10**12, 10**18, math.isqrt(LARGEST) ** 2, LARGEST - 1500]:
        first, last = middle - 1500, middle + 1500
        short = {n: size for n, size in answers(first, last, 100).items() if size != math.inf}
        arguments = f"{first} {last} --max-digits 100 --top 3001"
        expected = sorted(short, key=short.get, reverse=True)
        assert [n for n, _ in rank(arguments)] == expected, arguments
        marchers = re.findall(r"marching: (\d+)", run(f"hunt {arguments}"))
        assert marchers == [str(short[n]) for n in expected], arguments


def a_high_lower_limit_is_quick_however_many_are_wanted():
    expected = [(n, digits) for n, digits in rank("1 100000000 --top 100") if digits >= 55_000]
    assert 12 < len(expected) < 100
    assert rank(f"1 100000000 --min-digits 55000 --top {LARGEST}") == expected


huge_answers_are_passed_over()
a_high_lower_limit_is_quick_however_many_are_wanted()
