#!/usr/bin/env python3
"""Runs the built program with digit limits, --records and --fewest-squares, at full size."""
import os
import subprocess

LARGEST = 2**63 - 1


def run(line):
    """Each command has to take seconds at most."""
    command = [os.environ["PROGRAM"], *line.split()]
    result = subprocess.run(command, capture_output=True, text=True, timeout=10)
    assert result.returncode == (0 if result.stdout else 1), f"{line}: {result.stderr}"
    return result.stdout


def rank(arguments):
    """Returns (number, digits) pairs."""
    lines = run(f"rank {arguments}").splitlines()
    return [(int(words[0]), int(words[3].replace(",", ""))) for words in map(str.split, lines)]


def a_high_lower_limit_is_quick_however_many_are_wanted():
    expected = [(n, digits) for n, digits in rank("1 100000000 --top 100") if digits >= 55_000]
    assert 12 < len(expected) < 100
    assert rank(f"1 100000000 --min-digits 55000 --top {LARGEST}") == expected


a_high_lower_limit_is_quick_however_many_are_wanted()
