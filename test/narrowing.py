#!/usr/bin/env python3
"""Checks that narrowing a range with a lower limit doesn't make its search much slower."""
from timing import expect_about_as_long, run


def one_number_fewer_costs_no_more():
    first, options = 400_000_000_000_001, "--min-digits 200000000"
    wide = run(f"rank {first} {first + 2047} {options}")
    expect_about_as_long(wide, run(f"rank {first} {first + 2046} {options}"))


one_number_fewer_costs_no_more()
