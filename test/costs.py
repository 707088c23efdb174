#!/usr/bin/env python3
"""Checks that a harmless change to a search with limits doesn't make it much slower."""
from timing import expect_about_as_long, run


def a_generous_upper_limit_costs_nothing():
    search = "rank 1 200000000000 --min-digits 5400000"
    limited = run(f"{search} --max-digits 100000000")
    assert limited.exit_code == 1
    expect_about_as_long(run(search), limited)


a_generous_upper_limit_costs_nothing()
