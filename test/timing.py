"""Compares what two searches cost. It's a helper for the scripts here and in slow/."""
import collections

import program

LISTINGS = ["", "--fewest-squares", "--records", "--records --fewest-squares"]

Timing = collections.namedtuple("Timing", "line exit_code output seconds megabytes")


def timed(line, cores=1):
    """On one core it counts processor time, which other work on the machine hardly changes."""
    result = program.run(line, time_limit=300, cores=cores, may_find_nothing=True)
    seconds = result.processor_seconds if cores == 1 else result.clock_seconds
    return Timing(line, result.exit_code, result.output, seconds, result.megabytes)


def expect_at_most(factor, first, second):
    assert second.seconds <= factor * first.seconds + 0.5, (
        f"`{first.line}` took {first.seconds:.2f} s, "
        f"but `{second.line}` took {second.seconds:.2f} s"
    )


def expect_about_as_long(first, second):
    """The second search has to give the same reply, in at most twice the time."""
    assert first.output == second.output, f"`{first.line}` and `{second.line}` differ"
    expect_at_most(2, first, second)
