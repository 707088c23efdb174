"""Compares what two searches cost. It's a helper for the scripts here and in slow/."""
import collections
import os
import subprocess
import tempfile
import time

LISTINGS = ["", "--fewest-squares", "--records", "--records --fewest-squares"]

Run = collections.namedtuple("Run", "line exit_code output seconds megabytes")


def run(line, cores=1):
    """On one core it counts processor time, which other work on the machine hardly changes."""
    command = ["timeout", "300", os.environ["PROGRAM"], *line.split()]
    environment = {**os.environ, "STET_CORES": str(cores)}
    with tempfile.TemporaryFile("w+") as file:
        start = time.monotonic()
        process = subprocess.Popen(command, stdout=file, stderr=file, env=environment)
        _, status, usage = os.wait4(process.pid, 0)
        seconds = usage.ru_utime + usage.ru_stime if cores == 1 else time.monotonic() - start
        file.seek(0)
        output = file.read()

    exit_code = os.waitstatus_to_exitcode(status)
    assert exit_code == (1 if "no riddle" in output else 0), f"{line}: {exit_code}, {output[:200]}"
    return Run(line, exit_code, output if exit_code == 0 else "", seconds, usage.ru_maxrss / 1024)


def expect_at_most(factor, first, second):
    assert second.seconds <= factor * first.seconds + 0.5, (
        f"`{first.line}` took {first.seconds:.2f} s, "
        f"but `{second.line}` took {second.seconds:.2f} s"
    )


def expect_about_as_long(first, second):
    """The second search has to give the same reply, in at most twice the time."""
    assert first.output == second.output, f"`{first.line}` and `{second.line}` differ"
    expect_at_most(2, first, second)
