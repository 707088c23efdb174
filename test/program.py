"""Runs the built program. It's a helper for the scripts here and in slow/."""
import collections
import os
import subprocess
import tempfile
import time

Run = collections.namedtuple(
    "Run", "line exit_code output errors clock_seconds processor_seconds megabytes"
)


def run_unchecked(line, time_limit=None, cores=None, stdout=subprocess.PIPE):
    """A command that's still running after `time_limit` seconds is ended, with exit code 124."""
    command = [os.environ["PROGRAM"], *line.split()]
    if time_limit is not None:
        command = ["timeout", str(time_limit), *command]
    environment = os.environ if cores is None else {**os.environ, "STET_CORES": str(cores)}
    with tempfile.TemporaryFile("w+") as stderr:
        start = time.monotonic()
        with subprocess.Popen(
            command, stdout=stdout, stderr=stderr, env=environment, text=True
        ) as process:
            output = process.stdout.read() if process.stdout else ""
            _, status, usage = os.wait4(process.pid, 0)
        seconds = time.monotonic() - start
        stderr.seek(0)
        return Run(
            line=line,
            exit_code=os.waitstatus_to_exitcode(status),
            output=output,
            errors=stderr.read(),
            clock_seconds=seconds,
            processor_seconds=usage.ru_utime + usage.ru_stime,
            megabytes=usage.ru_maxrss / 1024,
        )


def run(line, time_limit=None, cores=None, may_find_nothing=False):
    """The command has to succeed, or if it may find nothing, say just that and exit with 1."""
    result = run_unchecked(line, time_limit, cores)
    if may_find_nothing and not result.output:
        is_right = result.exit_code == 1 and "no riddle" in result.errors
    else:
        is_right = result.exit_code == 0 and not result.errors
    assert is_right, f"`{line}` exited with {result.exit_code}: {result.errors[:200]}"
    return result


def ranking(output):
    """Returns the (number, digits) pairs that `rank` printed."""
    lines = output.splitlines()
    return [(int(words[0]), int(words[3].replace(",", ""))) for words in map(str.split, lines)]
