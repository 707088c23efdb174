#!/usr/bin/env python3
"""Runs the built program at the size that SPEC.md speaks of, and checks it with Python's integers."""
import decimal
import hashlib
import math
import os
import re
import sys

from program import run, run_unchecked

if hasattr(sys, "set_int_max_str_digits"):
    sys.set_int_max_str_digits(0)


def least_solution(n):
    """The continued-fraction method."""
    root = math.isqrt(n)
    p, q, terms = 0, 1, 0
    x, y, earlier_x, earlier_y = 1, 0, 0, 1
    while terms == 0 or q != 1 or terms % 2 == 1:
        term = (root + p) // q
        x, earlier_x = term * x + earlier_x, x
        y, earlier_y = term * y + earlier_y, y
        p = term * q - p
        q = (n - p * p) // q
        terms += 1
    return x, y


def checked_riddles(output):
    """Checks each answer against the number in its verse, and returns (number, marchers) pairs."""
    riddles = []
    for riddle in output.split("~ The Parade")[1:]:
        n = int(re.search(r" (\d[\d,]*) squares", riddle)[1].replace(",", ""))
        marchers, y, x = map(int, re.findall(r": (\d+)$", riddle, re.MULTILINE))
        assert n * y * y == marchers and marchers + 1 == x * x, f"{n} doesn't fit its verse"
        assert (x, y) == least_solution(n), f"{n} has a smaller answer"
        riddles.append((n, marchers))
    return riddles


def non_squares(first, last):
    return [n for n in range(first, last + 1) if math.isqrt(n) ** 2 != n]


def hunt_takes_seconds():
    hunt = run("hunt 90000000 90090000")
    assert hunt.clock_seconds < 10, f"the hunt took {hunt.clock_seconds:.1f} s"
    answers = [marchers for _, marchers in checked_riddles(hunt.output)]
    assert len(answers) == 12 and answers == sorted(answers, reverse=True)
    assert answers[-1] > 10**10_000


def hunt_misses_nothing():
    first, last = 20_000_000, 20_001_000
    answers = [least_solution(n)[0] ** 2 - 1 for n in non_squares(first, last)]
    found = [marchers for _, marchers in checked_riddles(run(f"hunt {first} {last}").output)]
    assert found == sorted(answers, reverse=True)[:12]


def every_small_number_is_solved():
    riddles = checked_riddles(run("hunt 1 30000 --top 30000").output)
    assert sorted(n for n, _ in riddles) == non_squares(1, 30_000)


def use_exact_decimals():
    decimal.setcontext(decimal.Context(decimal.MAX_PREC, Emax=decimal.MAX_EMAX))


def count_that_fit(output):
    """Multiplies out each answer in decimal arithmetic, which is quick for millions of digits."""
    use_exact_decimals()
    riddles = output.split("~ The Parade")[1:]
    for riddle in riddles:
        n = int(re.search(r"Solution of (\d+)", riddle)[1])
        marchers, y, x = map(decimal.Decimal, re.findall(r": (\d+)$", riddle, re.MULTILINE))
        assert y * y * n == marchers and marchers + 1 == x * x, f"{n} doesn't fit its verse"
    return len(riddles)


def wide_searches_match_turning_every_wheel():
    """The hashes are of what was printed before the program had ceilings or transforms."""
    for first, last, top, expected in [
        (40_000_000, 60_000_000, 12, "ec7836945600206ee36f5e4e"),
        (90_000_000, 91_000_000, 1000, "a4692866c14ae09c5b27e37d"),
        (100_000_000_000, 100_000_050_000, 12, "a72644b8e530d778eb68f8cc"),
    ]:
        output = run(f"hunt {first} {last} --top {top}").output
        assert count_that_fit(output) == top
        assert hashlib.sha256(output.encode()).hexdigest().startswith(expected), f"from {first}"


def an_answer_too_long_for_whole_limbs_fits():
    output = run("solve 10000000000729").output
    assert "12,882,839 digits" in output and count_that_fit(output) == 1


GREAT_SQUARE_QUESTION = """\
Now here is my question, and then you may play:
How many stood there in the great square that day?
Count every last marcher, and count the king too,
And give me the least that could possibly do."""


def with_king(riddle):
    """Rewrites a riddle as a setter would by hand, with a new last stanza and one more penguin."""
    title, parade, king, _, solution, end = riddle.split("\n\n")
    sentence, marching, side, great_side = solution.split("\n")
    answer = decimal.Decimal(marching.removeprefix("Penguins marching: ")) + 1
    x = decimal.Decimal(great_side.split()[-1])
    assert answer == x * x, title
    size = len(str(answer))
    length = "1 digit" if size == 1 else f"{size:,} digits"
    lines = [
        re.sub(r"has .*", f"has {length}.", sentence),
        f"Penguins in the great square: {answer}",
        side,
        great_side,
    ]
    return "\n\n".join([title, parade, king, GREAT_SQUARE_QUESTION, "\n".join(lines), end])


def counting_the_king_adds_one_penguin():
    """The other tests check these very riddles without the king."""
    use_exact_decimals()
    for line in [
        "hunt 1 30000 --top 30000",
        "hunt 90000000 90090000",
        "hunt 100000000000 100000050000",
        "solve 10000000000729",
    ]:
        riddles = re.split(r"(?=~ The Parade)", run(line).output)[1:]
        assert run(f"{line} --count-king").output == "".join(map(with_king, riddles)), line


def ending(line, stdout):
    """Returns the exit code, and whether the program said that its output was lost."""
    result = run_unchecked(line, stdout=stdout)
    return result.exit_code, result.errors.startswith("penguins: output was lost: ")


def lost_output_is_reported():
    """Tries each command that the help lists, and each way to ask for help."""
    operands = {"hunt": "1000000 1010000 --top 100", "rank": "1 100", "solve": "61"}
    commands = re.findall(r"^  (\w+)", run("--help").output, re.MULTILINE)
    assert commands == list(operands)
    lines = ["--help", "-h", "help"]
    for command in commands:
        lines += [f"{command} {operands[command]}", f"{command} --help", f"help {command}"]

    reader, writer = os.pipe()
    os.close(reader)
    with open("/dev/full", "w") as full, open(writer, "w") as closed_pipe:
        endings = {line: (ending(line, full), ending(line, closed_pipe)) for line in lines}
    wrong = {line: both for line, both in endings.items() if both != ((3, True), (141, False))}
    assert not wrong, wrong


hunt_takes_seconds()
hunt_misses_nothing()
every_small_number_is_solved()
wide_searches_match_turning_every_wheel()
an_answer_too_long_for_whole_limbs_fits()
counting_the_king_adds_one_penguin()
if os.path.exists("/dev/full"):
    lost_output_is_reported()
