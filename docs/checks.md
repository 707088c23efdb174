# What is proved and what is tested, step by step
This page gives the detail behind "How sure it is" in [README.md](../README.md). The rules are those
in [NOTES.md](../NOTES.md), and [design.md](design.md) explains words such as *wheel* and *ceiling*.

Only the test for a perfect square is proved in full. The other proofs each cover one step, and the
code that joins the steps is only tested. Several stop where they do because the prover can't show
that a float holds a whole number exactly. That an answer's true size is within its estimate's
margin isn't proved, and rules 3 and 4 both rest on it.

## Rule 1: each answer fits its verse, is the one it asks for, and is the smallest
**Checked on every answer, before it's printed.** If any check fails, the program panics.
- x and y are multiplied out, and have to satisfy the equation exactly. This uses the solver's own
  transform.
- Every digit is read back from the text, and has to give the very numbers that were multiplied.
- The digits have to satisfy the equation modulo a 16-digit number, and be the answer to the
  question that was asked. This uses no long arithmetic.
- x and y have to agree with the continued-fraction method modulo 2^64, and the answer's size with
  its estimate.

**Proved**
- Three of those checks do what they say, and no answer is made without passing them: reading the
  digits back, the equation modulo the 16-digit number, and the comparison modulo 2^64. That a right
  answer passes them is only tested.
- The answer is the product that was worked out for N·y². With the king it's the one for x², which
  is exactly one more. The multiplications themselves are only tested.
- The verse writer ends with a stanza for whichever question it's given. That it's given the right
  question and the right number of squares is only tested, and so are the wording and the answer's
  label and length.
- Two long numbers that compare as equal, or as one apart, really are. Making one from a machine
  integer gives the right value, and so does doubling one.
- A long number's limbs are within 502,000 of zero, and its last isn't zero.
- The solver's chain of squarings, if it's carried out exactly, ends at an a and b with
  a² - N·b² = ±1. That b is above 0, and that no smaller b would do, rest on the checks above.

**Only tested**
- Long sums and products agree with another library's. They're worked out in floats. A product
  checks that its columns are near whole numbers, and is done again with limbs of half the size if
  they aren't, but no bound on its rounding is proved. Python multiplies out the answers of the
  first three hunts that README.md times, and one of 13 million digits.
- With `--count-king`, the whole output is what Python gets by changing the last stanza and adding
  one: for every N up to 30,000, two hunts, and the answer of 13 million digits.
- The audit's continued fraction agrees with a plain one.
- Answers agree in full with continued fractions: for every N up to 30,000, a hunt's worst dozen
  near 90 million, and a few with short cycles near 2^63.

## Rule 2: perfect squares are refused
**Proved.** The test for a perfect square refuses every perfect square and no other positive number,
and a perfect square really has no parade. That the commands report the refusal is only tested.

## Rule 3: a search lists what solving every number would
The rule as a whole isn't proved, and neither is anything about `--records` or `--fewest-squares`.

**Proved**
- A turn of the wheel, or of the solver, follows the chakravala's rule and divides exactly. The
  wheel never overflows. That it stops at the right turn is only tested.
- The two divisions in a double-precision lane's turn are exact, given whole numbers.
- Each turn multiplies the growing solution by at least 1.36, and a rough multiplication is off by
  at most 3 parts in ten million. That these add up to a rough margin is argued in rough.stet.
- A search for the cruelest that uses the sieve asks it about the whole range, and for every ceiling
  that could matter: all but those below `--min-digits`, or below as many leaders as are wanted.
  Cutting the range short for `--max-digits` comes first, and giving up on a wheel comes after. Both
  are argued below.
- When a list of leaders is thinned, an estimate is only dropped if enough others are above it, by
  more than both their margins. Most estimates are turned away before they join such a list. That's
  only tested, and so are the final order and the cut to `--top`.
- The sieve's list of special cases has every number whose odd part is a power of one of its twelve
  primes, and its thresholds are set low enough to allow for rounding. That it finds every number
  whose ceiling is high is only tested.

**Checked as it runs.** Each estimate has to be below its number's ceiling, if that was worked out.
A rough estimate has to be within its margin of any fine one that replaces it. Neither can check a
number that was skipped or given up on.

**Argued on paper, and tested**
- No answer reaches its ceiling, even with the king. [docs/ceiling.md](docs/ceiling.md) derives that
  from the class number formula, with no unproved hypothesis. The tests try it on every N up to
  5,000, on prime powers and on numbers with square factors. They also check that the code's
  ceilings are no lower than the paper's, for numbers of all sizes.
- Two numbers whose product is a square, and whose estimates are close, have the very same answer.
  Any other near tie is settled by solving both.
- An answer has more than B digits if its number of squares does, or if its wheel's growing solution
  passes about B/4 + 5 digits. Such numbers are skipped or given up on for `--max-digits B`. The
  tests try that on every N up to 3,000, and on answers of just B digits up to 2^63.

**Only tested**
- A lane's whole turn, in either precision, is the wheel's, from generated states up to its limit.
  Every division that a rough lane can meet is tried, on both sides of each multiple.
- Estimates agree with exact answers, and a search's order with solving its whole range, down to
  ties and near ties.
- A search that skips numbers lists the same leaders as one that turns every wheel, in the tens of
  millions, near 10^10, on both sides of 2^40 and at 2^46. slow/searches.sh does the same from 1 to
  34 million, and at 2^52. Above that, the ceilings and the sieve are tested each by itself, and
  whole searches only where the answers that they keep are short.
- `--records`, `--fewest-squares` and the limits, in every combination, list what solving the whole
  range does: in generated ranges, next to powers of ten, and in thousands of numbers up to 204,000.
  The three such searches that README.md times agree with searches that have none of those options.
  With `--count-king`, the combinations are tried in generated ranges, up to 20,000, and where the
  king adds a digit.

## Rules 3 and 4: the digit limits hold, and what's clearly outside them isn't solved
**Proved**
- The check against the limits goes by an estimate only if every length in its margin gives the same
  verdict. Otherwise it solves the riddle that was asked, and goes by its count of the digits.
- That check only solves an answer whose margin has lengths on both sides of a limit.
- The count that `rank` works out is within the limits, because one that's outside is moved to the
  nearest limit. So it's no evidence that the answer itself is within them.

**Only tested**
- A solved answer's digits are counted correctly.
- The limits and `--count-king` reach that check, and every number that's listed has passed it.
- An estimate's margin allows for the king's extra digit. That's tried on great squares of
  100, 10,000 and so on, up to 10^22.
- The rest of a search solves nothing that's clearly too long. Hunts with `--max-digits 100` pass
  over thousands of huge answers, as far up as 2^63 - 1, in seconds at most.

## Rule 5: it takes seconds
**Only tested.** A hunt through 90,000 numbers near 90 million takes less than 10 seconds, and so
does each of the last three commands that README.md times.

## Rule 6: a harmless change to a search's limits or range costs little
**Only tested,** by timing pairs of searches with the same reply.
- Upper limits that no answer comes near are added to drawn searches of every kind, up to 10^13.
- An upper limit is doubled again and again, on drawn ranges from 10^11 to 10^16, and no step may
  take more than four times as long as the last.
- Drawn ranges with a lower limit are narrowed to just the numbers that they list, from 10^11 to
  10^14. slow/searches.sh does that on four cores, and up to 10^17.
