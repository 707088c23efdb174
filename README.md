# Cruel Penguin Riddles
N equal squares of penguins, joined by their king, regroup into one great square. How many were
marching? That's the Pell equation N·y² + 1 = x², and for some N its smallest answer is enormous.
This command finds those N, and prints each as a gentle verse with its solution.

    stet build -o tmp/penguins
    tmp/penguins solve 61                  # one riddle, with a 19-digit answer
    tmp/penguins hunt 50000000 50050000    # the cruelest dozen; the worst has 39,538 digits
    tmp/penguins rank 1 1000000 --top 5    # only the numbers, and their answers' sizes
    tmp/penguins solve 61 --count-king     # asks for the whole great square, king and all

A range includes both ends, and its perfect squares are passed over. The cruelest number is the one
with the most penguins marching, not counting the king. The program exits with 1 if it's given a
perfect square to solve or a search keeps nothing, 2 for a wrong command line, and 3 if its output
can't be written. If memory runs out, it exits with 102, unless the system kills it first.

N can be as large as 2^63 - 1, but answers grow like √N: a cruel one near 10^13 has 13 million
digits, and takes 0.2 s and 80 MB. Far above that, set `--max-digits`, or ask `rank` for the size
before you solve. An answer needs 6 to 9 bytes for each digit, and each core may be working on one.
Near 2^63, `rank` itself can take most of a minute for a handful of numbers.

These were timed on four cores with AVX-512, writing to a file. With AVX2 they take about 1.6 times
as long.

| Command | Output | Time | Memory |
|-|-|-|-|
| `hunt 40000000 60000000` | 1 MB | 21 ms | 5 MB |
| `hunt 90000000 91000000 --top 1000` | 86 MB | 80 ms | 9 MB |
| `hunt 100000000000 100000050000` | 39 MB | 59 ms | 40 MB |
| `hunt 1 9223372036854775807 --min-digits 10000 --fewest-squares` | 0.3 MB | 8 ms | 3 MB |
| `hunt 50000000 50050000 --min-digits 5000 --max-digits 6000` | 0.2 MB | 12 ms | 4 MB |
| `rank 1 100000000 --records --top 1000` | 9 KB | 0.2 s | 8 MB |

## Choosing riddles by their answers
`hunt` and `rank` take these options in any combination, and list the same numbers in the same
order. `solve` takes none of them.

| Option | What it does |
|-|-|
| `--min-digits A` | Keeps only the numbers whose answers have at least A digits |
| `--max-digits B` | Keeps only those whose answers have at most B. One that's clearly longer isn't solved |
| `--records` | Keeps only those whose answers are strictly larger than every smaller number's, from FROM on |
| `--fewest-squares` | Lists them in rising order, in place of cruelest first, and stops once it has enough |
| `--top N` | Applies last, and prints the first N that are kept, or all if there are fewer. It's 12 by default |

    tmp/penguins hunt 1 9223372036854775807 --min-digits 1000 --fewest-squares --top 1    # 56149

A limit is from 1 to 2^63 - 1, and A can't be above B. An answer's true length decides, however
near it is to a power of ten. There the count that `rank` prints may be one off, but it's never
outside the limits. Records are judged before the limits, so a number that they leave out still
sets its record. If nothing is kept, the program says "no riddle" and the range on standard error.

An upper limit that no answer comes near costs no time, so it's safe to add a generous one. Among
huge answers, a lower `--max-digits` saves time, and the cost rises gradually with the limit.
Reaching the first numbers with a million digits, near 2·10^10, takes a minute.

**A search for the cruelest under a small upper limit slows with the width of its range, and with a
TO of 9223372036854775807 it may never finish.** Short answers turn up anywhere, so it has to look
at nearly every number that's short enough itself. `rank 1 100000000 --max-digits 5000` takes 12 s,
where it takes 0.03 s with no limit. `rank 1 9223372036854775807 --max-digits 8` takes 10 s, and
each further digit takes about ten times as long. The ways out are a smaller TO, or
`--fewest-squares`, which stops once it has enough.

While TO has more digits than `--max-digits` allows, raising that limit brings in more numbers to
look at, and may cost much more. From 10^18 + 1 to 10^18 + 10^8, `--max-digits 18` finds no riddle
at once, and 19 takes seconds to say the same.

## Counting the king
With `--count-king`, a riddle asks how many penguins stand in the great square: the marchers and
their king, which is x². The verse's third stanza asks for that, and the solution gives it as
`Penguins in the great square: `, in place of `Penguins marching: `. The king alone is never the
answer. `hunt`, `rank` and `solve` all take the option, along with any of their others.

A search lists the same numbers in the same order as it does without the option, with one exception.
Where x is a power of ten, the king adds a digit, and the digit limits go by the answer that's
printed. So does `rank`'s count. 11 squares have 99 marchers, and 100 penguins in the great square,
so with `--count-king`, `--max-digits 2` leaves 11 out and `--min-digits 3` keeps it.

## How it works
A search runs the chakravala on its small quantities to estimate each answer. In a wide range, it
first puts a ceiling on each number's answer, and skips those that can't reach the leaders. A
leader is solved by a chain of squarings, which its estimate aims at the least solution.

| File in src/ | What it has |
|-|-|
| squares.stet | The numbers that allow a parade |
| chakravala.stet | The method's small quantities, as far as the middle of its cycle |
| estimate.stet, lanes.stet, rough.stet | The estimates: one at a time, 32 side by side, and 64 in single precision |
| ceiling.stet, fermat.stet, sieve.stet | The ceilings, and finding the numbers whose ceilings are high |
| screening.stet, ties.stet, search.stet | Keeping the leaders on all cores, settling near ties, and the rounds of a search |
| limits.stet, rising.stet | The digit limits, and going up through a range for its first numbers or its records |
| lone.stet | Turning the largest numbers' wheels in stints, so that such a search can drop them |
| integer.stet, carry.stet, comparison.stet, decimal.stet | Long integers in base 10^6, and their digits |
| convolution.stet, fft.stet, roots.stet, pairs.stet | Their multiplication, by a fast Fourier transform |
| doubling.stet, solver.stet | The chain of squarings, and the full solution |
| answer.stet, remainder.stet, fraction.stet | The audit of the digits, by their remainders and by continued fractions |
| question.stet, verse.stet, report.stet, main.stet | What's asked, the poetry, the layout and the command line |
| value.stet, proofs/ | What limbs stand for, and the longer lemmas |

## How sure it is
The rules are those in NOTES.md. Only the test for a perfect square is proved in full. The other
proofs each cover one step, and the code that joins the steps is only tested. Several stop where
they do because the prover can't show that a float holds a whole number exactly.

Some words that are used below:
- The *wheel* is the chakravala on its small quantities. Each *turn* is one step of it, and a *lane*
  is one of many wheels that turn side by side.
- An *estimate* gives an answer's size, with a margin of error. A *rough* one is quicker than a
  *fine* one, and has a wider margin. That the true size is within the margin isn't proved, and
  rules 3 and 4 both rest on it.
- A *ceiling* is a size that a number's answer can't reach. The *sieve* finds the numbers whose
  ceilings are high, and the *leaders* are the cruelest numbers found so far.

### Rule 1: each answer fits its verse, is the one it asks for, and is the smallest
**Checked on every answer, before it's printed.** If any check fails, the program panics.
- x and y are multiplied out, and have to satisfy the equation exactly. This uses the solver's own
  transform.
- Every digit is read back from the text, and has to give the very numbers that were multiplied.
- The digits have to satisfy the equation modulo a 16-digit number, and be the answer to the
  question that was asked. This uses no long arithmetic.
- x and y have to agree with the continued-fraction method modulo 2^64, and the answer's size with
  its estimate.

**Proved**
- Three of those checks do what they say, and no answer is made without passing them: reading the
  digits back, the equation modulo the 16-digit number, and the comparison modulo 2^64. That a right
  answer passes them is only tested.
- The answer is the product that was worked out for N·y². With the king it's the one for x², which
  is exactly one more. The multiplications themselves are only tested.
- The verse writer ends with a stanza for whichever question it's given. That it's given the right
  question and the right number of squares is only tested, and so are the wording and the answer's
  label and length.
- Two long numbers that compare as equal, or as one apart, really are. Making one from a machine
  integer gives the right value, and so does doubling one.
- A long number's limbs are within 502,000 of zero, and its last isn't zero.
- The solver's chain of squarings, if it's carried out exactly, ends at an a and b with
  a² - N·b² = ±1. That b is above 0, and that no smaller b would do, rest on the checks above.

**Only tested**
- Long sums and products agree with another library's. They're worked out in floats. A product
  checks that its columns are near whole numbers, and is done again with limbs of half the size if
  they aren't, but no bound on its rounding is proved. Python multiplies out the answers of the
  three hunts above, and one of 13 million digits.
- With `--count-king`, the whole output is what Python gets by changing the last stanza and adding
  one: for every N up to 30,000, two hunts, and the answer of 13 million digits.
- The audit's continued fraction agrees with a plain one.
- Answers agree in full with continued fractions: for every N up to 30,000, a hunt's worst dozen
  near 90 million, and a few with short cycles near 2^63.

### Rule 2: perfect squares are refused
**Proved.** The test for a perfect square refuses every perfect square and no other positive number,
and a perfect square really has no parade. That the commands report the refusal is only tested.

### Rule 3: a search lists what solving every number would
The rule as a whole isn't proved, and neither is anything about `--records` or `--fewest-squares`.

**Proved**
- A turn of the wheel, or of the solver, follows the chakravala's rule and divides exactly. The
  wheel never overflows. That it stops at the right turn is only tested.
- The two divisions in a double-precision lane's turn are exact, given whole numbers.
- Each turn multiplies the growing solution by at least 1.36, and a rough multiplication is off by
  at most 3 parts in ten million. That these add up to a rough margin is argued in rough.stet.
- A search for the cruelest that uses the sieve asks it about the whole range, and for every ceiling
  that could matter: all but those below `--min-digits`, or below as many leaders as are wanted.
  Cutting the range short for `--max-digits` comes first, and giving up on a wheel comes after. Both
  are argued below.
- When a list of leaders is thinned, an estimate is only dropped if enough others are above it, by
  more than both their margins. Most estimates are turned away before they join such a list. That's
  only tested, and so are the final order and the cut to `--top`.
- The sieve's list of special cases has every number whose odd part is a power of one of its twelve
  primes, and its thresholds are set low enough to allow for rounding. That it finds every number
  whose ceiling is high is only tested.

**Checked as it runs.** Each estimate has to be below its number's ceiling, if that was worked out.
A rough estimate has to be within its margin of any fine one that replaces it. Neither can check a
number that was skipped or given up on.

**Argued on paper, and tested**
- No answer reaches its ceiling, even with the king. [docs/ceiling.md](docs/ceiling.md) derives that
  from the class number formula, with no unproved hypothesis. The tests try it on every N up to
  5,000, on prime powers and on numbers with square factors. They also check that the code's
  ceilings are no lower than the paper's, for numbers of all sizes.
- Two numbers whose product is a square, and whose estimates are close, have the very same answer.
  Any other near tie is settled by solving both.
- An answer has more than B digits if its number of squares does, or if its wheel's growing solution
  passes about B/4 + 5 digits. Such numbers are skipped or given up on for `--max-digits B`. The
  tests try that on every N up to 3,000, and on answers of just B digits up to 2^63.

**Only tested**
- A lane's whole turn, in either precision, is the wheel's, from generated states up to its limit.
  Every division that a rough lane can meet is tried, on both sides of each multiple.
- Estimates agree with exact answers, and a search's order with solving its whole range, down to
  ties and near ties.
- A search that skips numbers lists the same leaders as one that turns every wheel, in the tens of
  millions, near 10^10, on both sides of 2^40 and at 2^46. slow/searches.sh does the same from 1 to
  34 million, and at 2^52. Above that, the ceilings and the sieve are tested each by itself, and
  whole searches only where the answers that they keep are short.
- `--records`, `--fewest-squares` and the limits, in every combination, list what solving the whole
  range does: in generated ranges, next to powers of ten, and in thousands of numbers up to 204,000.
  The three such searches that are timed above agree with searches that have none of those options.
  With `--count-king`, the combinations are tried in generated ranges, up to 20,000, and where the
  king adds a digit.

### Rule 5: it takes seconds
**Only tested.** A hunt through 90,000 numbers near 90 million takes less than 10 seconds, and so
does each of the last three commands that are timed above.

### Rules 3 and 4: the digit limits hold, and what's clearly outside them isn't solved
**Proved**
- The check against the limits goes by an estimate only if every length in its margin gives the same
  verdict. Otherwise it solves the riddle that was asked, and goes by its count of the digits.
- That check only solves an answer whose margin has lengths on both sides of a limit.
- The count that `rank` works out is within the limits, because one that's outside is moved to the
  nearest limit. So it's no evidence that the answer itself is within them.

**Only tested**
- A solved answer's digits are counted correctly.
- The limits and `--count-king` reach that check, and every number that's listed has passed it.
- An estimate's margin allows for the king's extra digit. That's tried on great squares of
  100, 10,000 and so on, up to 10^22.
- The rest of a search solves nothing that's clearly too long. Hunts with `--max-digits 100` pass
  over thousands of huge answers, as far up as 2^63 - 1, in seconds at most.

### Rule 6: a harmless change to a search's limits or range costs little
**Only tested,** by timing pairs of searches with the same reply.
- Upper limits that no answer comes near are added to drawn searches of every kind, up to 10^13.
- An upper limit is doubled again and again, on drawn ranges from 10^11 to 10^16, and no step may
  take more than four times as long as the last.
- Drawn ranges with a lower limit are narrowed to just the numbers that they list, from 10^11 to
  10^14. slow/searches.sh does that on four cores, and up to 10^17.
