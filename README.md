# Cruel Penguin Riddles
N equal squares of penguins, joined by their king, regroup into one great square. How many were
marching? That's the Pell equation N·y² + 1 = x², and for some N its smallest answer is enormous.
This command finds those N, and prints each as a gentle verse with its solution.

    stet build -o tmp/penguins
    tmp/penguins solve 61                  # one riddle, with a 19-digit answer
    tmp/penguins hunt 50000000 50050000    # the cruelest dozen; the worst has 39,538 digits
    tmp/penguins rank 1 1000000 --top 5    # only the numbers, and their answers' sizes

A range includes both ends, and its perfect squares are passed over. The cruelest number is the one
with the most penguins marching, not counting the king. The program exits with 1 if it's given a
perfect square to solve or nothing else to search, 2 for a wrong command line, and 3 if its output
can't be written.

N can be as large as 2^63 - 1, but answers grow like √N: a cruel one near 10^13 has 13 million
digits, and takes 0.2 s and 80 MB. Far above that, ask `rank` for the size before you solve.

These were timed on four cores with AVX-512, writing to a file. With AVX2 they take about 1.6 times
as long.

| Command | Output | Time | Memory |
|-|-|-|-|
| `hunt 40000000 60000000` | 1 MB | 19 ms | 5 MB |
| `hunt 90000000 91000000 --top 1000` | 86 MB | 66 ms | 9 MB |
| `hunt 100000000000 100000050000` | 39 MB | 53 ms | 40 MB |

## How it works
A search runs the chakravala on its small quantities to estimate each answer. In a wide range, it
first puts a ceiling on each number's answer, and skips those that can't reach the leaders. A
leader is solved by a chain of squarings, which its estimate aims at the least solution.

| File in src/ | What it has |
|-|-|
| squares.stet | The numbers that allow a parade |
| chakravala.stet | The method's small quantities, as far as the middle of its cycle |
| estimate.stet, lanes.stet, rough.stet | The estimates: one at a time, 32 side by side, and 64 in single precision |
| ceiling.stet, fermat.stet, sieve.stet | The ceilings, and finding the numbers whose ceilings are high |
| screening.stet, ties.stet, search.stet | Keeping the leaders on all cores, settling near ties, and the rounds of a search |
| integer.stet, carry.stet, comparison.stet, decimal.stet | Long integers in base 10^6, and their digits |
| convolution.stet, fft.stet, roots.stet, pairs.stet | Their multiplication, by a fast Fourier transform |
| doubling.stet, solver.stet | The chain of squarings, and the full solution |
| answer.stet, fraction.stet | The audit of the digits, and its continued fractions |
| verse.stet, report.stet, main.stet | The poetry, the layout and the command line |

## How sure it is
**Proved**
- The test for a perfect square refuses every perfect square and no other positive number, and a
  perfect square really has no parade. That the commands report the refusal is only tested.
- A turn of the chakravala in chakravala.stet never overflows, and keeps its small quantities small
  and its divisions exact. That it picks the best turn and stops in the middle is only tested. So
  are the turns that the vector code and the solver take, which are nearly all of them.

**Checked on every answer, before it's printed.** If any check fails, the program panics.
- x and y are multiplied out, and have to satisfy the equation exactly.
- Every digit is read back from the text, and has to give the very numbers that were multiplied.
- x and y have to agree with the continued-fraction method modulo 2^64.

Long products are worked out in floats. Each one checks that its columns are near whole numbers, and
is done again with limbs of half the size if they aren't. That's a check, and not a proved bound on
the rounding.

**Argued on paper, and tested**
- No answer reaches its ceiling, so a search skips no leader. [docs/ceiling.md](docs/ceiling.md)
  derives that from the class number formula, with no unproved hypothesis. The tests try it on
  every N up to 5,000, on prime powers and on numbers with square factors, and compare searches
  with turning every wheel. Nothing checks it as the program runs.

**Only tested**
- Answers agree in full with continued fractions, and so are the smallest: for every N up to
  30,000, a hunt's worst dozen near 90 million, and a few with short cycles near 2^63.
- The long arithmetic agrees with another library's. Python multiplies out the answers of the three
  hunts above, and one of 13 million digits.
- Estimates agree with exact answers, the vector code with the integer code, and a search with
  solving its whole range.
- A hunt through 90,000 numbers near 90 million takes less than 10 seconds.
