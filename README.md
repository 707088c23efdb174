# Cruel Penguin Riddles
N equal squares of penguins, joined by their king, regroup into one great square. How many were
marching? That's the Pell equation N·y² + 1 = x², and for some N its smallest answer is enormous.
This command finds those N, and prints each as a gentle verse with its solution.

    stet build -o tmp/penguins
    tmp/penguins solve 61                  # one riddle, with a 19-digit answer
    tmp/penguins hunt 50000000 50050000    # the cruelest dozen; the worst has 39,538 digits
    tmp/penguins rank 1 1000000 --top 5    # only the estimates, with nothing solved

A range includes both ends, and its perfect squares are passed over. The cruelest number is the one
with the most penguins marching, not counting the king. The program exits with 1 if it's given a
perfect square to solve or nothing else to search, 2 for a wrong command line, and 3 if its output
can't be written.

On four cores that hunt takes 0.03 s, and ranking every number up to 100 million takes 27 s. N can
be as large as 2^63 - 1, but answers grow like √N: a cruel one near 10^12 has six million digits
and takes 6 s. Above that, ask `rank` for the size before you solve.

## How it works
| File in src/ | What it has |
|-|-|
| squares.stet | The numbers that allow a parade |
| chakravala.stet | The method's small quantities, as far as the middle of its cycle |
| estimate.stet, lanes.stet, search.stet | The screening: one number, 32 side by side, and a range on all cores |
| limbs.stet, natural.stet | Long integers in base 10^18, with Karatsuba's multiplication |
| solver.stet, answer.stet | The full solution, and the audit of its digits |
| verse.stet, report.stet, main.stet | The poetry, the layout and the command line |

## How sure it is
**Proved**
- The test for a perfect square refuses every perfect square and no other positive number, and a
  perfect square really has no parade. That the commands report the refusal is only tested.
- A turn of the chakravala in integers never overflows, and keeps its small quantities small and
  its divisions exact. That it picks the best turn and stops in the middle is only tested.

**Checked on every answer, before it's printed.** If either check fails, the program panics.
- The digits are read back and multiplied out, and have to satisfy the equation exactly.
- x and y have to agree with the continued-fraction method modulo 2^64.

**Only tested**
- Answers agree in full with continued fractions, and so are the smallest: for every N up to
  30,000, a hunt's worst dozen near 90 million, and a few with short cycles near 2^63.
- The long arithmetic agrees with another library's and with plain long multiplication.
- Estimates agree with exact answers, the vector code with the integer code, and a search with
  solving its whole range.
- A hunt through 90,000 numbers near 90 million takes less than 10 seconds.
