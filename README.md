# Cruel Penguin Riddles
This command is for puzzle setters who want a question that sounds easy and has an answer thousands
of digits long. Penguins parade in N equal squares. Their king joins them, and they all regroup into
one great square. How many were marching?

If each small square is y penguins wide and the great square is x wide, that's the Pell equation
N·y² + 1 = x². For some N, even its smallest answer is enormous. The program finds those N, and
prints each as a gentle verse with its solution. The more penguins march, the *crueler* N is.

## Running a hunt
Build the program in the project's top folder. Then hunt for the cruelest riddle that has from 1 to
100 squares:

    stet build -o tmp/penguins
    tmp/penguins hunt 1 100 --top 1

The hunt prints this:

    ~ The Parade of 61 Squares ~

    Hush now, little chick, and I'll tell of the floe
    Where penguins once went on parade in the snow,
    In 61 squares, solid and tight,
    All matching in number, all black and all white.

    Their king, who had breakfasted late on some krill,
    Came sliding to join them, face down, from the hill.
    They shuffled about, and with him standing there
    They made, all together, one great solid square.

    So count on your flippers, and take your own time;
    There's nothing to fear in this innocent rhyme.
    How many were marching before the king came?
    The least that will do is what wins you the game.

    Solution of 61 * y^2 + 1 = x^2. The answer has 19 digits.
    Penguins marching: 3119882982860264400
    Side of each square (y): 226153980
    Side of the great square (x): 1766319049

Larger numbers are far crueler. `tmp/penguins hunt 50000000 50050000` prints a dozen riddles, and
the worst answer has 39,538 digits. There are three commands:

- `hunt FROM TO` prints the cruelest riddles in a range, with their solutions. A range includes both
  its ends, and its perfect squares are passed over, since they allow no parade.
- `rank FROM TO` lists the same numbers in the same order, but only gives the size of each answer,
  as in `61 squares: about 19 digits`.
- `solve N...` prints the riddle and the solution for each number of squares that you give it.

## Choosing riddles by their answers
`hunt` and `rank` take these options in any combination. `solve` takes none of them.

| Option | What it does |
|-|-|
| `--min-digits A` | Keeps only the numbers whose answers have at least A digits |
| `--max-digits B` | Keeps only those whose answers have at most B. One that's clearly longer isn't solved |
| `--records` | Keeps only those whose answers are strictly larger than every smaller number's, from FROM on |
| `--fewest-squares` | Lists them in rising order, in place of cruelest first, and stops once it has enough |
| `--top N` | Applies last, and prints the first N that are kept, or all if there are fewer. It's 12 by default |

For example, this finds the fewest squares whose answer has at least 1,000 digits, which is 56,149:

    tmp/penguins hunt 1 9223372036854775807 --min-digits 1000 --fewest-squares --top 1

A limit is from 1 to 2^63 - 1, and A can't be above B. An answer's true length decides, however
near it is to a power of ten. There the count that `rank` prints may be one off, but it's never
outside the limits. Records are judged before the limits, so a number that they leave out still
sets its record. If nothing is kept, the program says "no riddle" and the range on standard error.

## Counting the king
With `--count-king`, a riddle asks how many penguins stand in the great square: the marchers and
their king, which is x². The verse's third stanza asks for that, and the solution gives it as
`Penguins in the great square: `, in place of `Penguins marching: `. The king alone is never the
answer. `hunt`, `rank` and `solve` all take the option, along with any of their others.

A search lists the same numbers in the same order as it does without the option, with one exception.
Where x is a power of ten, the king adds a digit, and the digit limits go by the answer that's
printed. So does `rank`'s count. 11 squares have 99 marchers, and 100 penguins in the great square,
so with `--count-king`, `--max-digits 2` leaves 11 out and `--min-digits 3` keeps it.

## Exit codes
| Code | What it means |
|-|-|
| 0 | The program printed what you asked for. |
| 1 | A search kept nothing, or a number to solve is a perfect square, or so is the only number in a range. |
| 2 | The command line is wrong. |
| 3 | The output couldn't be written. |
| 102 | Memory ran out. The system may kill the program before it can say so. |
| 141 | The output's pipe was closed, as by `head`. The program ends quietly. |

## Time and memory
N can be as large as 2^63 - 1, but answers grow like √N: a cruel one near 10^13 has 13 million
digits, and takes 0.2 s and 80 MB. Far above that, set `--max-digits`, or ask `rank` for the size
before you solve. An answer needs 6 to 9 bytes for each digit, and each core may be working on one.
Near 2^63, `rank` itself can take most of a minute for a handful of numbers.

These were timed on four cores with AVX-512, writing to a file. With AVX2 they take about 1.6 times
as long.

| Command | Output | Time | Memory |
|-|-|-|-|
| `hunt 40000000 60000000` | 1 MB | 21 ms | 5 MB |
| `hunt 90000000 91000000 --top 1000` | 86 MB | 80 ms | 9 MB |
| `hunt 100000000000 100000050000` | 39 MB | 59 ms | 40 MB |
| `hunt 1 9223372036854775807 --min-digits 10000 --fewest-squares` | 0.3 MB | 8 ms | 3 MB |
| `hunt 50000000 50050000 --min-digits 5000 --max-digits 6000` | 0.2 MB | 12 ms | 4 MB |
| `rank 1 100000000 --records --top 1000` | 9 KB | 0.2 s | 8 MB |

An upper limit that no answer comes near costs no time, so it's safe to add a generous one. Among
huge answers, a lower `--max-digits` saves time, and the cost rises gradually with the limit.
Reaching the first numbers with a million digits, near 2·10^10, takes a minute.

**A search for the cruelest under a small upper limit slows with the width of its range, and with a
TO of 9223372036854775807 it may never finish.** Short answers turn up anywhere, so it has to look
at nearly every number that's short enough itself. `rank 1 100000000 --max-digits 5000` takes 12 s,
where it takes 0.03 s with no limit. `rank 1 9223372036854775807 --max-digits 8` takes 10 s, and
each further digit takes about ten times as long. The ways out are a smaller TO, or
`--fewest-squares`, which stops once it has enough.

While TO has more digits than `--max-digits` allows, raising that limit brings in more numbers to
look at, and may cost much more. From 10^18 + 1 to 10^18 + 10^8, `--max-digits 18` finds no riddle
at once, and 19 takes seconds to say the same.

## How sure it is
**Every answer is checked before it's printed,** and the program panics if a check fails. It
multiplies the solution out, reads the digits back, and tries the equation on their remainders by a
16-digit number. To check that the answer is the smallest, it compares x and y with those of a
second method, continued fractions, by their remainders modulo 2^64.

**One rule is proved in full.** The test for a perfect square refuses every perfect square and no
other positive number, and a perfect square really has no parade. That the commands report the
refusal is only tested.

**The other proofs each cover one step,** and the code that joins the steps is only tested. For
example, reading the digits back and the two checks by remainders are proved to do what they say,
and no answer is made without passing them. That a right answer passes them is only tested.

**The rest is only tested.** That includes the long multiplication, the wording of the verses, the
speed, and that a search lists just what solving every number in its range would, within your
limits. A search goes by estimates of the answers' sizes, whose margins of error aren't proved. It
also skips numbers that can't be listed, for reasons that are argued on paper and tested. The tests
compare searches with solving whole ranges, and with searches that skip nothing. Above 2^52, they
only do so where the listed answers are short.

## For programmers
- [NOTES.md](NOTES.md) has the rules that must always hold.
- [docs/design.md](docs/design.md) says how the program works, and what each file has.
- [docs/checks.md](docs/checks.md) goes through the proofs and the tests, rule by rule.

To check a change, run `stet prove --thorough` and then `stet test --thorough --scripts`.
