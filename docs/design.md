# How the program works
A search runs the chakravala on its small quantities to estimate each answer. In a wide range, it
first puts a ceiling on each number's answer, and skips those that can't reach the leaders. A
leader is solved by a chain of squarings, which its estimate aims at the least solution.

## Words that the code uses
- The *wheel* is the chakravala on its small quantities. Each *turn* is one step of it, and
  multiplies a growing solution, α. A *lane* is one of many wheels that turn side by side. From 2^52
  on, the numbers are too large for the lanes, and each wheel turns *alone*.
- A *magnitude* is the base-10 logarithm of a number of penguins.
- An *estimate* gives an answer's magnitude, with a margin of error. A *rough* one is quicker than a
  *fine* one, and has a wider margin.
- A *ceiling* is a magnitude that a number's answer can't reach, as [ceiling.md](ceiling.md) shows.
  The *sieve* finds the numbers whose ceilings are high, which are the *candidates*.
- The *leaders* are the cruelest numbers found so far. The *bar* is a magnitude that a number has to
  reach to be of any use, so one whose ceiling is lower is skipped.
- A *cutoff* is a length of α that shows an answer to be too long, so that its wheel can be given up
  on. It's about a quarter of the answer's length.

## The files
| File in src/ | What it has |
|-|-|
| squares.stet | The numbers that allow a parade |
| chakravala.stet | The method's small quantities, as far as the middle of its cycle |
| sizes.stet, limits.stet | Magnitudes and cutoffs, and the digit limits |
| estimate.stet, lanes.stet, rough.stet | The estimates: one at a time, 32 side by side, and 64 in single precision |
| ceiling.stet, fermat.stet, sieve.stet | The ceilings, and finding the numbers whose ceilings are high |
| dealing.stet, screening.stet | Sharing candidates among the cores, and turning their wheels there |
| leaders.stet, ordering.stet, ties.stet | Thinning the leaders, putting them in their true order, and settling near ties |
| search.stet | What a search is asked, and the rounds that find the cruelest |
| rising.stet | Going up through a range for its first numbers or its records |
| lone.stet | Turning the largest numbers' wheels in stints, so that such a search can drop them |
| integer.stet, carry.stet, comparison.stet, decimal.stet | Long integers in base 10^6, and their digits |
| convolution.stet, fft.stet, roots.stet, pairs.stet | Their multiplication, by a fast Fourier transform |
| doubling.stet, solver.stet | The chain of squarings, and the full solution |
| answer.stet, remainder.stet, fraction.stet | The audit of the digits, by their remainders and by continued fractions |
| question.stet, verse.stet, report.stet, main.stet | What's asked, the poetry, the layout and the command line |
| value.stet, proofs/ | What limbs stand for, and the longer lemmas |

Each x.tests has the tests for x.stet. model.tests and paper.tests say what's right without using
the code that they check, while helpers.tests, panics.tests and wheels.tests only help to set tests
up.
The scripts in test/ run the built program at full size, all through test/program.py.
[checks.md](checks.md) says what the proofs and the tests cover.
