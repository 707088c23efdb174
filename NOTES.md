# Notes
A parade of N squares, each y penguins on a side, becomes one great square of side x when the king
joins it: N·y² + 1 = x². A riddle's answer is the number marching, N·y², or with `--count-king` the
number in the great square, x².

## Open questions about the spec
- Does rule 10 cover an upper limit that's no longer than the numbers of squares themselves? Numbers
  with more than B digits are never looked at, so one more digit can bring in ten times as many.
  From 10^18 + 1 to 10^18 + 10^8, `--max-digits 18` finds no riddle at once, and 19 takes seconds to
  say the same. That's taken to be the slowness of a small limit in a wide range, which README.md
  warns of.

## Rules that must always hold
1. Every printed answer fits its verse exactly, when I read its digits back and multiply them out.
2. No smaller parade fits the verse: the answer is the one that continued fractions give.
3. A number of squares that is a perfect square is refused, and no other positive number is.
4. A search lists exactly what I'd get by solving every number in my range, and then keeping,
   ordering and cutting as I asked. So it never passes over a crueler number for a milder one,
   however near their answers are.
5. Screening tens of thousands of numbers in the tens of millions, and solving the worst dozen,
   takes seconds at most, with digit limits or without. So does finding the records up to 10^8, or
   the first dozen numbers with 10,000 digits, however large TO is.
6. No number is listed whose answer is outside my limits, even by one digit, and `rank` never shows
   a count outside them.
7. A number whose answer is clearly outside my limits is passed over without being solved.
8. With `--count-king`, the printed answer is exactly the square of the great square's side, and
   exactly one more than the number marching.
9. A verse always asks for the very number that its solution gives, and that's the smallest that
   fits.
10. None of these makes a search with limits take more than about twice as long for the same reply,
    give or take a second: adding an upper limit that no answer comes near, raising the upper limit
    by one, or narrowing a range that has a lower limit.

## Other rules
- A parade has at least one penguin in each square, so y = 0, the king alone, is never the answer.
- A number of squares below 1 is a wrong command line.
- A search may skip a number that can't be listed, without running the chakravala on it.
- No answer is refused for its size unless I set a limit. One that's too large for memory is tried.
- If any number given to `solve` is a perfect square, nothing is printed for the others.
- A range with fewer candidates than were asked for gives all that it has.
- The order is that of the exact answers. Of numbers with the very same answer, such as 2 and 8, the
  smaller comes first.
- If two different answers are too close for their estimates, which takes logarithms that agree in
  about twelve digits, both are solved. That goes for `rank` too, with the time and memory it takes.
- So is an answer that's too close to a digit limit for its estimate, even if it's then left out.
- The digit count that `rank` prints can be off by one next to a power of ten, within any limits.
- The same number always gets the same verse. `--count-king` replaces its third stanza, with one
  that's the same for every number.
- A closed output pipe ends the program quietly, with 141.
