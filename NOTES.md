# Notes
A parade of N squares, each y penguins on a side, becomes one great square of side x when the king
joins it: N·y² + 1 = x².

## Open questions about the spec
- Does "how many were marching?" count the king? We take it that he joins later, so the answer is
  N·y². The verses say so, and x and y are printed too.
- Is the cruelest number the one with the largest answer, or the largest for its size? We rank by
  the answer alone, since the setter already chooses the size by choosing the range.
- Does the chakravala have to be run on every number in a range? We take it that it has to give
  every estimate, but that a number may be skipped if a theorem shows that it can't be among the
  cruelest. That's most of a wide range, and the output is the same.
- Should an answer that's too large for memory be refused? The spec sets no limit, so we try it, and
  the program ends when memory runs out. 9223372036854775804 has 6.3 billion digits, for one.
- Does `rank` have to count digits exactly? We take it that "about" will do. For 9999999999999999 it
  says 17, and the answer has 16. To be exact, it would solve any answer so near a power of ten.

## Rules that must always hold
1. Every printed answer fits its verse exactly, when I read its digits back and multiply them out.
2. No smaller parade fits the verse: the answer is the one that continued fractions give.
3. A number of squares that is a perfect square is refused, and no other positive number is.
4. A search never passes over a crueler number in my range for a milder one, however near their
   answers are.
5. Screening tens of thousands of numbers in the tens of millions, and solving the worst dozen,
   takes seconds at most.

## Other rules
- A parade has at least one penguin in each square, so y = 0 is never the answer.
- A number of squares below 1 is a wrong command line.
- If any number given to `solve` is a perfect square, nothing is printed for the others.
- A range with fewer candidates than were asked for gives all that it has.
- The order is that of the exact answers. Of numbers with the very same answer, such as 2 and 8, the
  smaller comes first.
- If two different answers are too close for their estimates, which takes logarithms that agree in
  about twelve digits, both are solved. That goes for `rank` too, with the time and memory it takes.
- The digit count that `rank` prints can be off by one next to a power of ten.
- The same number always gets the same verse.
- A closed output pipe ends the program quietly, with 141.
