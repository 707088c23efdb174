# Notes
## Rules that must always hold
1. Every printed answer is the very number that its verse asks for, and the smallest that fits. When
   I read the digits back and multiply them out, N·y² + 1 is exactly x², and x and y are the least
   positive ones, which continued fractions give. The answer is exactly N·y², the number marching,
   or with `--count-king` exactly x², which is one more.
2. A number of squares that is a perfect square is refused, and no other positive number is.
3. A search lists exactly what I'd get by solving every number in my range, and then keeping,
   ordering and cutting as I asked. So it never passes over a crueler number for a milder one,
   however near their answers are. It lists no number whose answer is outside my limits, even by one
   digit, and `rank` never shows a count outside them.
4. A number whose answer is clearly outside my limits is passed over without being solved.
5. Screening tens of thousands of numbers in the tens of millions, and solving the worst dozen,
   takes seconds at most, with digit limits or without. So does finding the records up to 10^8, or
   the first dozen numbers with 10,000 digits, however large TO is.
6. None of these makes a search with limits take more than about twice as long for the same reply,
   give or take a second: adding an upper limit that no answer comes near, raising the upper limit
   by one, or narrowing a range that has a lower limit. This doesn't cover raising an upper limit
   while TO has more digits than it allows. That brings in more numbers to look at, and may cost
   much more.

## Other rules
- A number of squares below 1 is a wrong command line.
- No answer is refused for its size unless I set a limit. One that's too large for memory is tried.
- If any number given to `solve` is a perfect square, nothing is printed for the others.
- Of numbers with the very same answer, such as 2 and 8, the smaller comes first.
- Where estimates are too close to call, answers are solved, even by `rank`, with the time and
  memory that takes. That happens to two different answers whose logarithms agree in about twelve
  digits, and to one that's as near to a digit limit, even if it's then left out.
- The same number always gets the same verse. The third stanza that `--count-king` puts in is the
  same for every number.
