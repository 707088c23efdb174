# Reviews
## 2027-01-07, a second look, of f04adcb
I looked where the review below didn't, and found one more bug, also about time. I saw no wrong
answer, wrong list or panic. The code hasn't changed since that review, so its findings still stand.

### Bug: with `--min-digits`, a range takes minutes where a wider one takes seconds
    rank 100000000000000001 100000000000002100 --min-digits 2000000000    # 12 s
    rank 100000000000000001 100000000000002000 --min-digits 2000000000    # 192 s

- **What's right:** the second should take no longer than the first. It asks the same question of
  2,000 of the same 2,100 numbers. Adding `--fewest-squares` to it gets the same reply in 18 s.
- **What it did:** it said "no riddle", as the first did, but after three minutes on four cores.
- It happens with a riddle to list, too. With `--min-digits 341211402`, `rank` lists the same one
  number from 10000000000000001 to 10000000000002048 in 15 s, and to 10000000000002047 in 58 s.

### A known gap, for the owner to decide
**An upper limit that leaves nothing out can turn seconds into minutes.**

    rank 1 1000000000000 --min-digits 13000000                           # 5 s
    rank 1 1000000000000 --min-digits 13000000 --max-digits 100000000    # 168 s

Both say "no riddle". README.md warns that an upper limit can slow a wide search, so I don't count
it as a bug. But its reason is that short answers turn up anywhere, and this search wants none. A
setter who always adds `--max-digits` to protect their memory wouldn't expect the wait.

### What I tried
- **Wide searches.** 2,521 random mixes of all the options, against plain continued fractions for
  every N below 70 million. Ranges were up to that wide, and many were within two of 2^20, 2^25 or
  2^26 numbers, where a search starts a new slab. `--top` went up to about 30,000.
- **Other builds and cores.** Those searches were shared among the plain build, the release and one
  with `--no-avx512`, with `STET_CORES` from 3 to 256. The last two builds also gave the same
  checksums for 14 GB of riddles, from hunts near 2^40, 2·10^13 and 3·10^14.
- **Large N.** 248 searches, most with `--records`, across 2^40 and 2^52 and near 10^13 and 10^14,
  against the program's own listing of the whole range.
- **Hard numbers to solve.** 171,295 from 4·10^15 to 2^63 with large square factors and cycles of up
  to 60,000 steps passed the program's own audit. I checked 30,000 of them against continued
  fractions modulo 2^61 - 1, and 7,134 more that are built from powers, like (2^n + 3)² - 8.
- **A huge answer.** `solve 9000000000000000044 --count-king` has 1.45 billion digits, and passed
  the same check. It took 59 s and 11 GB, and wrote 2.9 GB.
- **Output and limits.** A slow reader, a pipe that doesn't block, a socket, a terminal, and being
  stopped and resumed all gave the same bytes. Signals end it at once. Running out of memory exits
  with 102, and a write that's refused for the file's size with 3. Piping `rank`'s numbers into
  `solve` gives what `hunt` does.

## 2027-01-07, of 71660a2
I found one bug, which is about time. I saw no wrong answer, wrong list or panic.

### Bug: one more digit in `--max-digits` turns seconds into minutes
    hunt 1000000000000000001 1000000000000000600 --max-digits 1000000    # 11 s
    hunt 1000000000000000001 1000000000000000600 --max-digits 1000001    # 173 s

- **What's right:** the second should take about as long as the first. It asks almost the same
  question of the same 600 numbers, so the first shows that seconds will do. And README.md tells a
  setter to use `--max-digits` for numbers this large.
- **What it did:** it printed the very same twelve riddles, after three minutes on four cores.
- It happens at other sizes too. `rank 10000000000000001 10000000000002000` takes 3 s with
  `--max-digits 100000`, and 57 s with `--max-digits 100001`.

### Known gaps, for the owner to decide
README.md or NOTES.md names each of these, so I don't count them as bugs.
1. **An answer that can't fit in memory is tried, with no warning.** `solve 9000000000000000041` has
   4.9 billion digits, which need about 30 GB. On a 24 GB machine it had said nothing and taken 6 GB
   when I stopped it, after 30 s. Should it refuse, or give the size first?
2. **Asking for short answers in a wide range is slow.** `rank 1 9223372036854775807 --max-digits 8`
   takes 18 s. With `--max-digits 9` it had printed nothing after a minute. README.md suggests that
   very TO with `--min-digits`, so a setter may well try it here.
3. **`rank`'s count can be one off.** `rank 9999999999999999 9999999999999999` says "about 17
   digits", and the answer has 16. `hunt`, `solve` and the limits go by the true length.
4. **`--count-king` can change what a search picks,** though its ticket says that it doesn't.
   `rank 11 11 --max-digits 2` lists 11, and with the king it finds no riddle. That's the open
   question in NOTES.md.

### What I tried
- About 390,000 answers, with the king or without, against plain continued fractions in GMP: random
  N up to 2^40, and N up to 2^63 - 1 that have short cycles or large square factors, or are next to
  a power of 2 or 10. GMP also multiplied out an answer of 172 million digits.
- 4,495 searches with random mixes of all the options, against solving the whole range. The limits
  were on an answer's length or one away. The ranges were within 1 to 400,000, and near 10^7, 10^8
  and 10^10. With an upper limit and no `--records`, they were also near 10^12, 2^40, 2^52, 10^16,
  10^18 and 2^63.
- 149 ranges up to about 2^45, on one to four cores, against the program's own listing of the whole
  range, which skips nothing. And the ceilings of 3,817 numbers with a prime's square as a factor.
- Odd command lines, the largest values of every option, a full disk and a closed output.
- Two slips in a copy of the code, which `stet prove` still passed: printing another riddle's verse,
  and judging the limits by the length of y. README.md's words on what's proved hid both gaps.
