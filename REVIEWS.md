# Reviews
## 2027-01-07, of 71660a2
I found one bug, which is about time. I saw no wrong answer, wrong list or panic.

### Bug: one more digit in `--max-digits` turns seconds into minutes
    hunt 1000000000000000001 1000000000000000600 --max-digits 1000000    # 11 s
    hunt 1000000000000000001 1000000000000000600 --max-digits 1000001    # 173 s

- **What's right:** the second should take about as long as the first. It asks almost the same
  question of the same 600 numbers, so the first shows that seconds will do. And README.md tells a
  setter to use `--max-digits` for numbers this large.
- **What it did:** it printed the very same twelve riddles, after three minutes on four cores.
- It happens at other sizes too. `rank 10000000000000001 10000000000002000` takes 3 s with
  `--max-digits 100000`, and 57 s with `--max-digits 100001`.

### Known gaps, for the owner to decide
README.md or NOTES.md names each of these, so I don't count them as bugs.
1. **An answer that can't fit in memory is tried, with no warning.** `solve 9000000000000000041` has
   4.9 billion digits, which need about 30 GB. On a 24 GB machine it had said nothing and taken 6 GB
   when I stopped it, after 30 s. Should it refuse, or give the size first?
2. **Asking for short answers in a wide range is slow.** `rank 1 9223372036854775807 --max-digits 8`
   takes 18 s. With `--max-digits 9` it had printed nothing after a minute. README.md suggests that
   very TO with `--min-digits`, so a setter may well try it here.
3. **`rank`'s count can be one off.** `rank 9999999999999999 9999999999999999` says "about 17
   digits", and the answer has 16. `hunt`, `solve` and the limits go by the true length.
4. **`--count-king` can change what a search picks,** though its ticket says that it doesn't.
   `rank 11 11 --max-digits 2` lists 11, and with the king it finds no riddle. That's the open
   question in NOTES.md.

### What I tried
- About 390,000 answers, with the king or without, against plain continued fractions in GMP: random
  N up to 2^40, and N up to 2^63 - 1 that have short cycles or large square factors, or are next to
  a power of 2 or 10. GMP also multiplied out an answer of 172 million digits.
- 4,495 searches with random mixes of all the options, against solving the whole range. The limits
  were on an answer's length or one away. The ranges were within 1 to 400,000, and near 10^7, 10^8
  and 10^10. With an upper limit and no `--records`, they were also near 10^12, 2^40, 2^52, 10^16,
  10^18 and 2^63.
- 149 ranges up to about 2^45, on one to four cores, against the program's own listing of the whole
  range, which skips nothing. And the ceilings of 3,817 numbers with a prime's square as a factor.
- Odd command lines, the largest values of every option, a full disk and a closed output.
- Two slips in a copy of the code, which `stet prove` still passed: printing another riddle's verse,
  and judging the limits by the length of y. README.md's words on what's proved hid both gaps.
