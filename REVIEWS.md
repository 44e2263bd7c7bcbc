# Reviews

## 2027-01-06, at 6839468
No bug found.

### What I tried
- About 9,500 drawn jobs against a separate model in exact fractions and 90-digit decimals: corners and
  lengths, from the top and the bottom, on walls from 1 mm to 1e11 mm, skewed, turned, mirrored, long and
  thin. Every verdict, 29,500 marks and 73,600 distances matched. Each mark's bound was the worst case,
  rounded up, and each distance's bound held for the true outlines that I tried.
- What's only tested about lengths: they got a list just when a separate search found an outline that
  fits, and a refusal named the right corner. Lengths that only irrational corners fit are accepted.
- About 65 odd options and numbers: signs, exponents, commas, spaces, units, bytes that aren't UTF-8,
  overflow, repeats and values on flags. Each was read rightly or refused with 2.
- Ties, values just below 0, a last cell of 1 nm, and the largest numbers that can be read.
- A full disk, a limit on the file's size, a closed output and a closed pipe. None was silent but the pipe.
- 121,000 marks took 24 s, and 70,000 lines of the edge list took 1.6 s.
- A bound of 1000 mm or more sticks out of its column, as NOTES.md says. It's still easy to read.

### For the owner to decide
These aren't bugs, since a measurement is outside the tolerance or the wall isn't flat. But each exits
with 0 and no warning, and could put chalk in the wrong place. All use `--sketch 400x300 --spacing 200`.

1. **A long wall's short side can be misread by 200 mm.** For a wall of 20 by 2 m, give `--tolerance 5
   --top 20000 --right 2000 --bottom 20000 --left 2200 --rising 20100 --falling 20100`. The middle column
   is listed at 10476.0 with a bound of 29.0, and belongs at 10000.0. README.md warns of this. Should the
   program warn too?
2. **Swapped lengths can be accepted on an ordinary wall.** Take README.md's six lengths, and swap left and
   right: `--tolerance 3 --top 4082 --right 2950 --bottom 3985 --left 3023 --rising 5144 --falling 4890`.
   The middle column is listed at 2068.1 along the top with a bound of 5.4, and belongs at 2017.5.
   Swapping the diagonals is accepted too. README.md only warns of swapped names for corners.
3. **Swapped corner names can mirror the mural.** Take README.md's corners, and swap left for right at both
   the top and the bottom. Column 0 is then on the right of the wall. README.md warns of this.
4. **Lengths that agree don't show that the wall is flat.** On a wall of 4 by 3 m whose top-right corner
   stands out by 200 mm, the tape reads `--top 4005 --right 3007 --bottom 4000 --left 3000 --rising 5004
   --falling 5000`, and that gets a list at `--tolerance 3`. README.md says that the bounds take the
   outline to be flat, but it also gives a wall that isn't flat as a reason for "disagree", so a user may
   count on that check.

## 2027-01-06, at 9634cb3
No bug found. The code hasn't changed since the review above, so I looked where that one didn't.

### What I tried
- The explanations for corners: all 6,561 ways to put four corners on an uneven 3 by 3 lattice, repeats
  included. Each verdict, and the corner or edges that it named, matched a separate check.
- Each limit at its edge, and 1 nm to either side: the 2% of the area for corners and for lengths, a
  corner's sine of 1/60, three times the tolerance, and both ends of "disagree". All fell as README.md says.
- 6,000 sets of lengths with a corner near straight, over a third of them from outlines that cave in or
  cross. Tolerances were near the first check's limit, and most errors were at the tolerance's ends. No
  convex outline was said to disagree, and every bound held for those. Ten of the others got a list,
  rightly, since a convex outline fitted them too.
- The same jobs turned by a quarter, so that the diagonals trade places. The verdicts didn't change, and
  the rows from the bottom matched the turned job's columns, bounds included.
- Snapping lines between the edge list's marks. For 300 walls given by corners, they crossed within 0.08 mm
  of the right place. For 11 given by lengths, they crossed within the list's largest bound for each true
  outline that I tried, though nothing promises that.
- A reader that waits two minutes, a non-blocking pipe, a terminal, stopping and continuing, and an empty
  or German environment. The output was whole and the same. A terminal that goes away gives 3 and a message.
- SIGINT, SIGTERM and SIGHUP, while working and while blocked. Each ended it at once by that signal, and left
  whole lines in the file. A closed or full standard error changed no exit code.
- Memory didn't grow over 25 s of a huge table or list.

### For the owner to decide
Neither is a bug, but each exits with 0 and no warning. They follow on from the four above, and use
`--sketch 400x300 --tolerance 3`.

5. **A mistyped corner isn't caught.** Six lengths partly check each other, but four corners can't. In
   README.md's first example, type `--top-right 4210,3080` for 4120. Row 0, column 2 moves by 67.5 mm, with
   a bound of 6.5. README.md's examples of what can pass the checks don't include this. Should it suggest
   taping a diagonal to check the corners?
6. **Bounds from lengths are very cautious near a straight corner.** `--spacing 100 --top 2005 --right 2005
   --bottom 2828 --left 2828 --rising 2142 --falling 4000` has a corner of 172°. Its largest bound is 491.1,
   but the worst error that I found among outlines that fit was 38.3 mm. Its corners, to the nearest
   millimeter, get 32.4 with `--edges`. SPEC.md allows a cautious bound, but a user may give up on a wall
   that could be painted.
