# Notes

## Open questions
None.

## Rules that must always hold
1. If the true corners are within the tolerance, the true mark is no farther from the printed one than
   the printed bound, rounding included.
2. Each mark is where the perspective mapping through my four measured corners puts it, to the nearest
   0.1 mm.
3. Corners whose outline crosses itself, caves inward or has three corners nearly in line get an
   explanation, and no marks or list.
4. A sound outline isn't refused, whichever way my axes point.
5. Every grid crossing is printed, once. The edge list has each of the same grid's lines, once.
6. If my measurements are within the tolerance, each true distance is within its bound of the listed
   one, rounding included. With `--from-bottom`, a row's true distance is from the true bottom corner.
7. Six lengths that no flat, convex outline fits within the tolerance never get a list, and lengths that
   one fits are never said to disagree.
8. Corners and exact lengths for one outline give the same distances.
9. Along an edge the distances never decrease as they're listed, and run from 0 to its measured length,
   rounded.
10. A row is at the same place on the wall whichever end I measure from, apart from rounding.
11. I get a warning exactly when its rule calls for one. It's a line on standard error, after the whole
    table or list. It only comes with exit code 0, and never changes that, even if it can't be written.
12. A length gets a warning if the same command would also get a list with that one longer, or shorter,
    by exactly 20 times the tolerance. At a tolerance of 0, none does.
13. Corners get a warning if, as measured, the top-left's x is greater than the top-right's, and the
    bottom-left's is greater than the bottom-right's.

## Other rules
- A number that needs more than six decimal places, or is beyond about 9.2e12 mm, is refused and never
  rounded.
- The tolerance has no default, and may be 0. An option that takes a value is refused if it's given
  twice. `--edges` and `--from-bottom` may be repeated.
- If corners or lengths are missing, the first that's missing is named. With neither, that's `--top-left`.
  That, or a mix of the two, is reported before `--from-bottom` is refused for lack of `--edges`.
- The sketch's size and the spacing are taken as exact.
- Rows and columns count from 0. A mark or a distance that's halfway between two tenths goes to the even
  one.
- No outline is refused for the size of its bounds, or for the order in which its corners are named.
- At a tolerance of 0, a distance's bound is 0.0 if the distance is exact, and otherwise 0.1.
- Lengths have to pass each check at all four corners before the next check is made. A refusal names the
  first corner that fails, in the order top-left, top-right, bottom-right, bottom-left.
- In rule 12, a change that leaves a length at 0 or less, or too large to read, doesn't get a list.
- For a sketch of 400x300 with spacing 100 and tolerance 3, no bound is over 70.0 for the lengths 2005,
  2005, 2828, 2828, 2142, 4000, or over 35.0 for 2031, 2031, 2828, 2828, 2353, 4000. That holds from
  either end, and whichever corner is the nearly straight one.
- A bound of 1000 mm or more may stick out to the right of its column, whose width is set before the
  marks are worked out. In the edge list, that can only happen after the first 1,000 columns or rows
  that are listed.
- A grid may have any number of crossings or lines. They're printed as they're worked out.
