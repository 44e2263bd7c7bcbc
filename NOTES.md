# Notes

## Rules that must always hold
1. If my measurements are within the tolerance, each true mark or distance is within its bound of the
   printed one, rounding included. With `--from-bottom`, a row's true distance is from the true bottom
   corner.
2. Each mark is where the perspective mapping through my four measured corners puts it, to the nearest
   0.1 mm.
3. Corners whose outline crosses itself, caves inward or has three corners nearly in line get an
   explanation, and no marks or list. A sound outline isn't refused, whichever way my axes point.
4. Every grid crossing is printed, once. The edge list has each of the same grid's lines, once.
5. Six lengths that no flat, convex outline fits within the tolerance never get a list, and lengths that
   one fits are never said to disagree.
6. Corners and exact lengths for one outline give the same distances.
7. Along an edge the distances never decrease as they're listed, and run from 0 to its measured length,
   rounded.
8. A row is at the same place on the wall whichever end I measure from, apart from rounding.
9. I get a warning in just these two cases. It's a line on standard error, after the whole table or list.
   It only comes with exit code 0, and never changes that, even if it can't be written.
   - A length gets one if the same command would also get a list with that length longer, or shorter, by
     exactly 20 times the tolerance. At a tolerance of 0, none does. A change that leaves the length at 0
     or less, or too large to read, doesn't get a list.
   - Corners get one if, as measured, the top-left's x is greater than the top-right's, and the
     bottom-left's is greater than the bottom-right's.

## Other rules
- A number that needs more than six decimal places, or is beyond about 9.2e12 mm, is refused and never
  rounded.
- The tolerance has no default. An option that takes a value is refused if it's given twice. `--edges` and
  `--from-bottom` may be repeated.
- If corners or lengths are missing, the first that's missing is named. With neither, that's `--top-left`.
  That, or a mix of the two, is reported before `--from-bottom` is refused for lack of `--edges`.
- The sketch's size and the spacing are taken as exact.
- No outline is refused for the size of its bounds, or for the order in which its corners are named.
- Lengths have to pass each check at all four corners before the next check is made. A refusal names the
  first corner that fails, in the order top-left, top-right, bottom-right, bottom-left.
- For a sketch of 400x300 with spacing 100 and tolerance 3, no bound is over 70.0 for the lengths 2005,
  2005, 2828, 2828, 2142, 4000, or over 35.0 for 2031, 2031, 2828, 2828, 2353, 4000. That holds from
  either end, and whichever corner is the nearly straight one.
- A grid may have any number of crossings or lines. They're printed as they're worked out.
