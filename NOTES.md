# Notes

## Open questions
- **Is the tolerance a distance, or an allowance for x and for y?** It's read as the second: each
  coordinate may be off by that much. That square contains the circle, so the bounds hold under both
  readings. They're larger than the first would need: a corner's own bound is 1.41 times the tolerance.
- **What if the spacing doesn't divide the sketch?** The grid starts at the top left, and the right
  and bottom edges always count as lines, so the last cells are narrower.
- **Should a very large bound count as unstable?** Only the corners' angles and areas do now. A long,
  low wall passes those, but magnifies errors: 20 m by 1 m at a tolerance of 10 mm has a bound of 210.2 mm,
  and 100 m by 0.3 m at 5 mm has 1671.8 mm. The bounds hold, and the last line gives the largest. A
  limit would refuse such walls, and friezes with them.
- **Should corners that look misnamed be refused?** They're taken as named, so any order that goes around
  the outline is accepted with no warning. Swapping left with right mirrors the mural, and swapping two
  opposite corners mirrors it and lays it on its side. The bounds don't cover that mistake. A check would
  have to fix which way x and y point, and would refuse a mural that's turned on purpose.

## Rules that must always hold
1. If the true corners are within the tolerance, the true mark is no farther from the printed one than
   the printed bound, rounding included.
2. Each mark is where the perspective mapping through my four measured corners puts it, to the nearest
   0.1 mm.
3. An outline that crosses itself, caves inward or has three corners nearly in line gets an
   explanation, and no marks.
4. A sound outline isn't refused, whichever way my axes point.
5. Every grid crossing is printed, once.

## Other rules
- A number that needs more than six decimal places, or is beyond about 9.2e12 mm, is refused and never
  rounded.
- The tolerance has no default, and may be 0. An option that's given twice is refused.
- The sketch's size and the spacing are taken as exact.
- Rows and columns count from 0. A mark that's halfway between two tenths goes to the even one.
- A bound of 1000 mm or more may stick out to the right of its column, whose width is set before the
  marks are worked out.
- A grid may have any number of crossings. They're printed as they're worked out.
