# Notes

## Open questions
- **Is the tolerance a distance, or an allowance for x and for y?** It's read as the second: each
  coordinate may be off by that much. That square contains the circle, so the bounds hold under both
  readings. They're larger than the first would need: a corner's own bound is 1.41 times the tolerance.
- **What if the spacing doesn't divide the sketch?** The grid starts at the top left, and the right
  and bottom edges always count as lines, so the last cells are narrower.

## Rules that must always hold
1. If the true corners are within the tolerance, the true mark is no farther from the printed one than
   the printed bound, rounding included.
2. Each mark is where the perspective mapping through my four measured corners puts it, to the nearest
   0.1 mm.
3. An outline that crosses itself, caves inward or has three corners nearly in line gets an
   explanation, and no marks.
4. A sound outline isn't refused, whichever way my axes point.
5. Every grid crossing is printed, once.

## Other rules
- A number with more than six decimal places, or beyond about 9.2e12 mm, is refused and never rounded.
- The tolerance has no default, and may be 0. An option that's given twice is refused.
- The sketch's size and the spacing are taken as exact.
- Rows and columns count from 0. A mark that's halfway between two tenths goes to the even one.
- Swapping both left corners with both right ones gives a mirrored mural and no warning, since that
  can't be told from an axis that points the other way.
- A grid may have any number of crossings. They're printed as they're worked out.
