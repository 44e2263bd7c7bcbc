# mural

This command helps you copy a gridded sketch onto a flat wall area that isn't a rectangle. You give it the
sketch's size, the grid's spacing and your measurements of the wall. It tells you where to chalk the grid,
and gives each mark a bound, which is how far off that mark can be. It uses the homography, or perspective
mapping, that takes the sketch's four corners to the wall's.

## Corners or lengths?
You can measure the wall in either of two ways.

- **Use [four corners](#from-four-corners)** if you can measure along a level and a plumb line from one
  origin. You get a table with the position of every crossing of the grid. Nothing checks the corners
  against each other.
- **Use [six lengths](#from-six-lengths)** if you only have a tape and a chalk line. You get an edge list,
  which says where to mark the four edges so that you can snap the lines between them. The lengths partly
  check each other.

If you have corners but would rather snap lines, add `--edges` to get the edge list in place of the table.
With lengths, that option changes nothing.

Give all four corners or all six lengths, and not some of each. Either way, read about the
[slips that can pass the checks](#slips-that-can-pass-the-checks) before you chalk.

## Running it
Build the program with `stet build`, which writes tmp/main. `tmp/main --help` lists its options. All lengths
are in millimeters, with up to six decimal places. Every job needs these three options:

- `--sketch` is the sketch's width and height.
- `--spacing` is the distance between the grid's lines. It's measured on the sketch, from its top left. The
  right and bottom edges are always lines. Rows and columns count from 0.
- `--tolerance` is how far off each corner's x, each corner's y or each length may be. It may be 0.

### From four corners
Each corner is X,Y from any one origin, along a level x and a plumb y. y may point up or down.

    tmp/main --sketch 400x300 --spacing 150 --tolerance 3 \
      --top-left 40,2950 --top-right 4120,3080 --bottom-right 3985,60 --bottom-left 0,0

That prints the table of marks:

    All lengths are in millimeters. Each true mark is within its bound of the one listed.

    row  column  sketch x  sketch y  wall x  wall y  bound
      0       0         0         0    40.0  2950.0    4.3
      0       1       150         0  1548.1  2998.1    7.0
      0       2       300         0  3082.3  3046.9    6.4
      0       3       400         0  4120.0  3080.0    4.3

      1       0         0       150    19.8  1458.2    5.3
      1       1       150       150  1510.3  1493.0    6.9
      1       2       300       150  3026.5  1528.4    6.2
      1       3       400       150  4051.7  1552.4    5.4

      2       0         0       300     0.0     0.0    4.3
      2       1       150       300  1473.5    22.2    6.9
      2       2       300       300  2971.9    44.7    6.3
      2       3       400       300  3985.0    60.0    4.3

    The largest bound is 7.0 mm.

Chalk each crossing at its `wall x` and `wall y`, which use the same origin and axes as your corners. Its
`bound` is a straight-line distance from that position.

### From six lengths
Tape the four edges and both diagonals. `--rising` runs from the bottom left to the top right, and
`--falling` is the other diagonal. Each length has to be above 0.

    tmp/main --sketch 400x300 --spacing 150 --tolerance 3 \
      --top 4082 --right 3023 --bottom 3985 --left 2950 --rising 5144 --falling 4890

That prints the edge list:

    All lengths are in millimeters. Each true distance is within its bound of the one listed.

    column  sketch x  along top  bound  along bottom  bound
         0         0        0.0    0.0           0.0    0.0
         1       150     1508.8    4.7        1473.4    4.5
         2       300     3043.8    5.2        2971.8    5.0
         3       400     4082.0    3.0        3985.0    3.0

    row  sketch y  down left  bound  down right  bound
      0         0        0.0    0.0         0.0    0.0
      1       150     1491.9    4.2      1529.2    4.3
      2       300     2950.0    3.0      3023.0    3.0

    The largest bound is 5.2 mm.

Mark each column along the top and bottom edges, from their left corners, and each row down the left and
right edges, from their top corners. Then snap a line between each pair of marks.
A `bound` is measured along the true edge, from its true corner.

### Working up from the ground
Add `--from-bottom` to measure the rows up the left and right edges, from their bottom corners. The rows
of the list above become:

    row  sketch y  up left  bound  up right  bound
      2       300      0.0    0.0       0.0    0.0
      1       150   1458.1    4.2    1493.8    4.3
      0         0   2950.0    3.0    3023.0    3.0

- The bottom row comes first. Each row keeps its number and its sketch y, so a short cell is still at the
  bottom. The columns don't change.
- A distance is the edge's measured length less the distance down, and is only rounded after that. So it
  can be 0.1 mm from what you'd get by subtracting the listed figures.
- `bound` is from the true bottom corner, so it can differ from the row's bound from the top.
- With corners it needs `--edges`. Without that it exits with 2, whatever the outline is.

## Slips that can pass the checks
A bound only holds if your measurements are within the tolerance, the wall is flat and its outline is
convex. It doesn't cover the error of your own tape as you chalk the mark.

**Getting marks or a list doesn't vouch for your measurements, even if there's no warning.** Each of these
slips can pass without one, and the bounds don't cover any of them.

- **A mistyped or misread corner just makes another wall.** Type 4210 for 4120 in the first example, and a
  mark moves by 67.5 mm, with a bound of 6.5. So tape the four edges, and compare them with the full
  lengths that `--edges` lists, in the last line of its columns and of its rows. With that slip, the top is
  listed as 4172.0, and tapes as 4082.
- **Swapped corner names can mirror or turn the mural.** Only some swaps get a warning, so check each
  corner's name.
- **A misread length can still agree with the others.** Tape a long wall's short sides twice, since the
  diagonals hardly depend on them. On a wall of 20 by 2 m, at a tolerance of 5 mm, a side that's read as
  2100 is accepted, with a warning.
- **Two swapped lengths can still agree with the others,** so check each length's name too.
- **A wall that isn't flat can still get marks or a list.**

### Warnings
Two of those slips can get a warning. Each warning is one line on standard error, after the whole table or
list. It only comes with exit code 0, and doesn't change that code, even if it can't be written.

    mural: tape --left twice: the other lengths hardly check it

The same command would also get a list with that one length longer by exactly 20 times the tolerance, or
with it shorter by that much. It may well be right, but if you misread it, the other five might not show
that, so tape it again. Each such length gets a line, in the order top, right, bottom, left, rising,
falling. At a tolerance of 0, none does.

    mural: the left corners have the larger x: if x runs to the right, the mural will be mirrored or upside down

As measured, the top-left's x is greater than the top-right's, and the bottom-left's is greater than the
bottom-right's. If your x runs leftward, that's as it should be. Otherwise check the corners' names. It
comes with or without `--edges`.

## Refused outlines
Corners get an explanation and no marks or list if their outline crosses itself, caves inward or is
unstable. It's unstable if a corner's angle is within about 1° of 180° or 0° (a sine under 1/60), or if a
corner and its two neighbors enclose less than 2% of the area. The same checks apply to the 256 extremes:
the outlines that have each of the eight coordinates at one end of its tolerance.

Lengths get an explanation and no list if they fail one of these, in this order:
1. Each corner's two sides make a triangle with the diagonal across them. Its two shorter lengths together
   have to exceed the longest by more than three times the tolerance.
2. Those triangles, as measured, have to meet the limits above on a corner's angle and share of the area.
   The whole area is a corner's triangle plus the opposite corner's.
3. Some flat, convex outline has to have all six lengths within the tolerance, ends included. Otherwise
   they "disagree": one was misread, or the wall isn't flat, or the outline caves inward or crosses itself.

## Exit codes
The command exits with 0 once it has printed the whole table or list. It exits with 1 if the outline is
refused, 2 for a wrong option, and 3 if the output couldn't be written. If a pipe's reader stops early, as
`head` does, it ends quietly with 141.

## When the lengths don't quite agree
Five lengths fix a flat outline, so six seldom agree exactly. None of them is adjusted or preferred.
Each edge keeps its own measured length, and the other five decide how it's divided: they make the
triangles at the two corners across from it, and the mapping only needs the ratio of those two areas.
So the top edge is divided by the triangles at the bottom corners, as they were measured, and likewise
for the other three. Every edge runs from 0 to just what your tape said, rounded.

## How the bounds are found
As one coordinate of one corner changes, a mark slides one way along a straight line. So the worst
case is always one of the 256 extremes. The program maps each crossing through all of them, in exact
integers, and rounds the largest distance up. That takes about a second for 10,000 marks.

A distance in the edge list depends on the edge's length and on the ratio of two triangles' areas. The
program finds limits for each within the tolerance, and the bound reaches the distances at both limits.
That's cautious, since the length and the areas may not be able to reach their limits together. It takes
about a second for 80,000 lines.

Near a straight corner, a triangle's own three lengths say little about its area. So the program also
takes it as the whole area less the opposite triangle, and uses whichever limits are closer.

## What's proved and what's tested
The proofs run from the options, once they've been read as numbers, to what's printed and the exit code.
They take the wall to be flat, and can't rule out the [slips above](#slips-that-can-pass-the-checks).

They cover true corners whose x and y are fractions, however fine. That leaves out irrational ones, such
as the square root of 2.

These are proved for the table of marks:
- **The bound holds.** If the true corners are within the tolerance, the true mark is within the bound,
  rounding included.
- **The bound is tight.** One that was 0.1 mm smaller wouldn't hold.
- **The marks are right.** Each is where the perspective mapping through the measured corners puts it, to
  the nearest 0.1 mm. One that's halfway between two tenths goes to the even one.
- **Every crossing is printed once.** Exit code 0 means that the whole table was printed, for the numbers
  that were read. It has the crossings in order, each with its row, column, exact sketch position, mark
  and bound, and then the largest bound. The grid's lines are at each multiple of the spacing and on the
  far edge.

These are proved for the edge list, with or without `--from-bottom`:
- **The bound holds.** If the true corners, or the six lengths of a true outline that's convex, are within
  the tolerance, each true distance is within its bound, rounding included.
- **The distances from corners are right.** Each is where the same mapping puts it, rounded as a mark is.
  Exact lengths for the same outline give the same distances.
- **Along an edge, the distances never decrease** as they're listed, and they run from 0 to its measured
  length, rounded.
- **A row is at the same place from either end.** Its distances down and up add up to the edge's measured
  length, to within 0.1 mm, even if the lengths don't quite agree.
- **Every line is printed once.** Exit code 0 means that the whole list was printed, for the numbers that
  were read. It has the table's grid lines in order, each with its two distances and their bounds, and
  then the largest bound. `--from-bottom` lists the rows from the last to the first, and leaves the
  columns as they are.

These are proved for [refusals](#refused-outlines) and exit codes:
- **The right corners are refused.** They're accepted exactly when their outline and its 256 extremes pass
  the checks. Then no outline within the tolerance crosses itself, caves inward or has three corners in
  line.
- **Lengths that fit are never said to disagree.** Lengths that fail the first or second check are refused.
  Any others are accepted if a flat, convex outline fits them. That they're refused if none fits is only
  tested.
- **A refused outline gets a message and exit code 1,** and no marks or list.
- **Anything but four corners alone or six lengths alone exits with 2,** and gets no marks or list. So do
  corners with `--from-bottom` and no `--edges`.
- **Lost output shows in the exit code.** It's 3 or 141 exactly when a write of the table, the list or the
  help fails.
- **It doesn't stop partway.** Checking the outline and working out each mark or distance always finish,
  and nothing after reading the options crashes or quits early. That doesn't cover running out of memory
  or stack, or the system crashing or hanging as it writes.

These are proved for [warnings](#warnings):
- **You get a warning exactly when its rule calls for one,** and the exit code is 0.
- **Warnings come last.** None of the table or the list is written after one.

These are only tested:
- Lengths that no flat, convex outline fits never get a list. src/hinge.stet says why that check is exact.
- Lengths are accepted, and their bounds hold, when only an outline with irrational corners fits them. That
  can happen at a tolerance of 0.
- The edge list's bounds are reasonably small. At a tolerance of 0, they're 0.0 for an exact distance and
  otherwise 0.1.
- Each option's text becomes the right number, and any other wrong option is refused with exit code 2.
- A refusal gives the right message, in the right words, and names the right corner or option.
- Each warning is worded as above, and is given once and in order. The exit code is still 0 if standard
  error is closed or full.
- The help describes the options, and all of it is printed.
- The columns line up. A bound of 1000 mm or more may stick out to the right in the table, or after the
  first 1,000 columns or rows of the edge list.
- Laying out and printing the table or the list comes to an end.
- A closed pipe gives 141, and other lost output gives 3 and a message.

The tests also run the whole command on drawn jobs, with up to six decimal places in each number. They
check every line of the table and the list, from the top and from the bottom, and compare the marks,
distances and bounds with a separate solution by Gaussian elimination. For drawn lengths, a separate
search builds an outline that fits whenever they're said to agree.

The main claims are on `main` and the `run` functions in src/main.stet, and in src/guarantees.stet and
src/edge_guarantees.stet. src/listing.stet spells out the table, and src/edge_listing.stet the edge list.
