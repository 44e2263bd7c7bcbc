# mural

Tells you where to chalk each crossing of a sketch's grid on a wall area that isn't a rectangle, and
how far off each mark can be. It uses the homography, or perspective mapping, that takes the sketch's
four corners to the four that you measured.

Build it with `stet build`, which writes tmp/main. Then:

    tmp/main --sketch 400x300 --spacing 150 --tolerance 3 \
      --top-left 40,2950 --top-right 4120,3080 --bottom-right 3985,60 --bottom-left 0,0

prints:

    All lengths are in millimeters. Each true mark is within its bound of the one listed.

    row  column  sketch x  sketch y  wall x  wall y  bound
      0       0         0         0    40.0  2950.0    4.3
      0       1       150         0  1548.1  2998.1    7.0
      0       2       300         0  3082.3  3046.9    6.4
      0       3       400         0  4120.0  3080.0    4.3

      1       0         0       150    19.8  1458.2    5.3
      1       1       150       150  1510.3  1493.0    6.9
      1       2       300       150  3026.5  1528.4    6.2
      1       3       400       150  4051.7  1552.4    5.4

      2       0         0       300     0.0     0.0    4.3
      2       1       150       300  1473.5    22.2    6.9
      2       2       300       300  2971.9    44.7    6.3
      2       3       400       300  3985.0    60.0    4.3

    The largest bound is 7.0 mm.

- All lengths are in millimeters, with up to six decimal places.
- Each corner is X,Y from any one origin, along a level x and a plumb y. y may point up or down. The
  marks use the same origin and axes.
- Check each corner's name. Swapped names can mirror or turn the mural, with no warning.
- `--spacing` is measured on the sketch, from its top left. The right and bottom edges are always lines.
- `--tolerance` is how far off each corner's x and each corner's y may be.
- `bound` is a straight-line distance from the listed position. It takes the wall to be flat, and
  doesn't cover the error of your own tape as you chalk the mark.

It exits with 1 if the outline is refused, 2 for a wrong option, and 3 if the output couldn't be written.
If a pipe's reader stops early, as `head` does, it ends quietly with 141.

## Refused outlines
An outline gets an explanation and no marks if it crosses itself, caves inward or is unstable. It's
unstable if a corner's angle is within about 1° of 180° or 0° (a sine under 1/60), or if a corner and
its two neighbors enclose less than 2% of the area. The same checks apply to the 256 extremes: the
outlines that have each of the eight coordinates at one end of its tolerance.

## How the bound is found
As one coordinate of one corner changes, a mark slides one way along a straight line. So the worst
case is always one of the 256 extremes. The program maps each crossing through all of them, in exact
integers, and rounds the largest distance up. That takes about a second for 10,000 marks.

## What's proved and what's tested
The proofs run from the options, once they've been read as numbers, to the bytes that are printed and
the exit code. The main statements are on `main` and `run` in src/main.stet, and in
src/guarantees.stet. src/listing.stet spells out the table.

Proved:
- **The bound holds.** If the true corners are within the tolerance, the true mark is within the bound,
  rounding included. The proof covers true corners at any fraction of a millimeter, however fine, and
  any matrix that takes the sketch's corners to them.
- **The bound is tight.** One that was 0.1 mm smaller wouldn't hold.
- **The marks are right.** Each is where the homography through the measured corners puts it, to the
  nearest 0.1 mm. One that's halfway between two tenths goes to the even one.
- **The right outlines are refused.** An outline is accepted exactly when it and its extremes pass the
  checks above. Then no outline within the tolerance crosses itself, caves inward or has three corners
  in line. Any other gets a message, no marks and exit code 1.
- **Every crossing is printed once.** For an accepted outline, exit code 0 means that the whole table
  was printed, for the very sketch, spacing, corners and tolerance that were read. It has the crossings
  in order, each with its row, column, exact sketch position, mark and bound, and then the largest
  bound. The grid's lines are at each multiple of the spacing and on the far edge.
- **It doesn't stop partway.** Checking the outline and working out each mark always finish, and nothing
  after reading the options panics or quits early. It exits with 3 or 141 exactly when a write of the
  table or the help fails.

The last of those doesn't cover running out of memory, or of stack in the big-number library, which
recurses to split very long numbers. It takes the system's writes not to panic or hang.

Only tested:
- Reading the options: which text becomes which number, and what's refused with exit code 2.
- Which explanation is given, and its wording.
- What the help says, and that all of it is printed.
- That the columns line up, apart from a bound of 1000 mm or more. The proof allows any padding.
- That laying out and printing the table comes to an end.
- That a closed pipe gives 141, and other lost output gives 3 and a message.

The tests also run the whole command on drawn jobs, with up to six decimal places in each number. They
check every line of the table, and compare its marks and bounds with a separate solution by Gaussian
elimination.
