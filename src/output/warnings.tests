// Runs the command, and checks its warnings.
import server/scenarios { CommandResult }
import /src/command {
  expect_refusal, mural, readme_corners, readme_lengths, readme_sizes, sizes, taped_mural,
  with_tool,
}

const mirror_warning = "mural: the left corners have the larger x: if x runs to the right, the mural will be mirrored or upside down\n"

fn tape_twice(names: [Str]) -> Text {
  names.map(name => "mural: tape {name} twice: the other lengths hardly check it\n").join("")
}

test "README.md's examples get no warning" with scenarios {
  with_tool(() => {
    runs = [
      mural(readme_sizes, readme_corners),
      taped_mural(readme_sizes, readme_lengths),
      taped_mural("{readme_sizes} --from-bottom", readme_lengths),
    ]
    for run in runs { expect run.exit_code == 0 and run.stderr == "" }
  })
}

// Lengths that the others hardly check.

test "a long wall keeps its list, with a warning for each short side" with scenarios {
  expected = """
    All lengths are in millimeters. Each true distance is within its bound of the one listed.

    column  sketch x  along top  bound  along bottom  bound
         0         0        0.0    0.0           0.0    0.0
         1       400    20000.0    5.0       20000.0    5.0

    row  sketch y  down left  bound  down right  bound
      0         0        0.0    0.0         0.0    0.0
      1       300     2200.0    5.0      2000.0    5.0

    The largest bound is 5.0 mm.

    """
  with_tool(() => {
    options = "--sketch 400x300 --spacing 400 --tolerance 5"
    run = taped_mural(options, "20000 2000 20000 2200 20100 20100")
    expect run == CommandResult { stdout: expected, stderr: tape_twice(["--right", "--left"]) }
  })
}

test "a tall wall gets a warning for its top and its bottom" with scenarios {
  expected = """
    All lengths are in millimeters. Each true distance is within its bound of the one listed.

    column  sketch x  along top  bound  along bottom  bound
         0         0        0.0    0.0           0.0    0.0
         1       400     1100.0    2.0        1100.0    2.0

    row  sketch y  up left  bound  up right  bound
      1       300      0.0    0.0       0.0    0.0
      0         0   6000.0    2.0    6000.0    2.0

    The largest bound is 2.0 mm.

    """
  with_tool(() => {
    options = "--sketch 400x300 --spacing 400 --tolerance 2 --from-bottom"
    run = taped_mural(options, "1100 6000 1100 6000 6100 6100")
    expect run == CommandResult { stdout: expected, stderr: tape_twice(["--top", "--bottom"]) }
  })
}

test "the length that's unchecked needn't be the shortest" with scenarios {
  expected = """
    All lengths are in millimeters. Each true distance is within its bound of the one listed.

    column  sketch x  along top  bound  along bottom  bound
         0         0        0.0    0.0           0.0    0.0
         1       400     4623.0    3.0        3600.0    3.0

    row  sketch y  down left  bound  down right  bound
      0         0        0.0    0.0         0.0    0.0
      1       300     3600.0    3.0       700.0    3.0

    The largest bound is 3.0 mm.

    """
  with_tool(() => {
    options = "--sketch 400x300 --spacing 400 --tolerance 3"
    run = taped_mural(options, "4623 700 3600 3600 3667 5091")
    expect run == CommandResult { stdout: expected, stderr: tape_twice(["--left"]) }
  })
}

test "at a tolerance of 0, no length is unchecked" with scenarios {
  expected = """
    All lengths are in millimeters. Each true distance is within its bound of the one listed.

    column  sketch x  along top  bound  along bottom  bound
         0         0        0.0    0.0           0.0    0.0
         1       200      550.0    0.0         550.0    0.0
         2       400     1100.0    0.0        1100.0    0.0

    row  sketch y  down left  bound  down right  bound
      0         0        0.0    0.0         0.0    0.0
      1       200     4000.0    0.0      4000.0    0.0
      2       300     6000.0    0.0      6000.0    0.0

    The largest bound is 0.0 mm.

    """
  with_tool(() => {
    options = "--sketch 400x300 --spacing 200 --tolerance 0"
    run = taped_mural(options, "1100 6000 1100 6000 6100 6100")
    expect run == CommandResult { stdout: expected }
  })
}

test "lengths that are refused get no warning" with scenarios {
  with_tool(() => {
    options = "--sketch 400x300 --spacing 200 --tolerance 5"
    run = taped_mural(options, "20000 2000 20000 2300 20100 20100")
    expect_refusal(run, 1, "disagree")
    expect run.stderr.lines().size == 1
  })
}

// With 20 mm less on the left of the first, or 20 mm more on that of the second, only the rectangle
// of 1200 by 500 fits.
test "a length is tried at exactly 20 times the tolerance, both ways" with scenarios {
  options = "--sketch 400x300 --spacing 400 --tolerance 1"
  with_tool(() => {
    expect taped_mural(options, "1199 499 1199 519 1301 1301").stderr == tape_twice(["--left"])
    expect taped_mural(options, "1199 499 1199 518.999999 1301 1301").stderr == ""
    expect taped_mural(options, "1201 501 1201 481 1299 1299").stderr
      == tape_twice(["--right", "--left"])
    expect taped_mural(options, "1201 501 1201 481.000001 1299 1299").stderr
      == tape_twice(["--right"])
  })
}

// Both walls have the same shape, which also passes with a longer bottom, but not a shorter one.
test "a length that would be too large to read doesn't count as getting a list" with scenarios {
  options = "--sketch 400x300 --spacing 400 --tolerance"
  with_tool(() => {
    small = taped_mural("{options} 1", "1000 5090 9223 5090 5927 5932")
    huge = taped_mural("{options} 1e9", "1000e9 5090e9 9223e9 5090e9 5927e9 5932e9")
    expect small.stderr == tape_twice(["--bottom"])
    expect huge.exit_code == 0 and huge.stderr == ""
  })
}

test "a length that can't be that much shorter is still tried longer" with scenarios {
  with_tool(() => {
    options = "--sketch 400x300 --spacing 400 --tolerance 5"
    run = taped_mural(options, "20000 100 20000 100 20000 20000")
    expect run.exit_code == 0 and run.stderr == tape_twice(["--right", "--left"])
  })
}

// Corners.

test "mirrored corners keep their marks, with a warning" with scenarios {
  expected = """
    All lengths are in millimeters. Each true mark is within its bound of the one listed.

    row  column  sketch x  sketch y  wall x  wall y  bound
      0       0         0         0  4120.0  3080.0    4.3
      0       1       200         0  2056.6  3014.3    7.3
      0       2       400         0    40.0  2950.0    4.3

      1       0         0       200  4029.3  1051.1    5.2
      1       1       200       200  1998.5  1009.3    7.1
      1       2       400       200    13.1   968.4    5.1

      2       0         0       300  3985.0    60.0    4.3
      2       1       200       300  1970.1    29.7    7.1
      2       2       400       300     0.0     0.0    4.3

    The largest bound is 7.3 mm.

    """
  with_tool(() => {
    options = "--sketch 400x300 --spacing 200 --tolerance 3"
    run = mural(options, "4120,3080 40,2950 0,0 3985,60")
    expect run == CommandResult { stdout: expected, stderr: mirror_warning }
  })
}

test "mirrored corners keep their edge list, with a warning" with scenarios {
  expected = """
    All lengths are in millimeters. Each true distance is within its bound of the one listed.

    column  sketch x  along top  bound  along bottom  bound
         0         0        0.0    0.0           0.0    0.0
         1       200     2064.5    0.1        2015.1    0.1
         2       400     4082.1    0.1        3985.5    0.1

    row  sketch y  down left  bound  down right  bound
      0         0        0.0    0.0         0.0    0.0
      1       200     2031.0    0.1      1981.7    0.1
      2       300     3023.0    0.1      2950.3    0.1

    The largest bound is 0.1 mm.

    """
  with_tool(() => {
    options = "--sketch 400x300 --spacing 200 --tolerance 0 --edges"
    run = mural(options, "4120,3080 40,2950 0,0 3985,60")
    expect run == CommandResult { stdout: expected, stderr: mirror_warning }
  })
}

test "one left corner with the larger x gets no warning" with scenarios {
  expected = """
    All lengths are in millimeters. Each true mark is within its bound of the one listed.

    row  column  sketch x  sketch y  wall x  wall y  bound
      0       0         0         0  3010.0  4000.0    4.3
      0       1       400         0  3000.0     0.0    4.3

      1       0         0       300     0.0  4000.0    4.3
      1       1       400       300     0.0     0.0    4.3

    The largest bound is 4.3 mm.

    """
  with_tool(() => {
    options = "--sketch 400x300 --spacing 400 --tolerance 3"
    run = mural(options, "3010,4000 3000,0 0,0 0,4000")
    expect run == CommandResult { stdout: expected }
  })
}

test "both left corners need the larger x as measured, by however little" with scenarios {
  with_tool(() => {
    expect mural(sizes, "3000.000001,4000 3000,0 0,0 0.000001,4000").stderr == mirror_warning
    expect mural(sizes, "3000,4000 3000,0 0,0 0.000001,4000").stderr == ""
    expect mural(sizes, "3000.000001,4000 3000,0 0,0 0,4000").stderr == ""
  })
}

// README.md gives this example.
test "a mistyped corner gets no warning, but shows in the edge's full length" with scenarios {
  with_tool(() => {
    for (corners, top) in [
      (Text(readme_corners), "4082.1"),
      (readme_corners.replace("4120", "4210"), "4172.0"),
    ] {
      run = mural("{readme_sizes} --edges", corners)
      expect run.stdout.lines()[6].words().list()[2] == top and run.stderr == ""
    }
  })
}
