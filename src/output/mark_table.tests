// Runs the command, and checks the table of marks.
import server/scenarios { CommandResult }
import /src/command { least, most, mural, sizes, trapezoid, with_tool }

// These figures were checked separately, by Gaussian elimination on exact fractions.
test "prints every crossing, row by row" with scenarios {
  expected = """
    All lengths are in millimeters. Each true mark is within its bound of the one listed.

    row  column  sketch x  sketch y  wall x  wall y  bound
      0       0         0         0  1000.0  3000.0    2.9
      0       1       200         0  2000.0  3000.0    3.1
      0       2       400         0  3000.0  3000.0    2.9

      1       0         0       200   500.0  1500.0    4.9
      1       1       200       200  2000.0  1500.0    4.6
      1       2       400       200  3500.0  1500.0    4.9

      2       0         0       300     0.0     0.0    2.9
      2       1       200       300  2000.0     0.0    6.1
      2       2       400       300  4000.0     0.0    2.9

    The largest bound is 6.1 mm.

    """
  with_tool(() => {
    expect mural(sizes, trapezoid) == CommandResult { stdout: expected }
  })
}

test "corners may be negative and have fractions, with y pointing down" with scenarios {
  expected = """
    All lengths are in millimeters. Each true mark is within its bound of the one listed.

    row  column  sketch x  sketch y   wall x   wall y  bound
      0       0       0.0      0.00  -1200.2  -2800.4    0.8
      0       1     150.0      0.00    366.6  -2765.6    0.9
      0       2     215.9      0.00   1050.0  -2750.5    0.8

      1       0       0.0    150.00  -1189.4  -1306.5    1.2
      1       1     150.0    150.00    388.5  -1279.1    1.2
      1       2     215.9    150.00   1076.7  -1267.1    1.2

      2       0       0.0    279.45  -1180.0      0.0    0.8
      2       1     150.0    279.45    407.6     20.9    0.9
      2       2     215.9    279.45   1100.0     30.0    0.8

    The largest bound is 1.2 mm.

    """
  with_tool(() => {
    options = "--sketch 215.9x279.45 --spacing 150 --tolerance 0.5"
    run = mural(options, "-1200.25,-2800.35 1050,-2750.5 1100,30 -1180,0")
    expect run == CommandResult { stdout: expected }
  })
}

test "corners are taken as they're named, even if that turns the mural" with scenarios {
  with_tool(() => {
    run = mural(sizes, "1000,3000 0,0 4000,0 3000,3000")  // Top right and bottom left are swapped.
    expect run.exit_code == 0 and run.stderr == ""
    expect run.stdout.lines()[5] == "  0       2       400         0     0.0     0.0    2.9"
  })
}

test "a fraction of a millimeter counts in the tolerance" with scenarios {
  with_tool(() => {
    run = mural("--sketch 400x300 --spacing 200 --tolerance 0.5", trapezoid)
    expect run.stdout.lines()[3] == "  0       0         0         0  1000.0  3000.0    0.8"
  })
}

test "an error of one nanometer still counts in the bound" with scenarios {
  with_tool(() => {
    run = mural("--sketch 1x1 --spacing 1 --tolerance 0", "0,0 1e-6,0 1e-6,1e-6 0,1e-6")
    expect run.stdout.lines()[3..5].map(line => line.last_bytes(10)) == ["0.0    0.0", "0.0    0.1"]
  })
}

test "columns widen to fit fractions and long numbers" with scenarios {
  with_tool(() => {
    run = mural(
      "--sketch 25.4x10 --spacing 12.75 --tolerance 0",
      "-10000,0 10,0 10,-0.5e3 -10000,-500",
    )
    expect run.stdout.lines()[2..6] == [
      "row  column  sketch x  sketch y    wall x  wall y  bound",
      "  0       0      0.00      0.00  -10000.0     0.0    0.0",
      "  0       1     12.75      0.00   -4975.3     0.0    0.1",
      "  0       2     25.40      0.00      10.0     0.0    0.0",
    ]
  })
}

test "a far edge keeps decimal places that the spacing doesn't have" with scenarios {
  with_tool(() => {
    run = mural("--sketch 215.9x279.45 --spacing 200 --tolerance 0", trapezoid)
    expect run.stdout.lines()[13] == "  2       2     215.9    279.45  4000.0     0.0    0.0"
  })
}

test "a long, low wall is accepted, and its bound is printed whole" with scenarios {
  with_tool(() => {
    run = mural("--sketch 400x300 --spacing 200 --tolerance 5", "0,300 100000,300 100000,0 0,0")
    expect run.exit_code == 0
    expect run.stdout.lines()[3..5] == [
      "  0       0         0         0       0.0   300.0    7.1",
      "  0       1       200         0   50000.0   300.0  1671.8",
    ]
  })
}

test "a bound of 1000 mm or more sticks out, and moves no other cell" with scenarios {
  expected = """
    All lengths are in millimeters. Each true mark is within its bound of the one listed.

    row  column  sketch x  sketch y    wall x  wall y  bound
      0       0         0         0       0.0   200.0    7.1
      0       1       300         0   75000.0   200.0  1928.2
      0       2       400         0  100000.0   200.0    7.1

      1       0         0       300       0.0     0.0    7.1
      1       1       300       300   75000.0     0.0  1928.2
      1       2       400       300  100000.0     0.0    7.1

    The largest bound is 1928.2 mm.

    """
  with_tool(() => {
    run = mural("--sketch 400x300 --spacing 300 --tolerance 5", "0,200 100000,200 100000,0 0,0")
    expect run == CommandResult { stdout: expected }
  })
}

test "the largest numbers that can be read don't overflow" with scenarios {
  with_tool(() => {
    run = mural(
      "--sketch {most}x{most} --spacing 5e12 --tolerance 1e12",
      "{least},{least} {most},{least} {most},{most} {least},{most}",
    )

    expect run.exit_code == 0
    expect run.stdout.lines()[13].words().list()
      == ["2", "2", most, most, "9223372036854.8", "9223372036854.8", "1414213562373.2"]
  })
}
