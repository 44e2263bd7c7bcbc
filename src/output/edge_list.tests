// Runs the command, and checks the edge list.
import server/scenarios { CommandResult, run_command }
import /src/command {
  least, most, mural, readme_corners, readme_lengths, readme_sizes, taped_mural, with_tool,
}
import /src/helpers { turned }

fn largest_bound(run: CommandResult) -> F64 {
  expect run.exit_code == 0
  run.stdout.words().list().reversed()[1].to_float() else panic("it comes before the last word")
}

// Distances from the top.

test "corners with --edges print the edge list" with scenarios {
  expected = """
    All lengths are in millimeters. Each true distance is within its bound of the one listed.

    column  sketch x  along top  bound  along bottom  bound
         0         0        0.0    0.0           0.0    0.0
         1       150     1508.9    0.1        1473.6    0.1
         2       300     3043.9    0.1        2972.2    0.1
         3       400     4082.1    0.1        3985.5    0.1

    row  sketch y  down left  bound  down right  bound
      0         0        0.0    0.0         0.0    0.0
      1       150     1492.0    0.1      1529.1    0.1
      2       300     2950.3    0.1      3023.0    0.1

    The largest bound is 0.1 mm.

    """
  with_tool(() => {
    run = mural("--sketch 400x300 --spacing 150 --tolerance 0 --edges", readme_corners)
    expect run == CommandResult { stdout: expected }
  })
}

test "lengths print the edge list, with or without --edges" with scenarios {
  expected = """
    All lengths are in millimeters. Each true distance is within its bound of the one listed.

    column  sketch x  along top  bound  along bottom  bound
         0         0        0.0    0.0           0.0    0.0
         1       100      550.0    0.0        1050.0    0.0
         2       200     1100.0    0.0        2100.0    0.0
         3       300     1650.0    0.0        3150.0    0.0
         4       400     2200.0    0.0        4200.0    0.0

    row  sketch y  down left  bound  down right  bound
      0         0        0.0    0.0         0.0    0.0
      1       100      539.6    0.1       539.6    0.1
      2       200     1330.2    0.1      1330.2    0.1
      3       300     2600.0    0.0      2600.0    0.0

    The largest bound is 0.1 mm.

    """
  options = "--sketch 400x300 --spacing 100 --tolerance 0" + each("", " --edges")
  with_tool(() => {
    run = taped_mural(options, "2200 2600 4200 2600 4000 4000")
    expect run == CommandResult { stdout: expected }
  })
}

test "each of six different lengths has its own part in the list" with scenarios {
  expected = """
    All lengths are in millimeters. Each true distance is within its bound of the one listed.

    column  sketch x  along top  bound  along bottom  bound
         0         0        0.0    0.0           0.0    0.0
         1       150     1731.4    0.1        2063.4    0.1
         2       300     2982.5    0.1        3479.4    0.1
         3       400     3640.0    0.0        4200.0    0.0

    row  sketch y  down left  bound  down right  bound
      0         0        0.0    0.0         0.0    0.0
      1       150     1246.3    0.1       826.1    0.1
      2       300     2730.0    0.0      1750.0    0.0

    The largest bound is 0.1 mm.

    """
  with_tool(() => {
    options = "--sketch 400x300 --spacing 150 --tolerance 0"
    run = taped_mural(options, "3640 1750 4200 2730 4550 4410")
    expect run == CommandResult { stdout: expected }
  })
}

// Distances from the bottom.

test "--from-bottom lists the rows upward, with or without --edges" with scenarios {
  expected = """
    All lengths are in millimeters. Each true distance is within its bound of the one listed.

    column  sketch x  along top  bound  along bottom  bound
         0         0        0.0    0.0           0.0    0.0
         1       100      550.0    0.0        1050.0    0.0
         2       200     1100.0    0.0        2100.0    0.0
         3       300     1650.0    0.0        3150.0    0.0
         4       400     2200.0    0.0        4200.0    0.0

    row  sketch y  up left  bound  up right  bound
      3       300      0.0    0.0       0.0    0.0
      2       200   1269.8    0.1    1269.8    0.1
      1       100   2060.4    0.1    2060.4    0.1
      0         0   2600.0    0.0    2600.0    0.0

    The largest bound is 0.1 mm.

    """
  options = "--sketch 400x300 --spacing 100 --tolerance 0 --from-bottom" + each("", " --edges")
  with_tool(() => {
    run = taped_mural(options, "2200 2600 4200 2600 4000 4000")
    expect run == CommandResult { stdout: expected }
  })
}

test "from the bottom, the short cell comes first, and each side has its own length"
    with scenarios {
  expected = """
    All lengths are in millimeters. Each true distance is within its bound of the one listed.

    column  sketch x  along top  bound  along bottom  bound
         0         0        0.0    0.0           0.0    0.0
         1       120     1431.3    0.1        1714.5    0.1
         2       240     2526.2    0.1        2969.9    0.1
         3       360     3390.8    0.1        3928.8    0.1
         4       400     3640.0    0.0        4200.0    0.0

    row  sketch y  up left  bound  up right  bound
      3       300      0.0    0.0       0.0    0.0
      2       240    626.1    0.1     382.4    0.1
      1       120   1750.0    0.0    1096.4    0.1
      0         0   2730.0    0.0    1750.0    0.0

    The largest bound is 0.1 mm.

    """
  with_tool(() => {
    options = "--sketch 400x300 --spacing 120 --tolerance 0 --from-bottom"
    run = taped_mural(options, "3640 1750 4200 2730 4550 4410")
    expect run == CommandResult { stdout: expected }
  })
}

test "corners with --edges list the rows upward too" with scenarios {
  expected = """
    All lengths are in millimeters. Each true distance is within its bound of the one listed.

    column  sketch x  along top  bound  along bottom  bound
         0         0        0.0    0.0           0.0    0.0
         1       140     1009.8    0.1        1158.9    0.1
         2       280     2184.1    0.1        2554.7    0.1
         3       400     3354.1    0.1        4000.0    0.0

    row  sketch y  up left  bound  up right  bound
      3       300      0.0    0.0       0.0    0.0
      2       280    199.2    0.1     251.3    0.1
      1       140   1451.9    0.1    1781.9    0.1
      0         0   2500.0    0.0    3000.0    0.0

    The largest bound is 0.1 mm.

    """
  with_tool(() => {
    options = "--sketch 400x300 --spacing 140 --tolerance 0 --edges --from-bottom"
    run = mural(options, "700,2400 4000,3000 4000,0 0,0")
    expect run == CommandResult { stdout: expected }
  })
}

test "--edges and --from-bottom may be repeated" with scenarios {
  expected = """
    All lengths are in millimeters. Each true distance is within its bound of the one listed.

    column  sketch x  along top  bound  along bottom  bound
         0         0        0.0    0.0           0.0    0.0
         1       250     1916.6    0.1        2232.1    0.1
         2       400     3354.1    0.1        4000.0    0.0

    row  sketch y  up left  bound  up right  bound
      2       300      0.0    0.0       0.0    0.0
      1       250    487.8    0.1     611.5    0.1
      0         0   2500.0    0.0    3000.0    0.0

    The largest bound is 0.1 mm.

    """
  with_tool(() => {
    run = run_command(
      "--sketch 400x300 --spacing 250 --tolerance 0 --edges --from-bottom --top-left 700,2400 "
        + "--top-right 4000,3000 --bottom-right 4000,0 --bottom-left 0,0 --from-bottom --edges"
    )
    expect run == CommandResult { stdout: expected }
  })
}

test "a row that's halfway between two tenths from the bottom goes to the even one" with scenarios {
  expected = """
    All lengths are in millimeters. Each true distance is within its bound of the one listed.

    column  sketch x  along top  bound  along bottom  bound
         0         0        0.0    0.0           0.0    0.0
         1       150     1500.0    0.0        1500.0    0.0
         2       300     3000.0    0.0        3000.0    0.0
         3       400     4000.0    0.0        4000.0    0.0

    row  sketch y  up left  bound  up right  bound
      2       300      0.0    0.0       0.0    0.0
      1       150   1500.0    0.1    1500.0    0.1
      0         0   3000.1    0.0    3000.1    0.0

    The largest bound is 0.1 mm.

    """
  with_tool(() => {
    options = "--sketch 400x300 --spacing 150 --tolerance 0 --edges --from-bottom"
    run = mural(options, "0,3000.1 4000,3000.1 4000,0 0,0")
    expect run == CommandResult { stdout: expected }
  })
}

// Bounds.

// The middle row was checked separately, by Heron's formula at the ends of the tolerance.
test "a bound from the bottom is from the true bottom corner" with scenarios {
  with_tool(() => {
    run = taped_mural("{readme_sizes} --from-bottom", readme_lengths)
    expect run.stdout.lines()[8..] == [
      "row  sketch y  up left  bound  up right  bound",
      "  2       300      0.0    0.0       0.0    0.0",
      "  1       150   1458.1    4.2    1493.8    4.3",
      "  0         0   2950.0    3.0    3023.0    3.0",
      "",
      "The largest bound is 5.2 mm.",
    ]
  })
}

test "README.md's corners give an edge list with no bound over 10 mm" with scenarios {
  with_tool(() => {
    run = mural("--sketch 400x300 --spacing 150 --tolerance 3 --edges", readme_corners)
    expect largest_bound(run) <= 10.0
  })
}

test "README.md's lengths give no bound over 6 mm, and a long frieze's none over 35 mm"
    with scenarios {
  with_tool(() => {
    expect largest_bound(taped_mural(readme_sizes, readme_lengths)) <= 6.0

    frieze = "--sketch 1000x100 --spacing 100 --tolerance 5"
    expect largest_bound(taped_mural(frieze, "20000 2000 20000 2000 20100 20100")) <= 35.0
  })
}

table BluntCorner | lengths: Str                    | ceiling: F64 {
  of_172_degrees  | "2005 2005 2828 2828 2142 4000" | 70.0
  of_160_degrees  | "2031 2031 2828 2828 2353 4000" | 35.0
}

test "bounds near a straight corner are under their ceilings, whichever corner it is"
    with scenarios {
  wall = each(BluntCorner.all)
  options = "--sketch 400x300 --spacing 100 --tolerance 3" + each("", " --from-bottom")
  with_tool(() => {
    var lengths = wall.lengths.words().map(word => Text(word))
    for _ in 0..4 {
      expect largest_bound(taped_mural(options, lengths.join(" "))) <= wall.ceiling
      lengths = turned(lengths)
    }
  })
}

// Wide cells and extreme numbers.

test "the edge list's columns widen to fit a bound of 1000 mm or more" with scenarios {
  with_tool(() => {
    options = "--sketch 400.5x300 --spacing 200 --tolerance 5 --edges"
    run = mural(options, "0,300 100000,300 100000,0 0,0")
    expect run.stdout.lines()[2..7] == [
      "column  sketch x  along top   bound  along bottom   bound",
      "     0       0.0        0.0     0.0           0.0     0.0",
      "     1     200.0    49937.6  1672.1       49937.6  1672.1",
      "     2     400.0    99875.2    18.7       99875.2    18.7",
      "     3     400.5   100000.0    10.1      100000.0    10.1",
    ]
  })
}

// The longest row number is listed first. Only the top row, which is beyond the first 1,000, has a
// distance that's wider than its heading.
test "a long list from the bottom lines up" with scenarios {
  with_tool(() => {
    options = "--sketch 1x1200 --spacing 1 --tolerance 0 --edges --from-bottom"
    lines =
      mural(options, "0,100000 50000,100000 50000,0 0,0").stdout.lines().map(line => Text(line))
    expect lines[6..8] == [
      " row  sketch y   up left  bound  up right  bound",
      "1200      1200       0.0    0.0       0.0    0.0",
    ]
    expect lines[1207] == "   0         0  100000.0    0.0  100000.0    0.0"
  })
}

test "the largest and smallest numbers that can be read give an edge list" with scenarios {
  options = "--sketch {most}x{most} --spacing 5e12 --tolerance 1e12 --edges"
  with_tool(() => {
    cornered = mural(options, "{least},{least} {most},{least} {most},{most} {least},{most}")
    expect cornered.stdout.lines()[5].words().list()[..3] == ["2", most, "18446744073709.6"]

    taped = taped_mural(options, "7e12 7e12 7e12 7e12 {most} {most}")
    expect taped.stdout.lines()[5].words().list()[..4]
      == ["2", most, "7000000000000.0", "1000000000000.0"]

    tiny = taped_mural("--sketch 1x1 --spacing 1 --tolerance 0", "4e-6 3e-6 4e-6 3e-6 5e-6 5e-6")
    expect tiny.stdout.lines()[4].words().list() == ["1", "1", "0.0", "0.1", "0.0", "0.1"]
  })
}

test "the largest numbers that can be read give rows from the bottom" with scenarios {
  options = "--sketch {most}x{most} --spacing 5e12 --tolerance 1e12 --edges --from-bottom"
  with_tool(() => {
    cornered = mural(options, "{least},{least} {most},{least} {most},{most} {least},{most}")
    expect cornered.stdout.lines()[8].words().list()[..4] == ["2", most, "0.0", "0.0"]
    expect cornered.stdout.lines()[10].words().list()[2] == "18446744073709.6"

    taped = taped_mural(options, "7e12 7e12 7e12 7e12 {most} {most}")
    expect taped.stdout.lines()[10].words().list()[2..4] == ["7000000000000.0", "1000000000000.0"]
  })
}
