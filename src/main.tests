// Runs the command, and checks how it reads its options.
import server/scenarios { run_command }
import ./command {
  expect_refusal, length_options, mural, readme_corners, readme_lengths, readme_sizes, sizes,
  taped_mural, trapezoid, with_tool,
}

const taped_rectangle = "4000 3000 4000 3000 5000 5000"

test "the help is printed whole, in place of the marks" with scenarios {
  with_tool(() => {
    help = run_command("--help")
    lines = help.stdout.lines()
    expect help.exit_code == 0 and help.stderr == ""
    expect lines.size == 21
    expect lines[0] == "usage: mural [options]"
    expect lines[5] == "  --sketch WIDTHxHEIGHT  the sketch's size, such as 420x297 (required)"
    expect lines[12] == "  --edges                print the edge list for corners too"
    expect lines[18] == "  --falling MM           the diagonal from top left to bottom right"
    expect lines[19]
      == "  --from-bottom          in the edge list, measure rows up from the bottom (corners need --edges)"
    expect lines[20] == "  -h, --help"
    expect mural("{sizes} -h", trapezoid) == help
  })
}

test "no option has a default" with scenarios {
  options: List<Text> = [
    "--sketch 400x300",
    "--spacing 200",
    "--tolerance 2",
    "--top-left 1000,3000",
    "--top-right 3000,3000",
    "--bottom-right 4000,0",
    "--bottom-left 0,0",
  ]

  with_tool(() => {
    expect run_command(options.join(" ")).exit_code == 0
    for left_out in options {
      run = run_command(options.filter(option => option != left_out).join(" "))
      expect_refusal(run, 2, left_out.cut(' ').0)
    }
  })
}

test "a bad value is refused by its option's name" with scenarios {
  with_tool(() => {
    for sketch in ["400", "0x300", "400x-3", "400x300x2", "nanx1"] {
      expect_refusal(mural(sizes.replace("400x300", sketch), trapezoid), 2, "--sketch")
    }

    for spacing in ["0", "-5", "0.0000001", "1e20", "inf"] {
      expect_refusal(mural(sizes.replace("200", spacing), trapezoid), 2, "--spacing")
    }

    for tolerance in ["-1", "0.0000001", "5mm"] {
      options = sizes.replace("--tolerance 2", "--tolerance {tolerance}")
      expect_refusal(mural(options, trapezoid), 2, "--tolerance")
    }

    for corner in ["1", "1,", "1,2,3", "a,b", "0.0000001,0", "9223372036854.775808,0"] {
      expect_refusal(mural(sizes, trapezoid.replace("4000,0", corner)), 2, "--bottom-right")
    }

    expect_refusal(mural("{sizes} --top-left 0,0", trapezoid), 2, "--top-left was given twice")
    expect_refusal(run_command(sizes), 2, "--top-left")
  })
}

test "a spacing with seven decimal places is refused, and not rounded" with scenarios {
  with_tool(() => {
    options = "--sketch 400x300 --spacing 133.3333333 --tolerance 3"
    expect_refusal(mural(options, "700,2400 4000,3000 4000,0 0,0"), 2, "--spacing")
  })
}

test "a length that's missing, bad or repeated is refused by its option's name" with scenarios {
  options = length_options(taped_rectangle)
  with_tool(() => {
    for left_out in options {
      name = left_out.cut(' ').0
      others = "{readme_sizes} " + options.filter(option => option != left_out).join(" ")
      expect_refusal(run_command(others), 2, "{name} is needed")
      expect_refusal(run_command("{others} {left_out} {left_out}"), 2, "{name} was given twice")
      for value in ["0", "-5"] {
        expect_refusal(run_command("{others} {name} {value}"), 2, "{name}: has to be more than 0")
      }

      for value in ["0.0000001", "1e20", "4m"] {
        expect_refusal(run_command("{others} {name} {value}"), 2, "mural: {name} ")
      }
    }
  })
}

test "a length that's repeated after the others is refused, even with the same value"
    with scenarios {
  lengths = length_options(taped_rectangle).join(" ")
  with_tool(() => {
    expect_refusal(run_command("{readme_sizes} {lengths} --left 3000"), 2, "--left was given twice")
  })
}

test "corners can't be mixed with lengths" with scenarios {
  with_tool(() => {
    lengths = length_options(readme_lengths)
    for given in lengths + [lengths.join(" ")] {
      expect_refusal(mural("{readme_sizes} {given}", readme_corners), 2, "not both")
    }

    for corner in ["top-left", "top-right", "bottom-right", "bottom-left"] {
      expect_refusal(taped_mural("{readme_sizes} --{corner} 0,0", taped_rectangle), 2, "not both")
    }
  })
}

test "--from-bottom with corners needs --edges, once the measurements are all there"
    with scenarios {
  options = "{readme_sizes} --from-bottom"
  with_tool(() => {
    expect_refusal(mural(options, readme_corners), 2, "--from-bottom needs --edges")
    expect_refusal(run_command("{options} --top-left 0,0"), 2, "--top-right is needed")
    expect_refusal(mural("{options} --top 4000", readme_corners), 2, "not both")
  })
}
