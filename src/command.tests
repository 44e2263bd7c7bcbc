// Helpers for the tests that run the real main on a simulated machine. Those of the options are in
// src/main.tests, and those of each kind of output are beside its code in src/output.
import server/scenarios { CommandResult, run_command }
import ./main

pub const sizes = "--sketch 400x300 --spacing 200 --tolerance 2"
pub const trapezoid = "1000,3000 3000,3000 4000,0 0,0"

// README.md's examples, which measure one wall in both ways.
pub const readme_sizes = "--sketch 400x300 --spacing 150 --tolerance 3"
pub const readme_corners = "40,2950 4120,3080 3985,60 0,0"
pub const readme_lengths = "4082 3023 3985 2950 5144 4890"

// The ends of the range of numbers that can be read.
pub const most = "9223372036854.775807"
pub const least = "-9223372036854.775808"

pub fn with_tool(scene: fn()) { scenarios.run(main.main, autostart: false, scene) }

// `corners` go from the top left around to the bottom left.
pub fn mural(options: Str, corners: Str) -> CommandResult {
  [a, b, c, d] = corners.words().list() else panic("there are four corners")
  run_command("{options} --top-left {a} --top-right {b} --bottom-right {c} --bottom-left {d}")
}

// Takes the top, right, bottom, left, rising and falling lengths.
pub fn length_options(lengths: Str) -> List<Text> {
  names = ["top", "right", "bottom", "left", "rising", "falling"]
  values = lengths.words().list()
  List.filled_by(6, at => "--{names[at]} {values[at]}")
}

pub fn taped_mural(options: Str, lengths: Str) -> CommandResult {
  run_command("{options} " + length_options(lengths).join(" "))
}

pub fn expect_refusal(run: CommandResult, exit_code: u8, reason: Str) {
  expect run.exit_code == exit_code
  expect run.stdout == ""
  expect run.stderr.contains(reason)
}
