// Compares what the command prints with a textbook solution: eight linear equations for the matrix,
// solved in floating point. It shares no code or formula with the program.
import server/scenarios { CommandResult, run_command }
import ./command { with_tool }

// This covers the model's own rounding. It's a ten-thousandth of the 0.1 mm that's printed.
const float_error = 0.00001

// Returns a to h, for the mapping from the unit square that takes (u, v) to
// ((au + bv + c) / (gu + hv + 1), (du + ev + f) / (gu + hv + 1)).
fn solve(corners: [F64]) -> List<F64> {
  var rows = List<List<F64>>()
  for at, (u, v) in [(0.0, 0.0), (1.0, 0.0), (1.0, 1.0), (0.0, 1.0)] {
    x = corners[2 * at]
    y = corners[2 * at + 1]
    rows.push([u, v, 1.0, 0.0, 0.0, 0.0, -u * x, -v * x, x])
    rows.push([0.0, 0.0, 0.0, u, v, 1.0, -u * y, -v * y, y])
  }

  for i in 0..8 {
    rows.swap(i, i + (rows[i..].find_max_by(row => row[i].abs()) else panic("rows are left")))
    pivot = rows[i].map(value => value / rows[i][i])
    for edit row in rows {
      factor = row[i]
      for k in 0..9 { row[k] -= factor * pivot[k] }
    }

    rows[i] = pivot
  }

  rows.map(row => row[8])
}

// Where the matrix puts the point that's at these fractions of the sketch's width and height.
fn mapped(m: [F64], u: F64, v: F64) -> (F64, F64) {
  weight = m[6] * u + m[7] * v + 1.0
  ((m[0] * u + m[1] * v + m[2]) / weight, (m[3] * u + m[4] * v + m[5]) / weight)
}

// One line of the table. `u` and `v` are fractions of the sketch's width and height.
data Printed { u: F64, v: F64, x: F64, y: F64, bound: F64 }

// How far the matrix's mark is from the printed one, in x and in y.
fn miss(m: [F64], mark: Printed) -> (F64, F64) {
  (x, y) = mapped(m, mark.u, mark.v)
  (x - mark.x, y - mark.y)
}

fn distance(m: [F64], mark: Printed) -> F64 {
  (x, y) = miss(m, mark)
  (x * x + y * y).sqrt()
}

type Side = Int where 40 <= it <= 130
type Spacing = Int where 30 <= it <= 140
type Skew = Int where -700 <= it <= 700
type Millimeters = Int where 0 <= it <= 25
type Percent = Int where -100 <= it <= 100
type Digit = Int where 0 <= it <= 9

// The digits after a number's point. Each number has its own, so their places seldom agree.
type Fraction = List<Digit> where it.size <= 6

// A number as the user types it.
fn typed(whole: Int, fraction: Fraction) -> Text {
  if fraction.is_empty() { return "{whole}" }
  "{whole}." + fraction.map(digit => "{digit}").join("")
}

fn float(text: Str) -> F64 { text.to_float() else panic("it's a number") }

// This is exact for a length on the sketch, which has at most nine digits.
fn nanometers(text: Str) -> Int {
  (float(text) * 1e6).round().to_int() else panic("it's small")
}

data Grid { width: (Side, Fraction), height: (Side, Fraction), spacing: (Spacing, Fraction) }

data Tolerance { whole: Millimeters, fraction: Fraction }

fn Tolerance.millimeters(self) -> F64 { float(typed(@whole, @fraction)) }

// Lengths that are rounded to a nanometer need a tolerance of at least that.
fn Tolerance.for_tape(self) -> Tolerance {
  if @millimeters() > 0.0 { self } else { Tolerance { whole: 0, fraction: [0, 0, 0, 0, 0, 1] } }
}

// A 4 by 3 m wall with its corners moved. That always leaves it sound, so a refusal fails the test.
data SkewedWall {
  skews: [(Skew, Fraction); 8],
  is_reversed: [Bool; 2],  // whether x, and y, point the other way
}

// Each corner's x and y, from the top left around to the bottom left.
fn SkewedWall.typed_corners(self) -> List<Text> {
  rectangle = [0, 0, 4000, 0, 4000, 3000, 0, 3000]
  List.filled_by(8, at => {
    (skew, fraction) = @skews[at]
    whole = rectangle[at] + skew
    typed(if @is_reversed[at % 2] { -whole } else { whole }, fraction)
  })
}

fn SkewedWall.corners(self) -> List<F64> { @typed_corners().map(text => float(text)) }

// True corners that are off by these percentages of the tolerance.
fn SkewedWall.true_corners(self, tolerance: Tolerance, errors: [Percent]) -> List<F64> {
  var corners = @corners()
  for at, error in errors { corners[at] += F64(error) * tolerance.millimeters() / 100.0 }
  corners
}

// `from` and `to` are where its two corners' x come among the eight coordinates.
table Tape | from: Int | to: Int {
  top      | 0         | 2
  right    | 2         | 4
  bottom   | 4         | 6
  left     | 6         | 0
  rising   | 6         | 2
  falling  | 0         | 4
}

// The corners as a tape gives them, off by these percentages of the tolerance.
fn typed_lengths(corners: [F64], tolerance: Tolerance, errors: [Percent]) -> List<Text> {
  // This leaves room to round each length to a nanometer.
  reach = tolerance.millimeters() - 0.000001
  Tape.all.map(tape => {
    (a, b) = (tape.from, tape.to)
    length = (corners[a] - corners[b]).hypot(corners[a + 1] - corners[b + 1])
    (length + F64(errors[Int(tape)]) * reach / 100.0).to_fixed(6)
  })
}

// Eight coordinates or six lengths, as they're typed.
type Measurements = corners(List<Text>) | lengths(List<Text>)

data Command {
  grid: Grid,
  tolerance: Tolerance,
  measurements: Measurements,
  edges: Bool = false,
  from_bottom: Bool = false,
}

fn corner_command(
  grid: Grid,
  tolerance: Tolerance,
  wall: SkewedWall,
  edges: Bool = false,
) -> Command {
  Command { grid, tolerance, measurements: :corners(wall.typed_corners()), edges }
}

fn taped_command(grid: Grid, tolerance: Tolerance, corners: [F64], errors: [Percent]) -> Command {
  Command { grid, tolerance, measurements: :lengths(typed_lengths(corners, tolerance, errors)) }
}

fn Measurements.options(self) -> Text {
  match self {
    :corners(corners) =>
      "--top-left {corners[0]},{corners[1]} --top-right {corners[2]},{corners[3]} "
        + "--bottom-right {corners[4]},{corners[5]} --bottom-left {corners[6]},{corners[7]}"
    :lengths(lengths) => Tape.all.map(tape => "--{tape.name} {lengths[Int(tape)]}").join(" ")
  }
}

// This has to be called inside `with_tool`.
fn Command.run(self) -> CommandResult {
  Grid { width, height, spacing } = @grid
  var arguments = "--sketch {typed(width.0, width.1)}x{typed(height.0, height.1)} "
    + "--spacing {typed(spacing.0, spacing.1)} "
    + "--tolerance {typed(@tolerance.whole, @tolerance.fraction)} {@measurements.options()}"
  if @edges { arguments.add(" --edges") }
  if @from_bottom { arguments.add(" --from-bottom") }
  run_command(arguments)
}

// Expects exit code 0 and just the right warnings, and returns the table or the list.
fn Command.run_and_check_warnings(self) -> Text {
  var run = CommandResult {}
  with_tool(() => {
    run = @run()
    expect run.exit_code == 0 and run.stderr == @expected_warnings()
  })

  run.stdout
}

fn Command.expected_warnings(self) -> Text {
  match @measurements {
    :corners(corners) => corner_warning(corners)
    :lengths(lengths) => @length_warnings(lengths)
  }
}

fn corner_warning(corners: [Text]) -> Text {
  [top_left, top_right, bottom_right, bottom_left] =
    [0, 2, 4, 6].map(at => float(corners[at])) else panic("there are four corners")
  if top_left <= top_right or bottom_left <= bottom_right { return "" }

  "mural: the left corners have the larger x: if x runs to the right, the mural will be mirrored "
    + "or upside down\n"
}

// Runs the same command again, with each length longer and shorter by 20 times the tolerance.
fn Command.length_warnings(self, lengths: [Text]) -> Text {
  slip = 20.0 * @tolerance.millimeters()
  if slip == 0.0 { return "" }

  var warnings = ""
  for at, tape in Tape.all {
    is_unchecked = [slip, -slip].any(change => {
      var slipped = copy lengths[..]
      slipped[at] = (float(lengths[at]) + change).to_fixed(6)
      Command { ..self, measurements: :lengths(slipped) }.run().exit_code == 0
    })

    if is_unchecked {
      warnings.add("mural: tape --{tape.name} twice: the other lengths hardly check it\n")
    }
  }

  warnings
}

// Steps along one side of the sketch, as you would with a ruler. All are in nanometers.
fn grid_lines(length: Int, spacing: Int) -> List<Int> {
  var lines = List<Int>(), position = 0
  while position < length {
    lines.push(position)
    position += spacing
  }

  lines + [length]
}

// Runs the command, and expects each crossing once and in order, with nothing else in the table.
fn Command.printed_marks(self) -> List<Printed> {
  width = nanometers(typed(@grid.width.0, @grid.width.1))
  height = nanometers(typed(@grid.height.0, @grid.height.1))
  spacing = nanometers(typed(@grid.spacing.0, @grid.spacing.1))
  lines =
    @run_and_check_warnings().lines().filter(line => not line.is_empty()).map(line => Text(line))

  var marks = List<Printed>(), largest_bound = 0.0
  for row, down in grid_lines(height, spacing) {
    for column, across in grid_lines(width, spacing) {
      cells = lines[2 + marks.size].words().list()
      expect cells.size == 7
      expect lines[2 + marks.size].size == lines[1].size  // It lines up with the headings.
      expect cells[..2] == ["{row}", "{column}"]
      expect (nanometers(cells[2]), nanometers(cells[3])) == (across, down)

      largest_bound = max(largest_bound, float(cells[6]))
      marks.push(Printed {
        u: F64(across) / F64(width),
        v: F64(down) / F64(height),
        x: float(cells[4]),
        y: float(cells[5]),
        bound: float(cells[6]),
      })
    }
  }

  expect lines[2 + marks.size..] == ["The largest bound is {largest_bound.to_fixed(1)} mm."]
  marks
}

test "each printed mark is the measured corners' mark, to the nearest tenth" (
  grid: Grid,
  tolerance: Tolerance,
  wall: SkewedWall,
) with scenarios {
  measured = solve(wall.corners())
  for mark in corner_command(grid, tolerance, wall).printed_marks() {
    (x, y) = miss(measured, mark)
    expect max(x.abs(), y.abs()) <= 0.05 + float_error
  }
}

test "true corners within the tolerance keep each mark within its bound" (
  grid: Grid,
  tolerance: Tolerance,
  wall: SkewedWall,
  trials: [[Percent; 8]; 10],
) with scenarios {
  marks = corner_command(grid, tolerance, wall).printed_marks()
  for errors in trials {
    truth = solve(wall.true_corners(tolerance, errors))
    for mark in marks { expect distance(truth, mark) <= mark.bound + float_error }
  }
}

test "each bound is the worst case, rounded up" (grid: Grid, tolerance: Tolerance, wall: SkewedWall)
    with scenarios {
  truths = List.filled_by(256, bits => {
    errors: List<Percent> = List.filled_by(8, at => if (bits >> at) % 2 == 0 { -100 } else { 100 })
    solve(wall.true_corners(tolerance, errors))
  })

  for mark in corner_command(grid, tolerance, wall).printed_marks() {
    worst = truths.map(truth => distance(truth, mark)).max() else panic("there are 256")
    expect worst - float_error <= mark.bound < worst + 0.1 + float_error
  }
}

// One distance in the edge list. It's measured from corner `from`, counted from the top left, and
// `u` and `v` are where the line meets that edge of the sketch.
data Listed { from: Int, u: F64, v: F64, distance: F64, bound: F64 }

// The edge list's opening, columns, rows and closing. The warnings are checked too.
fn Command.list_sections(self, from_bottom: Bool) -> List<Text> {
  list = Command { ..self, from_bottom }.run_and_check_warnings()
  list.split_text("\n\n").map(section => Text(section))
}

// Runs the command, and expects each line once and in order, with nothing else in the list.
fn Command.listed_distances(self, from_bottom: Bool) -> List<Listed> {
  spacing = nanometers(typed(@grid.spacing.0, @grid.spacing.1))
  sections = @list_sections(from_bottom)
  expect sections.size == 4

  var listed = List<Listed>()
  for axis, (whole, fraction) in [@grid.width, @grid.height] {
    side = nanometers(typed(whole, fraction))
    lines = sections[1 + axis].lines()
    expect lines.size == 1 + grid_lines(side, spacing).size

    is_upward = axis == 1 and from_bottom
    positions = grid_lines(side, spacing)
    var previous = [0.0, 0.0]
    for step, text in lines[1..] {
      line = if is_upward { positions.size - 1 - step } else { step }
      position = positions[line]
      cells = text.words().list()
      expect cells.size == 6 and text.size == lines[0].size
      expect (cells[0], nanometers(cells[1])) == ("{line}", position)

      along = F64(position) / F64(side)
      ends = if axis == 0 {
        [(0, along, 0.0), (3, along, 1.0)]
      } else if is_upward {
        [(3, 0.0, along), (2, 1.0, along)]
      } else {
        [(0, 0.0, along), (1, 1.0, along)]
      }

      for at, (from, u, v) in ends {
        length = float(cells[2 + 2 * at])
        expect length >= previous[at]
        previous[at] = length
        listed.push(Listed { from, u, v, distance: length, bound: float(cells[3 + 2 * at]) })
      }
    }
  }

  largest_bound = listed.map(end => end.bound).max() else panic("a grid has lines")
  expect sections[3] == "The largest bound is {largest_bound.to_fixed(1)} mm.\n"
  listed
}

// How far the distance for these corners is from the listed one.
fn distance_error(corners: [F64], end: Listed) -> F64 {
  (x, y) = mapped(solve(corners), end.u, end.v)
  ((x - corners[2 * end.from]).hypot(y - corners[2 * end.from + 1]) - end.distance).abs()
}

fn at_the_limits(errors: [Percent]) -> List<Percent> { errors.map(error => error.sign() * 100) }

test "each distance from corners is the measured corners' distance, to the nearest tenth" (
  grid: Grid,
  tolerance: Tolerance,
  wall: SkewedWall,
) with scenarios {
  command = corner_command(grid, tolerance, wall, edges: true)
  for end in command.listed_distances(from_bottom: each(false, true)) {
    expect distance_error(wall.corners(), end) <= 0.05 + float_error
  }
}

test "true corners within the tolerance keep each distance within its bound" (
  grid: Grid,
  tolerance: Tolerance,
  wall: SkewedWall,
  trials: [[Percent; 8]; 10],
) with scenarios {
  command = corner_command(grid, tolerance, wall, edges: true)
  listed = command.listed_distances(from_bottom: each(false, true))
  for errors in trials {
    for percentages in [copy errors[..], at_the_limits(errors)] {
      truth = wall.true_corners(tolerance, percentages)
      for end in listed { expect distance_error(truth, end) <= end.bound + float_error }
    }
  }
}

test "each distance from an outline's own lengths is its distance, to the nearest tenth" (
  grid: Grid,
  tolerance: Tolerance,
  wall: SkewedWall,
) with scenarios {
  command = taped_command(grid, tolerance.for_tape(), wall.corners(), [0; 6])
  for end in command.listed_distances(from_bottom: each(false, true)) {
    expect distance_error(wall.corners(), end) <= 0.05 + float_error
  }
}

test "lengths within the tolerance are accepted, and keep each distance within its bound" (
  grid: Grid,
  tolerance: Tolerance,
  wall: SkewedWall,
  errors: [Percent; 6],
) with scenarios {
  from_bottom = each(false, true)
  for percentages in [copy errors[..], at_the_limits(errors)] {
    command = taped_command(grid, tolerance.for_tape(), wall.corners(), percentages)
    for end in command.listed_distances(from_bottom) {
      expect distance_error(wall.corners(), end) <= end.bound + float_error
    }
  }
}

// The lengths here seldom agree exactly, so there's no one outline to compare with.
test "a row is at the same place from either end, and the columns don't change" (
  grid: Grid,
  tolerance: Tolerance,
  wall: SkewedWall,
  errors: [Percent; 6],
) with scenarios {
  command = each(
    corner_command(grid, tolerance.for_tape(), wall, edges: true),
    taped_command(grid, tolerance.for_tape(), wall.corners(), errors),
  )
  downward = command.list_sections(from_bottom: false)
  upward = command.list_sections(from_bottom: true)
  expect upward[..2] == downward[..2]

  down_rows = downward[2].lines()[1..].map(line => line.words().list())
  up_rows = upward[2].lines()[1..].reversed().map(line => line.words().list())
  expect up_rows.map(cells => cells[..2].join(" ")) == down_rows.map(cells => cells[..2].join(" "))
  for cell in [2, 4] {
    length = float(down_rows[down_rows.size - 1][cell])
    expect float(up_rows[0][cell]) == length
    for row, down in down_rows {
      expect (float(down[cell]) + float(up_rows[row][cell]) - length).abs() <= 0.1 + float_error
    }
  }
}

type Arm = Int where 150 <= it <= 9000
type Degrees = Int where 5 <= it <= 175

// A convex wall of any shape: how far each corner is from where the diagonals cross, and the angle
// at which they do.
data Wall { arms: [Arm; 4], crossing: Degrees }

fn Wall.corners(self) -> List<F64> {
  List.filled_by(8, at => {
    heading = F64([0, @crossing, 180, 180 + @crossing][at / 2]).to_radians()
    F64(@arms[at / 2]) * if at % 2 == 0 { heading.cos() } else { heading.sin() }
  })
}

test "on a wall of any shape, just the unchecked lengths get a warning" (
  wall: Wall,
  tolerance: Millimeters,
  errors: [Percent; 6],
) with scenarios {
  grid = Grid { width: (120, []), height: (90, []), spacing: (120, []) }
  command =
    taped_command(grid, Tolerance { whole: tolerance, fraction: [] }, wall.corners(), errors)
  with_tool(() => {
    run = command.run()
    if run.exit_code == 0 {
      expect run.stderr == command.expected_warnings()
    } else {
      expect run.exit_code == 1 and run.stderr.lines().size == 1
    }
  })
}

// The outline that has all of these lengths but the rising one.
fn hinged(lengths: [F64]) -> List<F64> {
  [top, right, bottom, left, _, falling] = lengths else panic("there are six lengths")
  upper_x = (top * top + falling * falling - right * right) / (2.0 * falling)
  lower_x = (left * left + falling * falling - bottom * bottom) / (2.0 * falling)
  upper_y = (top * top - upper_x * upper_x).sqrt()
  lower_y = -(left * left - lower_x * lower_x).sqrt()
  [0.0, 0.0, upper_x, upper_y, falling, 0.0, lower_x, lower_y]
}

fn has_short_rising(lengths: [F64]) -> Bool {
  corners = hinged(lengths)
  lengths[4] < (corners[2] - corners[6]).hypot(corners[3] - corners[7])
}

// The flat outlines that have five lengths at an end of the tolerance, and the sixth within it.
fn outlines_at_the_limits(measured: [F64], tolerance: F64) -> List<List<F64>> {
  var outlines = List<List<F64>>()
  for bits in 0..64 {
    ends = List.filled_by(
      6,
      at => measured[at] + if (bits >> at) % 2 == 0 { -tolerance } else { tolerance },
    )
    for free in 0..6 {
      if ends[free] > measured[free] { continue }

      var lengths = copy ends, step = tolerance
      lengths[free] += 2.0 * tolerance
      starts_short = has_short_rising(ends)
      if has_short_rising(lengths) == starts_short { continue }

      for _ in 0..40 {
        lengths[free] += if has_short_rising(lengths) == starts_short { step } else { -step }
        step /= 2.0
      }

      outlines.push(hinged(lengths))
    }
  }

  outlines
}

type ShortArm = Int where 150 <= it <= 300
type LongArm = Int where 1000 <= it <= 2500
type WideCrossing = Int where 60 <= it <= 120
type CornerIndex = Int where 0 <= it <= 3

// One corner is close to the diagonal across it, so its angle can be up to 174 degrees.
data BluntWall { corner: CornerIndex, arm: ShortArm, others: [LongArm; 3], crossing: WideCrossing }

fn BluntWall.corners(self) -> List<F64> {
  var arms: [Arm; 4] = [@arm; 4]
  for at, other in @others { arms[(@corner + 1 + at) % 4] = other }
  Wall { arms, crossing: @crossing }.corners()
}

test "near a straight corner, the bounds hold, and none is over three times the worst error" (
  tapings: [(BluntWall, [Percent; 6]); 4],
) with scenarios {
  from_bottom = each(false, true)
  for (wall, errors) in tapings { expect_close_bounds(wall, errors, from_bottom) }
}

fn expect_close_bounds(wall: BluntWall, errors: [Percent], from_bottom: Bool) {
  grid = Grid { width: (120, []), height: (90, []), spacing: (30, []) }
  tolerance = Tolerance { whole: 1, fraction: [] }
  lengths = typed_lengths(wall.corners(), tolerance, errors)
  command = Command { grid, tolerance, measurements: :lengths(lengths) }
  listed = command.listed_distances(from_bottom)
  measured = lengths.map(length => float(length))

  var worst = 0.0
  for truth in outlines_at_the_limits(measured, tolerance.millimeters()) + [wall.corners()] {
    for end in listed {
      error = distance_error(truth, end)
      expect error <= end.bound + float_error
      worst = max(worst, error)
    }
  }

  for end in listed { expect end.bound <= 3.0 * worst }
}
