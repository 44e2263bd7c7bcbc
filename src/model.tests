// Compares what the command prints with a textbook solution: eight linear equations for the matrix,
// solved in floating point. It shares no code or formula with the program.
import ./geometry { Length, Sketch }
import ./helpers { quad }
import ./outline { Outline }
import ./projection { Projection }
import ./report

// This covers the model's own rounding. It's a ten-thousandth of the 0.1 mm that's printed.
const float_error = 0.00001

// Returns a to h, for the mapping from the unit square that takes (u, v) to
// ((au + bv + c) / (gu + hv + 1), (du + ev + f) / (gu + hv + 1)).
fn solve(corners: [F64]) -> List<F64> {
  var rows = List<List<F64>>()
  for at, (u, v) in [(0.0, 0.0), (1.0, 0.0), (1.0, 1.0), (0.0, 1.0)] {
    x = corners[2 * at]
    y = corners[2 * at + 1]
    rows.push([u, v, 1.0, 0.0, 0.0, 0.0, -u * x, -v * x, x])
    rows.push([0.0, 0.0, 0.0, u, v, 1.0, -u * y, -v * y, y])
  }

  for i in 0..8 {
    rows.swap(i, i + (rows[i..].find_max_by(row => row[i].abs()) else panic("rows are left")))
    pivot = rows[i].map(value => value / rows[i][i])
    for edit row in rows {
      factor = row[i]
      for k in 0..9 { row[k] -= factor * pivot[k] }
    }

    rows[i] = pivot
  }

  rows.map(row => row[8])
}

// One line of the table. `u` and `v` are fractions of the sketch's width and height.
data Printed { u: F64, v: F64, x: F64, y: F64, bound: F64 }

// How far the matrix's mark is from the printed one, in x and in y.
fn miss(m: [F64], mark: Printed) -> (F64, F64) {
  weight = m[6] * mark.u + m[7] * mark.v + 1.0
  x = (m[0] * mark.u + m[1] * mark.v + m[2]) / weight
  y = (m[3] * mark.u + m[4] * mark.v + m[5]) / weight
  (x - mark.x, y - mark.y)
}

fn distance(m: [F64], mark: Printed) -> F64 {
  (x, y) = miss(m, mark)
  (x * x + y * y).sqrt()
}

type Side = Int where 40 <= it <= 130
type Skew = Int where -700 <= it <= 700
type Millimeters = Int where 0 <= it <= 25
type Percent = Int where -100 <= it <= 100

// A 4 by 3 m wall with its corners moved. That always leaves it sound, so a refusal fails the test.
data Job { width: Side, height: Side, skews: [Skew; 8], is_mirrored: Bool, tolerance: Millimeters }

fn Job.corners(self) -> [Int; 8] {
  var corners = [0, 0, 4000, 0, 4000, 3000, 0, 3000]
  for at in 0..8 {
    corners[at] += @skews[at]
    if @is_mirrored and at % 2 == 1 { corners[at] = -corners[at] }
  }

  corners
}

// The mapping for true corners that are off by these percentages of the tolerance.
fn Job.true_matrix(self, errors: [Percent]) -> List<F64> {
  var corners = @corners().map(n => F64(n))
  for at, error in errors { corners[at] += F64(error * @tolerance) / 100.0 }
  solve(corners)
}

fn Job.printed_marks(self) -> List<Printed> {
  sketch = Sketch.read("{@width}x{@height}") else panic("both are positive")
  wall = Outline(quad(@corners()), Length(@tolerance))
  var output = ""
  report.write_marks(Projection(sketch, wall), 37, text => output.add(text))

  marks = output.lines().filter_map(line => {
    [_, _, u, v, x, y, bound] = line.words().filter_map(word => word.to_float()) else return none
    Printed { u: u / F64(@width), v: v / F64(@height), x, y, bound }
  })

  expect marks.size == (@width.ceil_div(37) + 1) * (@height.ceil_div(37) + 1)
  marks
}

test "each printed mark is the measured corners' mark, to the nearest tenth" (job: Job) {
  measured = job.true_matrix([0; 8])
  for mark in job.printed_marks() {
    (x, y) = miss(measured, mark)
    expect max(x.abs(), y.abs()) <= 0.05 + float_error
  }
}

test "true corners within the tolerance keep each mark within its bound" (
  job: Job,
  trials: [[Percent; 8]; 10],
) {
  marks = job.printed_marks()
  for errors in trials {
    truth = job.true_matrix(errors)
    for mark in marks { expect distance(truth, mark) <= mark.bound + float_error }
  }
}

test "each bound is the worst case, rounded up" (job: Job) {
  truths = List.filled_by(256, bits => {
    job.true_matrix(List.filled_by(8, at => if (bits >> at) % 2 == 0 { -100 } else { 100 }))
  })

  for mark in job.printed_marks() {
    worst = truths.map(truth => distance(truth, mark)).max() else panic("there are 256")
    expect worst - float_error <= mark.bound < worst + 0.1 + float_error
  }
}
