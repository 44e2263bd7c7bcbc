// Words and lays out what the user reads.
import ./geometry { Corner, Point, Positive }
import ./grid { Lines }
import ./outline { Problem }
import ./projection { Mark, Projection, Tenths }

// Passes the table to `print` a piece at a time, so that a grid of any size fits in memory.
pub fn write_marks<E>(projection: Projection, spacing: Positive, print: fn(Str) fails E) {
  columns = Lines { length: projection.sketch.width, spacing }
  rows = Lines { length: projection.sketch.height, spacing }
  widths = column_widths(projection, rows, columns)
  print("All lengths are in millimeters. Each true mark is within its bound of the one listed.\n\n")
  print(table_line(headings, widths))

  var largest_bound: Tenths = 0
  for row in 0..=rows.last() {
    if row > 0 { print("\n") }
    for column in 0..=columns.last() {
      crossing = crossing_at(projection, rows, columns, row, column)
      largest_bound = max(largest_bound, crossing.mark.bound)
      print(table_line(cells(crossing, rows, columns), widths))
    }
  }

  print("\nThe largest bound is {largest_bound} mm.\n")
}

const headings: List<Text> = ["row", "column", "sketch x", "sketch y", "wall x", "wall y", "bound"]

data Crossing { row: Int, column: Int, mark: Mark }

fn crossing_at(
  projection: Projection,
  rows: Lines,
  columns: Lines,
  row: Int,
  column: Int,
) -> Crossing {
  point = Point { x: columns.position(column), y: rows.position(row) }
  Crossing { row, column, mark: projection.mark(point) }
}

fn cells(crossing: Crossing, rows: Lines, columns: Lines) -> List<Text> {
  [
    "{crossing.row}",
    "{crossing.column}",
    sketch_text(crossing.column, columns),
    sketch_text(crossing.row, rows),
    crossing.mark.x.text(),
    crossing.mark.y.text(),
    crossing.mark.bound.text(),
  ]
}

// Every position is between those of the four corners, so theirs are the longest. A bound may be
// longer than theirs, but it comes last, where it pushes nothing aside.
fn column_widths(projection: Projection, rows: Lines, columns: Lines) -> List<Int> {
  var widths: List<Int> = headings.map(heading => heading.size)
  for row in [0, rows.last()] {
    for column in [0, columns.last()] {
      corner = crossing_at(projection, rows, columns, row, column)
      for at, cell in cells(corner, rows, columns) { widths[at] = max(widths[at], cell.size) }
    }
  }

  widths
}

fn table_line(texts: [Text], widths: [Int]) -> Text {
  List.filled_by(texts.size, at => texts[at].pad_start(widths[at])).join("  ") + "\n"
}

// Uses as many decimal places as these lines need, and no more.
fn sketch_text(line: Int, lines: Lines) -> Text {
  require 0 <= line <= lines.last()
  claim never panics
  claim shows_exactly(result, lines.position(line).units, places_needed(lines))

  places = places_needed(lines)
  units = lines.position(line).units
  whole = units / 1_000_000
  if places == 0 { return "{whole}" }
  "{whole}.{(units % 1_000_000 / last_place(places)).zero_pad(places)}"
}

// The text is this many nanometers in millimeters, and no digit has been cut off.
spec fn shows_exactly(text: [u8], nanometers: Int, places: Int) -> Bool {
  step = pow10(6 - places)
  nanometers % step == 0 and text == fixed_point_text(nanometers / step, places)
}

type Places = Int where 0 <= it <= 6

// What a 1 in the last decimal place is worth, in nanometers.
table last_place(places: Places) -> Int {
  0 => 1_000_000
  1 => 100_000
  2 => 10_000
  3 => 1000
  4 => 100
  5 => 10
  6 => 1
}

fn places_needed(lines: Lines) -> Places {
  claim lines.length.units % last_place(result) == 0, lines.spacing.units % last_place(result) == 0

  for places in 0..6 {
    step = last_place(places)
    if lines.length.units % step == 0 and lines.spacing.units % step == 0 { return places }
  }

  6
}

pub fn explanation(problem: Problem) -> Text {
  match problem {
    :sides_cross => "the outline crosses itself: its left and right edges meet. "
      + "Check whether a left corner and a right corner are swapped."
    :top_and_bottom_cross => "the outline crosses itself: its top and bottom edges meet. "
      + "Check whether a top corner and a bottom corner are swapped."
    :caves_in(corner) => "the outline caves inward at the {corner.label} corner. "
      + "No perspective view of a rectangle does that, so check that corner's position."
    :in_line(corner) =>
      "{three_corners(corner)} are in line, or two of them are at the same point. "
        + "No perspective view of a rectangle does that, so check their positions."
    :nearly_in_line(corner) =>
      "{three_corners(corner)} are so nearly in line that the mapping is unstable. "
        + "Choose an area that's closer to a rectangle."
    :may_be_in_line(corner) =>
      "within the tolerance, {three_corners(corner)} could be in line, or so nearly that the "
        + "mapping is unstable. Measure more closely, or choose an area that's closer to a rectangle."
  }
}

fn three_corners(middle: Corner) -> Text {
  "the {middle.previous.label}, {middle.label} and {middle.next.label} corners"
}
