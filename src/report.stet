// Words, lays out and prints what the user reads.
import io
import ./geometry { Corner, Point, Positive, Tenths }
import ./grid { Lines }
import ./listing
import ./outline { Problem }
import ./projection { Projection }

// Prints the table a line at a time, so that a grid of any size fits in memory. A write takes far
// less time than a mark, so there's no buffer.
pub fn print_marks(projection: Projection, spacing: Positive) {
  claim never panics except ["deep recursion"]
  claim fails == (io.write_stdout failed _)
  claim if succeeds {
    io.printed() == listing.whole_text(projection, spacing, column_widths(projection, spacing))
  }

  widths = column_widths(projection, spacing)
  io.write_stdout(opening(widths))

  var largest_bound: Tenths = 0
  for row in 0..=rows(projection, spacing).last() {
    invariant io.printed()
      == listing.opening(widths) + listing.rows_text(projection, spacing, widths, row)
    invariant largest_bound.units == listing.largest_in_rows(projection, spacing, row)

    if row > 0 { io.write_stdout("\n") }
    largest_in_row = print_row(projection, spacing, widths, row)
    largest_bound = max(largest_bound, largest_in_row)
  }

  // Without these steps, the proof only just passes.
  spec count = listing.line_count(projection.sketch.height, spacing)
  prove io.printed()
    == listing.opening(widths) + listing.rows_text(projection, spacing, widths, count)
  prove largest_bound.units == listing.largest_in_rows(projection, spacing, count)

  io.write_stdout(closing(largest_bound))
}

// Returns the row's largest bound.
fn print_row(projection: Projection, spacing: Positive, widths: [Int], row: Int) -> Tenths {
  spec count = listing.line_count(projection.sketch.width, spacing)
  proved require 0 <= row < listing.line_count(projection.sketch.height, spacing), widths.size == 7
  claim never panics except ["deep recursion"]
  claim fails == (io.write_stdout failed _)
  claim if succeeds {
    io.printed() == listing.row_text(projection, spacing, widths, row, count)
  }

  claim if succeeds {
    result.units == listing.largest_in_row(projection, spacing, row, count)
  }

  var largest_bound: Tenths = 0
  for column in 0..=columns(projection, spacing).last() {
    invariant io.printed() == listing.row_text(projection, spacing, widths, row, column)
    invariant largest_bound.units == listing.largest_in_row(projection, spacing, row, column)

    crossing = crossing_at(projection, spacing, row, column)
    largest_bound = max(largest_bound, crossing.bound)
    io.write_stdout(table_line(crossing.cells, widths))
  }

  largest_bound
}

fn rows(projection: Projection, spacing: Positive) -> Lines {
  Lines { length: projection.sketch.height, spacing }
}

fn columns(projection: Projection, spacing: Positive) -> Lines {
  Lines { length: projection.sketch.width, spacing }
}

const headings: List<Text> = ["row", "column", "sketch x", "sketch y", "wall x", "wall y", "bound"]

fn opening(widths: [Int]) -> Text {
  require widths.size == headings.size
  claim result == listing.opening(widths)

  "All lengths are in millimeters. Each true mark is within its bound of the one listed.\n\n"
    + table_line(headings, widths)
}

pub fn closing(largest_bound: Tenths) -> Text {
  claim result == listing.closing(largest_bound.units)

  "\nThe largest bound is {largest_bound} mm.\n"
}

data Crossing { cells: List<Text>, bound: Tenths }

fn crossing_at(projection: Projection, spacing: Positive, row: Int, column: Int) -> Crossing {
  proved require 0 <= row < listing.line_count(projection.sketch.height, spacing)
  proved require 0 <= column < listing.line_count(projection.sketch.width, spacing)
  claim never panics except ["deep recursion"]
  claim result.cells == listing.crossing_cells(projection, spacing, row, column)
  claim result.bound == listing.mark_at(projection, spacing, row, column).bound

  across = columns(projection, spacing)
  down = rows(projection, spacing)
  mark = projection.mark(Point { x: across.position(column), y: down.position(row) })
  cells: List<Text> = [
    "{row}",
    "{column}",
    sketch_text(column, across),
    sketch_text(row, down),
    mark.x.text(),
    mark.y.text(),
    mark.bound.text(),
  ]

  Crossing { cells, bound: mark.bound }
}

// Every position is between those of the four corners, so theirs are the longest. A bound may be
// longer than theirs, but it comes last, where it pushes nothing aside.
pub fn column_widths(projection: Projection, spacing: Positive) -> List<Int> {
  claim result.size == 7

  var widths: List<Int> = headings.map(heading => heading.size)
  for row in [0, rows(projection, spacing).last()] {
    for column in [0, columns(projection, spacing).last()] {
      corner = crossing_at(projection, spacing, row, column)
      for at, cell in corner.cells { widths[at] = max(widths[at], cell.size) }
    }
  }

  widths
}

pub fn table_line(texts: [Text], widths: [Int]) -> Text {
  require texts.size == widths.size
  claim result == listing.aligned(texts, widths)

  List.filled_by(texts.size, at => texts[at].pad_start(widths[at])).join("  ") + "\n"
}

// Uses as many decimal places as these lines need, and no more.
pub fn sketch_text(line: Int, lines: Lines) -> Text {
  require 0 <= line <= lines.last()
  claim never panics
  claim shows_exactly(result, lines.position(line).units, places_needed(lines))
  claim result == listing.position_text(lines.length, lines.spacing, line)

  places = places_needed(lines)
  units = lines.position(line).units
  whole = units / 1_000_000
  if places == 0 { return "{whole}" }
  "{whole}.{(units % 1_000_000 / last_place(places)).zero_pad(places)}"
}

// The text is this many nanometers in millimeters, and no digit has been cut off.
spec fn shows_exactly(text: [u8], nanometers: Int, places: Int) -> Bool {
  step = pow10(6 - places)
  nanometers % step == 0 and text == fixed_point_text(nanometers / step, places)
}

type Places = Int where 0 <= it <= 6

// What a 1 in the last decimal place is worth, in nanometers.
table last_place(places: Places) -> Int {
  0 => 1_000_000
  1 => 100_000
  2 => 10_000
  3 => 1000
  4 => 100
  5 => 10
  6 => 1
}

fn places_needed(lines: Lines) -> Places {
  claim lines.length.units % last_place(result) == 0, lines.spacing.units % last_place(result) == 0

  for places in 0..6 {
    step = last_place(places)
    if lines.length.units % step == 0 and lines.spacing.units % step == 0 { return places }
  }

  6
}

pub fn explanation(problem: Problem) -> Text {
  match problem {
    :sides_cross => "the outline crosses itself: its left and right edges meet. "
      + "Check whether a left corner and a right corner are swapped."
    :top_and_bottom_cross => "the outline crosses itself: its top and bottom edges meet. "
      + "Check whether a top corner and a bottom corner are swapped."
    :caves_in(corner) => "the outline caves inward at the {corner.label} corner. "
      + "No perspective view of a rectangle does that, so check that corner's position."
    :in_line(corner) =>
      "{three_corners(corner)} are in line, or two of them are at the same point. "
        + "No perspective view of a rectangle does that, so check their positions."
    :nearly_in_line(corner) =>
      "{three_corners(corner)} are so nearly in line that the mapping is unstable. "
        + "Choose an area that's closer to a rectangle."
    :may_be_in_line(corner) =>
      "within the tolerance, {three_corners(corner)} could be in line, or so nearly that the "
        + "mapping is unstable. Measure more closely, or choose an area that's closer to a rectangle."
  }
}

fn three_corners(middle: Corner) -> Text {
  "the {middle.previous.label}, {middle.label} and {middle.next.label} corners"
}
