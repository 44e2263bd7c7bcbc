// Prints the table of marks.
import io
import /src/geometry { Point, Positive, Tenths }
import /src/grid { Lines }
import /src/listing
import /src/projection { Projection }
import ./layout { closing, sketch_text, table_line, widen }

// Prints the table a line at a time, so that a grid of any size fits in memory. A write takes far
// less time than a mark, so there's no buffer.
pub fn print_marks(projection: Projection, spacing: Positive) {
  claim never panics except ["deep recursion"]
  claim fails == (io.write_stdout failed _)
  claim if succeeds {
    io.printed() == listing.whole_text(projection, spacing, column_widths(projection, spacing))
  }

  widths = column_widths(projection, spacing)
  io.write_stdout(opening(widths))

  var largest_bound: Tenths = 0
  for row in 0..=rows(projection, spacing).last() {
    invariant io.printed()
      == listing.opening(widths) + listing.rows_text(projection, spacing, widths, row)
    invariant largest_bound.units == listing.largest_in_rows(projection, spacing, row)

    if row > 0 { io.write_stdout("\n") }
    largest_in_row = print_row(projection, spacing, widths, row)
    largest_bound = max(largest_bound, largest_in_row)
  }

  // Without these steps, the proof only just passes.
  spec count = listing.line_count(projection.sketch.height, spacing)
  prove io.printed()
    == listing.opening(widths) + listing.rows_text(projection, spacing, widths, count)
  prove largest_bound.units == listing.largest_in_rows(projection, spacing, count)

  io.write_stdout(closing(largest_bound))
}

// Returns the row's largest bound.
fn print_row(projection: Projection, spacing: Positive, widths: [Int], row: Int) -> Tenths {
  spec count = listing.line_count(projection.sketch.width, spacing)
  proved require 0 <= row < listing.line_count(projection.sketch.height, spacing), widths.size == 7
  claim never panics except ["deep recursion"]
  claim fails == (io.write_stdout failed _)
  claim if succeeds {
    io.printed() == listing.row_text(projection, spacing, widths, row, count)
  }

  claim if succeeds {
    result.units == listing.largest_in_row(projection, spacing, row, count)
  }

  var largest_bound: Tenths = 0
  for column in 0..=columns(projection, spacing).last() {
    invariant io.printed() == listing.row_text(projection, spacing, widths, row, column)
    invariant largest_bound.units == listing.largest_in_row(projection, spacing, row, column)

    crossing = crossing_at(projection, spacing, row, column)
    largest_bound = max(largest_bound, crossing.bound)
    io.write_stdout(table_line(crossing.cells, widths))
  }

  largest_bound
}

fn rows(projection: Projection, spacing: Positive) -> Lines {
  Lines { length: projection.sketch.height, spacing }
}

fn columns(projection: Projection, spacing: Positive) -> Lines {
  Lines { length: projection.sketch.width, spacing }
}

const headings: List<Text> = ["row", "column", "sketch x", "sketch y", "wall x", "wall y", "bound"]

fn opening(widths: [Int]) -> Text {
  require widths.size == headings.size
  claim result == listing.opening(widths)

  "All lengths are in millimeters. Each true mark is within its bound of the one listed.\n\n"
    + table_line(headings, widths)
}

data Crossing { cells: List<Text>, bound: Tenths }

fn crossing_at(projection: Projection, spacing: Positive, row: Int, column: Int) -> Crossing {
  proved require 0 <= row < listing.line_count(projection.sketch.height, spacing)
  proved require 0 <= column < listing.line_count(projection.sketch.width, spacing)
  claim never panics except ["deep recursion"]
  claim result.cells == listing.crossing_cells(projection, spacing, row, column)
  claim result.bound == listing.mark_at(projection, spacing, row, column).bound

  across = columns(projection, spacing)
  down = rows(projection, spacing)
  mark = projection.mark(Point { x: across.position(column), y: down.position(row) })
  cells: List<Text> = [
    "{row}",
    "{column}",
    sketch_text(column, across),
    sketch_text(row, down),
    mark.x.text(),
    mark.y.text(),
    mark.bound.text(),
  ]

  Crossing { cells, bound: mark.bound }
}

// Every position is between those of the four corners, so theirs are the longest. A bound may be
// longer than theirs, but it comes last, where it pushes nothing aside.
pub fn column_widths(projection: Projection, spacing: Positive) -> List<Int> {
  claim result.size == 7

  var widths: List<Int> = headings.map(heading => heading.size)
  for row in [0, rows(projection, spacing).last()] {
    for column in [0, columns(projection, spacing).last()] {
      widen(edit widths, crossing_at(projection, spacing, row, column).cells)
    }
  }

  widths
}
