// Words and lays out what the user reads.
import ./geometry { Corner, Length, Point, Positive }
import ./grid { Lines }
import ./outline { Problem }
import ./projection { Projection }

// Passes the table to `print` a piece at a time, so that a grid of any size fits in memory.
pub fn write_marks<E>(projection: Projection, spacing: Positive, print: fn(Str) fails E) {
  columns = Lines { length: projection.sketch.width, spacing }
  rows = Lines { length: projection.sketch.height, spacing }
  widths = column_widths(projection, rows, columns)
  print("All lengths are in millimeters.\n\n")
  print(table_line(headings, widths))
  for row in 0..=rows.last() {
    if row > 0 { print("\n") }
    for column in 0..=columns.last() {
      print(table_line(cells(projection, rows, columns, row, column), widths))
    }
  }
}

const headings: List<Text> = ["row", "column", "sketch x", "sketch y", "wall x", "wall y"]

fn cells(projection: Projection, rows: Lines, columns: Lines, row: Int, column: Int) -> List<Text> {
  point = Point { x: columns.position(column), y: rows.position(row) }
  mark = projection.mark(point)
  [
    "{row}",
    "{column}",
    sketch_text(point.x, columns),
    sketch_text(point.y, rows),
    mark.x.text(),
    mark.y.text(),
  ]
}

// Every position is between those of the four corners, so theirs are the longest.
fn column_widths(projection: Projection, rows: Lines, columns: Lines) -> List<Int> {
  var widths: List<Int> = headings.map(heading => heading.size)
  for row in [0, rows.last()] {
    for column in [0, columns.last()] {
      for at, cell in cells(projection, rows, columns, row, column) {
        widths[at] = max(widths[at], cell.size)
      }
    }
  }

  widths
}

fn table_line(texts: [Text], widths: [Int]) -> Text {
  List.filled_by(texts.size, at => texts[at].pad_start(widths[at])).join("  ") + "\n"
}

// Uses as many decimal places as these lines need, and no more.
fn sketch_text(position: Length, lines: Lines) -> Text {
  unused_places = min(trailing_zeros(lines.length), trailing_zeros(lines.spacing))
  text = position.text()
  text[..text.size - unused_places].trim_suffix(".")
}

fn trailing_zeros(length: Length) -> Int {
  text = length.text()
  text.size - (text.bytes.find_last_where(c => c != '0') else panic("it has a decimal point")) - 1
}

pub fn explanation(problem: Problem) -> Text {
  match problem {
    :sides_cross => "the outline crosses itself: its left and right edges meet. "
      + "Check whether a left corner and a right corner are swapped."
    :top_and_bottom_cross => "the outline crosses itself: its top and bottom edges meet. "
      + "Check whether a top corner and a bottom corner are swapped."
    :caves_in(corner) => "the outline caves inward at the {corner.label} corner. "
      + "No perspective view of a rectangle does that, so check that corner's position."
    :in_line(corner) =>
      "{three_corners(corner)} are in line, or two of them are at the same point. "
        + "No perspective view of a rectangle does that, so check their positions."
    :nearly_in_line(corner) =>
      "{three_corners(corner)} are so nearly in line that the mapping is unstable. "
        + "Choose an area that's closer to a rectangle."
    :may_be_in_line(corner) =>
      "within the tolerance, {three_corners(corner)} could be in line, or so nearly that the "
        + "mapping is unstable. Measure more closely, or choose an area that's closer to a rectangle."
  }
}

fn three_corners(middle: Corner) -> Text {
  "the {middle.previous.label}, {middle.label} and {middle.next.label} corners"
}
