// What the command prints for an accepted outline, byte for byte, for the claims to compare with.
// It takes each mark from `Projection.mark`, and calls none of the code that walks or prints the
// grid. `widths` only says how many spaces go before each cell.
import ./geometry { Length, Point, Positive }
import ./projection { Mark, Projection }

// There's a line at each multiple of the spacing that's short of the far edge, and one on that
// edge.
pub spec fn line_count(length: Positive, spacing: Positive) -> Int {
  (length.units + spacing.units - 1) / spacing.units + 1
}

pub spec fn position(length: Positive, spacing: Positive, line: Int) -> Int {
  max(0, min(line * spacing.units, length.units))
}

// The fewest decimal places that show both the length and the spacing.
pub spec fn places(length: Positive, spacing: Positive) -> Int {
  if length.units % 1_000_000 == 0 and spacing.units % 1_000_000 == 0 { return 0 }
  if length.units % 100_000 == 0 and spacing.units % 100_000 == 0 { return 1 }
  if length.units % 10_000 == 0 and spacing.units % 10_000 == 0 { return 2 }
  if length.units % 1000 == 0 and spacing.units % 1000 == 0 { return 3 }
  if length.units % 100 == 0 and spacing.units % 100 == 0 { return 4 }
  if length.units % 10 == 0 and spacing.units % 10 == 0 { return 5 }
  6
}

pub spec fn position_text(length: Positive, spacing: Positive, line: Int) -> [u8] {
  opaque
  shown = places(length, spacing)
  fixed_point_text(position(length, spacing, line) / pow10(6 - shown), shown)
}

pub spec fn mark_at(projection: Projection, spacing: Positive, row: Int, column: Int) -> Mark {
  projection.mark(Point {
    x: Length.units(position(projection.sketch.width, spacing, column)),
    y: Length.units(position(projection.sketch.height, spacing, row)),
  })
}

// One line of cells, with at least two spaces between neighbors.
pub spec fn aligned(cells: [[u8]], widths: [Int]) -> [u8] {
  opaque
  range_list(0, cells.size).map(at => cells[at].pad_start(widths.get(at) else 0, ' ')).join("  ")
    + "\n"
}

pub spec fn crossing_cells(
  projection: Projection,
  spacing: Positive,
  row: Int,
  column: Int,
) -> [[u8]] {
  opaque
  mark = mark_at(projection, spacing, row, column)
  [
    signed_decimal(row),
    signed_decimal(column),
    position_text(projection.sketch.width, spacing, column),
    position_text(projection.sketch.height, spacing, row),
    fixed_point_text(mark.x.units, 1),
    fixed_point_text(mark.y.units, 1),
    fixed_point_text(mark.bound.units, 1),
  ]
}

// A row's first `count` crossings, from left to right.
pub spec fn row_text(
  projection: Projection,
  spacing: Positive,
  widths: [Int],
  row: Int,
  count: Int,
) -> [u8] {
  if count <= 0 { return [] }
  row_text(projection, spacing, widths, row, count - 1)
    + aligned(crossing_cells(projection, spacing, row, count - 1), widths)
}

// The first `count` rows, with a blank line between neighbors.
pub spec fn rows_text(
  projection: Projection,
  spacing: Positive,
  widths: [Int],
  count: Int,
) -> [u8] {
  if count <= 0 { return [] }
  rows_text(projection, spacing, widths, count - 1)
    + (if count > 1 { "\n".bytes } else { [] })
    + row_text(projection, spacing, widths, count - 1, line_count(projection.sketch.width, spacing))
}

// The largest bound among a row's first `count` crossings, in tenths of a millimeter.
pub spec fn largest_in_row(projection: Projection, spacing: Positive, row: Int, count: Int) -> Int {
  if count <= 0 { return 0 }
  max(
    largest_in_row(projection, spacing, row, count - 1),
    mark_at(projection, spacing, row, count - 1).bound.units,
  )
}

pub spec fn largest_in_rows(projection: Projection, spacing: Positive, count: Int) -> Int {
  if count <= 0 { return 0 }
  max(
    largest_in_rows(projection, spacing, count - 1),
    largest_in_row(projection, spacing, count - 1, line_count(projection.sketch.width, spacing)),
  )
}

pub spec fn opening(widths: [Int]) -> [u8] {
  opaque
  "All lengths are in millimeters. Each true mark is within its bound of the one listed.\n\n"
    + aligned(["row", "column", "sketch x", "sketch y", "wall x", "wall y", "bound"], widths)
}

pub spec fn closing(largest_bound: Int) -> [u8] {
  opaque
  "\nThe largest bound is " + fixed_point_text(largest_bound, 1) + " mm.\n"
}

pub spec fn whole_text(projection: Projection, spacing: Positive, widths: [Int]) -> [u8] {
  rows = line_count(projection.sketch.height, spacing)
  opening(widths)
    + rows_text(projection, spacing, widths, rows)
    + closing(largest_in_rows(projection, spacing, rows))
}
