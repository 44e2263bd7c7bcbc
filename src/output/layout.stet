// The layout that the table of marks and the edge list share.
import /src/geometry { Tenths }
import /src/grid { Lines }
import /src/listing

pub fn table_line(texts: [Text], widths: [Int]) -> Text {
  require texts.size == widths.size
  claim result == listing.aligned(texts, widths)

  List.filled_by(texts.size, at => texts[at].pad_start(widths[at])).join("  ") + "\n"
}

// Makes each column wide enough for its cell.
pub fn widen(edit widths: [Int], cells: [Text]) {
  require widths.size == cells.size

  for at, cell in cells { widths[at] = max(widths[at], cell.size) }
}

pub fn closing(largest_bound: Tenths) -> Text {
  claim result == listing.closing(largest_bound.units)

  "\nThe largest bound is {largest_bound} mm.\n"
}

// Uses as many decimal places as these lines need, and no more.
pub fn sketch_text(line: Int, lines: Lines) -> Text {
  require 0 <= line <= lines.last()
  claim never panics
  claim shows_exactly(result, lines.position(line).units, places_needed(lines))
  claim result == listing.position_text(lines.length, lines.spacing, line)

  places = places_needed(lines)
  units = lines.position(line).units
  whole = units / 1_000_000
  if places == 0 { return "{whole}" }
  "{whole}.{(units % 1_000_000 / last_place(places)).zero_pad(places)}"
}

// The text is this many nanometers in millimeters, and no digit has been cut off.
spec fn shows_exactly(text: [u8], nanometers: Int, places: Int) -> Bool {
  step = pow10(6 - places)
  nanometers % step == 0 and text == fixed_point_text(nanometers / step, places)
}

type Places = Int where 0 <= it <= 6

// What a 1 in the last decimal place is worth, in nanometers.
table last_place(places: Places) -> Int {
  0 => 1_000_000
  1 => 100_000
  2 => 10_000
  3 => 1000
  4 => 100
  5 => 10
  6 => 1
}

fn places_needed(lines: Lines) -> Places {
  claim lines.length.units % last_place(result) == 0, lines.spacing.units % last_place(result) == 0

  for places in 0..6 {
    step = last_place(places)
    if lines.length.units % step == 0 and lines.spacing.units % step == 0 { return places }
  }

  6
}
