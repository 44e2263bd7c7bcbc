// Prints the edge list, whether its rulers come from corners or from lengths.
import io
import /src/edge_listing { Family }
import /src/edges { Edges }
import /src/geometry { Origin, Positive, Sketch, Tenths }
import /src/grid { Lines }
import /src/listing { aligned }
import /src/ruler { Ruler }
import ./layout { closing, sketch_text, table_line, widen }

// Prints the list a line at a time, so that a grid of any size fits in memory.
pub fn print_edges(edges: Edges, sketch: Sketch, spacing: Positive, from_bottom: Bool) {
  claim never panics except ["deep recursion"]
  claim fails == (io.write_stdout failed _)
  claim if succeeds {
    io.printed() == whole_list(edges, sketch, spacing, from_bottom)
  }

  io.write_stdout(
    "All lengths are in millimeters. Each true distance is within its bound of the one listed.\n\n"
  )

  largest_across = print_section(columns(edges, sketch, spacing))
  io.write_stdout("\n")
  largest_down = print_section(rows(edges, sketch, spacing, from_bottom))
  io.write_stdout(closing(max(largest_across, largest_down)))
}

pub spec fn whole_list(edges: Edges, sketch: Sketch, spacing: Positive, from_bottom: Bool) -> [u8] {
  edge_listing.whole_text(
    edges,
    sketch,
    spacing,
    from_bottom,
    columns(edges, sketch, spacing).widths(),
    rows(edges, sketch, spacing, from_bottom).widths(),
  )
}

// The columns or the rows, and the two edges that they run between.
data Section { headings: List<Text>, lines: Lines, first: Ruler, second: Ruler, origin: Origin }
  where headings.size == 6

spec fn Section.family(self) -> Family {
  Family {
    headings: @headings,
    side: @lines.length,
    spacing: @lines.spacing,
    first: @first,
    second: @second,
    origin: @origin,
  }
}

fn columns(edges: Edges, sketch: Sketch, spacing: Positive) -> Section {
  claim result.family() == edge_listing.columns(edges, sketch, spacing)

  Section {
    headings: ["column", "sketch x", "along top", "bound", "along bottom", "bound"],
    lines: Lines { length: sketch.width, spacing },
    first: edges.top,
    second: edges.bottom,
    origin: :start,
  }
}

fn rows(edges: Edges, sketch: Sketch, spacing: Positive, from_bottom: Bool) -> Section {
  claim result.family() == edge_listing.rows(edges, sketch, spacing, from_bottom)

  Section {
    headings: if from_bottom {
      ["row", "sketch y", "up left", "bound", "up right", "bound"]
    } else {
      ["row", "sketch y", "down left", "bound", "down right", "bound"]
    },
    lines: Lines { length: sketch.height, spacing },
    first: edges.left,
    second: edges.right,
    origin: if from_bottom { :end } else { :start },
  }
}

// Returns the section's largest bound.
fn print_section(section: Section) -> Tenths {
  spec family = section.family()
  claim never panics except ["deep recursion"]
  claim fails == (io.write_stdout failed _)
  claim if succeeds { io.printed() == family.whole_text(section.widths()) }
  claim if succeeds { result.units == family.largest(family.count()) }

  widths = section.widths()
  io.write_stdout(table_line(section.headings, widths))

  var largest_bound: Tenths = 0
  for step in 0..=section.lines.last() {
    invariant io.printed() == aligned(section.headings, widths) + family.text(widths, step)
    invariant largest_bound.units == family.largest(step)

    entry = section.entry(section.line_at(step))
    largest_bound = max(largest_bound, entry.bound)
    io.write_stdout(table_line(entry.cells, widths))
  }

  largest_bound
}

// The lines are listed in the order that they're marked, from the origin.
fn Section.line_at(self, step: Int) -> Int {
  proved require 0 <= step < @family().count()
  claim result == @family().line_at(step), 0 <= result < @family().count()

  match @origin {
    :start => step
    :end => @lines.last() - step
  }
}

data Entry { cells: List<Text>, bound: Tenths }

fn Section.entry(self, line: Int) -> Entry {
  proved require 0 <= line < @family().count()
  claim never panics except ["deep recursion"]
  claim result.cells == @family().cells(line), result.cells.size == 6
  claim result.bound.units == @family().bound_at(line)

  first = @first.distance_from(@origin, @lines.position(line), @lines.length)
  second = @second.distance_from(@origin, @lines.position(line), @lines.length)
  cells: List<Text> = [
    "{line}",
    sketch_text(line, @lines),
    first.length.text(),
    first.bound.text(),
    second.length.text(),
    second.bound.text(),
  ]

  Entry { cells, bound: max(first.bound, second.bound) }
}

// Looking at every line would hold up a very long list.
const lines_previewed = 1000

// The longest position and distances are in the first or last entry, but any may have the longest
// bound.
fn Section.widths(self) -> List<Int> {
  claim never panics except ["deep recursion"]
  claim result.size == 6

  var widths: List<Int> = @headings.map(heading => heading.size)
  for step in 0..min(@lines.last(), lines_previewed) {
    widen(edit widths, @entry(@line_at(step)).cells)
  }

  widen(edit widths, @entry(@line_at(@lines.last())).cells)
  widths
}
