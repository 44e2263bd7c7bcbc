// The edge list byte for byte, for the claims to compare with, as src/listing.stet has the table.
// It takes each distance from `Ruler.distance_from`, and calls none of the code that walks or
// prints the grid. The widths only say how many spaces go before each cell.
import ./edges { Edges }
import ./geometry { Length, Origin, Positive, Sketch }
import ./listing { aligned, closing, line_count, position, position_text }
import ./ruler { Distance, Ruler }

// The lines that cross one side of the sketch, and the two edges that they run between.
pub spec data Family {
  headings: List<Text>,
  side: Positive,
  spacing: Positive,
  first: Ruler,
  second: Ruler,
  origin: Origin,
}

pub spec fn Family.count(self) -> Int { line_count(@side, @spacing) }

// The line at the origin is listed first.
pub spec fn Family.line_at(self, step: Int) -> Int {
  if @origin is :start { step } else { @count() - 1 - step }
}

pub spec fn Family.distance(self, ruler: Ruler, line: Int) -> Distance {
  ruler.distance_from(@origin, Length.units(position(@side, @spacing, line)), @side)
}

pub spec fn Family.cells(self, line: Int) -> [[u8]] {
  opaque
  first = @distance(@first, line)
  second = @distance(@second, line)
  [
    signed_decimal(line),
    position_text(@side, @spacing, line),
    fixed_point_text(first.length.units, 1),
    fixed_point_text(first.bound.units, 1),
    fixed_point_text(second.length.units, 1),
    fixed_point_text(second.bound.units, 1),
  ]
}

// The first `count` lines that are listed, in order.
pub spec fn Family.text(self, widths: [Int], count: Int) -> [u8] {
  if count <= 0 { return [] }
  @text(widths, count - 1) + aligned(@cells(@line_at(count - 1)), widths)
}

pub spec fn Family.bound_at(self, line: Int) -> Int {
  opaque
  max(@distance(@first, line).bound.units, @distance(@second, line).bound.units)
}

// The largest bound among the first `count` lines that are listed, in tenths of a millimeter.
pub spec fn Family.largest(self, count: Int) -> Int {
  if count <= 0 { return 0 }
  max(@largest(count - 1), @bound_at(@line_at(count - 1)))
}

pub spec fn Family.whole_text(self, widths: [Int]) -> [u8] {
  opaque
  aligned(@headings, widths) + @text(widths, @count())
}

pub spec fn columns(edges: Edges, sketch: Sketch, spacing: Positive) -> Family {
  opaque
  Family {
    headings: ["column", "sketch x", "along top", "bound", "along bottom", "bound"],
    side: sketch.width,
    spacing,
    first: edges.top,
    second: edges.bottom,
    origin: :start,
  }
}

pub spec fn rows(edges: Edges, sketch: Sketch, spacing: Positive, from_bottom: Bool) -> Family {
  opaque
  Family {
    headings: if from_bottom {
      ["row", "sketch y", "up left", "bound", "up right", "bound"]
    } else {
      ["row", "sketch y", "down left", "bound", "down right", "bound"]
    },
    side: sketch.height,
    spacing,
    first: edges.left,
    second: edges.right,
    origin: if from_bottom { :end } else { :start },
  }
}

pub spec fn whole_text(
  edges: Edges,
  sketch: Sketch,
  spacing: Positive,
  from_bottom: Bool,
  column_widths: [Int],
  row_widths: [Int],
) -> [u8] {
  across = columns(edges, sketch, spacing)
  down = rows(edges, sketch, spacing, from_bottom)
  "All lengths are in millimeters. Each true distance is within its bound of the one listed.\n\n"
    + across.whole_text(column_widths)
    + "\n"
    + down.whole_text(row_widths)
    + closing(max(across.largest(across.count()), down.largest(down.count())))
}
