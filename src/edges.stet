// Makes a ruler for each edge of the wall area.
//
// The perspective mapping weighs a corner by the area of the opposite corner's triangle, as
// src/homography.stet explains.
import big { Integer }
import ./geometry { Edge, Quad, Tolerance, Vertex }
import ./outline { Outline }
import ./roots { floor_sqrt }
import ./ruler { Ruler, Span }
import ./taped { TapedOutline, triangle_at }
import ./triangle { squared }

pub data Edges { top: Ruler, right: Ruler, bottom: Ruler, left: Ruler }

pub fn Edges.at(self, edge: Edge) -> read Ruler {
  match edge {
    :top => @top
    :right => @right
    :bottom => @bottom
    :left => @left
  }
}

pub fn from_corners(outline: Outline) -> Edges {
  Edges {
    top: corner_ruler(outline, :top),
    right: corner_ruler(outline, :right),
    bottom: corner_ruler(outline, :bottom),
    left: corner_ruler(outline, :left),
  }
}

// The ratio of two turns moves one way as one coordinate does, so its limits are at extremes. The
// least length may not be, so the length's limits are worked out separately.
fn corner_ruler(outline: Outline, edge: Edge) -> Ruler {
  measured = span_of(outline.corners, edge)
  var least = measured, most = measured
  for extreme in outline.extremes {
    span = span_of(extreme, edge)
    if span.has_lighter_end_than(least) { least = span }
    if most.has_lighter_end_than(span) { most = span }
  }

  offset = outline.corners.at(edge.end).minus(outline.corners.at(edge.start))
  Ruler {
    measured,
    least: Span { ..least, squared_length: shortest(offset, outline.tolerance).squared_length() },
    most: Span { ..most, squared_length: longest(offset, outline.tolerance).squared_length() },
  }
}

fn span_of(quad: Quad, edge: Edge) -> Span {
  Span {
    squared_length: quad.at(edge.end).minus(quad.at(edge.start)).squared_length(),
    start_weight: quad.turn(edge.start.opposite).abs(),
    end_weight: quad.turn(edge.end.opposite).abs(),
  }
}

// Both corners may be off, so the offset between them may be off by twice the tolerance.
fn shortest(offset: Vertex, tolerance: Tolerance) -> Vertex {
  Vertex { x: shortened(offset.x, tolerance), y: shortened(offset.y, tolerance) }
}

fn longest(offset: Vertex, tolerance: Tolerance) -> Vertex {
  Vertex { x: lengthened(offset.x, tolerance), y: lengthened(offset.y, tolerance) }
}

fn shortened(gap: Integer, tolerance: Tolerance) -> Integer {
  rest = gap.abs().sub_int(tolerance.units).sub_int(tolerance.units)
  if rest.sign() < 0 { Integer.from_int(0) } else { rest }
}

fn lengthened(gap: Integer, tolerance: Tolerance) -> Integer {
  gap.abs().add_int(tolerance.units).add_int(tolerance.units)
}

pub fn from_lengths(outline: TapedOutline) -> Edges {
  Edges {
    top: taped_ruler(outline, :top),
    right: taped_ruler(outline, :right),
    bottom: taped_ruler(outline, :bottom),
    left: taped_ruler(outline, :left),
  }
}

// No length is adjusted to agree with the others. The edge has its own, and the two triangles that
// weigh its corners have the other five.
fn taped_ruler(outline: TapedOutline, edge: Edge) -> Ruler {
  tolerance = outline.tolerance
  length = outline.lengths.along(edge)
  start = triangle_at(outline.lengths, edge.start.opposite)
  end = triangle_at(outline.lengths, edge.end.opposite)
  Ruler {
    measured: leaning_to_start(squared(length), start.heron(), end.heron()),
    least: leaning_to_start(
      squared(length, -tolerance.units),
      start.most_heron(tolerance),
      end.least_heron(tolerance),
    ),
    most: leaning_to_end(
      squared(length, tolerance.units),
      start.least_heron(tolerance),
      end.most_heron(tolerance),
    ),
  }
}

// `start` and `end` are the squares of the weights. Multiplying both weights by one of them leaves
// one root to round, and that's a whole number if the lengths are exactly those of a flat outline.
fn leaning_to_start(squared_length: Integer, start: Integer, end: Integer) -> Span {
  Span { squared_length, start_weight: start, end_weight: floor_sqrt(start.mul(end)) }
}

fn leaning_to_end(squared_length: Integer, start: Integer, end: Integer) -> Span {
  Span { squared_length, start_weight: floor_sqrt(start.mul(end)), end_weight: end }
}
