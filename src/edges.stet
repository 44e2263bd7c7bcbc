// Makes a ruler for each edge of the wall area.
//
// The perspective mapping weighs a corner by the area of the opposite corner's triangle, as
// src/homography.stet explains.
import big { Integer }
import ./area_limits
import ./edge_ideal { segment_of, tapes_of }
import ./geometry { Edge, Quad, Tolerance, Vertex, squared }
import ./ideal { shape_of, spot_of }
import ./outline { Outline }
import ./proofs/areas
import ./proofs/corners
import ./proofs/segments
import ./proofs/tapes
import ./roots { floor_sqrt, is_floor_sqrt }
import ./ruler { Ruler, Span }
import ./taped { TapedOutline, triangle_at }

pub data Edges { top: Ruler, right: Ruler, bottom: Ruler, left: Ruler }

pub fn Edges.at(self, edge: Edge) -> read Ruler {
  match edge {
    :top => @top
    :right => @right
    :bottom => @bottom
    :left => @left
  }
}

pub fn from_corners(outline: Outline) -> Edges {
  claim never panics except ["deep recursion"]
  claim terminates
  claim every edge: Edge {
    corners.is_ruler_for(result.at(edge), shape_of(outline.corners), outline.tolerance.units, edge)
  }

  Edges {
    top: corner_ruler(outline, :top),
    right: corner_ruler(outline, :right),
    bottom: corner_ruler(outline, :bottom),
    left: corner_ruler(outline, :left),
  }
}

// The ratio of two turns moves one way as one coordinate does, so its limits are at extremes. The
// least length may not be, so the length's limits are worked out separately.
fn corner_ruler(outline: Outline, edge: Edge) -> Ruler {
  claim corners.is_ruler_for(result, shape_of(outline.corners), outline.tolerance.units, edge)

  measured = span_of(outline.corners, edge)
  (lightest, heaviest) = weight_limits(outline, edge)
  offset = outline.corners.at(edge.end).minus(outline.corners.at(edge.start))
  proof segments.edge_is_limited(shape_of(outline.corners), edge, outline.winding)
  Ruler(
    measured,
    least: Span { ..lightest, squared_length: least_squared_length(offset, outline.tolerance) },
    most: Span { ..heaviest, squared_length: most_squared_length(offset, outline.tolerance) },
  )
}

// The spans whose ends are lightest and heaviest, of the measured outline's and its extremes'.
fn weight_limits(outline: Outline, edge: Edge) -> (Span, Span) {
  spec shape = shape_of(outline.corners)
  spec tolerance = outline.tolerance.units

  claim result.0.segment().has_weights(), result.1.segment().has_weights()
  claim every index in 0..256 {
    corners.leans_between(
      result.0.segment(),
      result.1.segment(),
      shape.extreme(tolerance, index),
      edge,
    )
  }

  var lightest = span_of(outline.corners, edge), heaviest = lightest
  for at, extreme in outline.extremes {
    invariant lightest.segment().has_weights(), heaviest.segment().has_weights()

    // Every extreme so far is between the two.
    invariant every index in 0..at {
      corners.leans_between(
        lightest.segment(),
        heaviest.segment(),
        shape.extreme(tolerance, index),
        edge,
      )
    }

    spec before = (lightest.segment(), heaviest.segment())
    span = span_of(extreme, edge)
    if span.has_lighter_end_than(lightest) { lightest = span }
    if heaviest.has_lighter_end_than(span) { heaviest = span }
    prove every index in 0..at {
      corners.leans_between(
        lightest.segment(),
        heaviest.segment(),
        shape.extreme(tolerance, index),
        edge,
      )
    } by {
      corners.wider_limits_hold(
        before.0,
        before.1,
        lightest.segment(),
        heaviest.segment(),
        shape.extreme(tolerance, index),
        edge,
      )
    }
  }

  (lightest, heaviest)
}

fn span_of(quad: Quad, edge: Edge) -> Span {
  claim result.segment() == segment_of(shape_of(quad), edge)

  Span {
    squared_length: quad.at(edge.end).squared_distance_to(quad.at(edge.start)),
    start_weight: quad.turn(edge.start.opposite).abs(),
    end_weight: quad.turn(edge.end.opposite).abs(),
  }
}

// Both corners may be off, so the offset between them may be off by twice the tolerance.
fn least_squared_length(offset: Vertex, tolerance: Tolerance) -> Integer {
  proved require spot_of(offset).is_in_reach(1 << 64)
  claim result.value() == segments.shortest(spot_of(offset), tolerance.units).squared_length()
  claim 0 <= result.value() <= 1 << 132

  proof segments.square_is_limited(segments.shortest(spot_of(offset), tolerance.units))
  Vertex { x: shortened(offset.x, tolerance), y: shortened(offset.y, tolerance) }.squared_length()
}

fn most_squared_length(offset: Vertex, tolerance: Tolerance) -> Integer {
  proved require spot_of(offset).is_in_reach(1 << 64)
  claim result.value() == segments.longest(spot_of(offset), tolerance.units).squared_length()
  claim 0 <= result.value() <= 1 << 132

  proof segments.square_is_limited(segments.longest(spot_of(offset), tolerance.units))
  Vertex { x: lengthened(offset.x, tolerance), y: lengthened(offset.y, tolerance) }.squared_length()
}

fn shortened(gap: Integer, tolerance: Tolerance) -> Integer {
  rest = gap.abs().sub_int(tolerance.units).sub_int(tolerance.units)
  if rest.sign() < 0 { Integer.from_int(0) } else { rest }
}

fn lengthened(gap: Integer, tolerance: Tolerance) -> Integer {
  gap.abs().add_int(tolerance.units).add_int(tolerance.units)
}

pub fn from_lengths(outline: TapedOutline) -> Edges {
  claim never panics except ["deep recursion"]
  claim terminates
  claim every edge: Edge {
    tapes.is_ruler_for(result.at(edge), tapes_of(outline.lengths), outline.tolerance.units, edge)
  }

  Edges {
    top: taped_ruler(outline, :top),
    right: taped_ruler(outline, :right),
    bottom: taped_ruler(outline, :bottom),
    left: taped_ruler(outline, :left),
  }
}

// Each limit is the closer of two. Those from all four triangles are far closer near a straight
// corner. But their areas are rounded, so only those from two can give a bound of 0.
fn taped_ruler(outline: TapedOutline, edge: Edge) -> Ruler {
  claim tapes.is_ruler_for(result, tapes_of(outline.lengths), outline.tolerance.units, edge)

  wide = ruler_from_two_triangles(outline, edge)
  start = area_limits.limits_at(outline, edge.start.opposite)
  end = area_limits.limits_at(outline, edge.end.opposite)
  least = Span { ..wide.least, start_weight: start.most, end_weight: end.least }
  most = Span { ..wide.most, start_weight: start.least, end_weight: end.most }
  Ruler(
    wide.measured,
    least: if wide.least.has_lighter_end_than(least) { least } else { wide.least },
    most: if most.has_lighter_end_than(wide.most) { most } else { wide.most },
  )
}

// No length is adjusted to agree with the others. The edge has its own, and the two triangles that
// weigh its corners have the other five.
fn ruler_from_two_triangles(outline: TapedOutline, edge: Edge) -> Ruler {
  claim tapes.is_ruler_for(result, tapes_of(outline.lengths), outline.tolerance.units, edge)

  tolerance = outline.tolerance
  length = outline.lengths.along(edge)
  start = triangle_at(outline.lengths, edge.start.opposite)
  end = triangle_at(outline.lengths, edge.end.opposite)
  proof areas.areas_are_positive(start.trio(), tolerance.units)
  proof areas.areas_are_positive(end.trio(), tolerance.units)
  Ruler(
    measured: leaning_to_start(squared(length), start.heron(), end.heron()),
    least: leaning_to_start(
      squared(length, -tolerance.units),
      start.most_heron(tolerance),
      end.least_heron(tolerance),
    ),
    most: leaning_to_end(
      squared(length, tolerance.units),
      start.least_heron(tolerance),
      end.most_heron(tolerance),
    ),
  )
}

// `start` and `end` are the squares of the weights. Multiplying both weights by one of them leaves
// one root to round, and that's a whole number if the lengths are exactly those of a flat outline.
fn leaning_to_start(squared_length: Integer, start: Integer, end: Integer) -> Span {
  proved require start.value() > 0, end.value() > 0
  claim result.squared_length == squared_length, result.start_weight == start
  claim is_floor_sqrt(result.end_weight.value(), start.value() * end.value())
  claim result.end_weight.value() > 0

  Span { squared_length, start_weight: start, end_weight: floor_sqrt(start.mul(end)) }
}

fn leaning_to_end(squared_length: Integer, start: Integer, end: Integer) -> Span {
  proved require start.value() > 0, end.value() > 0
  claim result.squared_length == squared_length, result.end_weight == end
  claim is_floor_sqrt(result.start_weight.value(), start.value() * end.value())
  claim result.start_weight.value() > 0

  Span { squared_length, start_weight: floor_sqrt(start.mul(end)), end_weight: end }
}
