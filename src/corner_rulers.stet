// Makes an edge's ruler from four measured corners.
import big { Integer }
import ./edge_ideal { segment_of }
import ./geometry { Edge, Quad, Tolerance, Vertex }
import ./ideal { shape_of, spot_of }
import ./outline { Outline }
import ./proofs/corners
import ./proofs/segments
import ./ruler { Ruler, Span }

// The ratio of two turns moves one way as one coordinate does, so its limits are at extremes. The
// least length may not be, so the length's limits are worked out separately.
pub fn corner_ruler(outline: Outline, edge: Edge) -> Ruler {
  claim corners.is_ruler_for(result, shape_of(outline.corners), outline.tolerance.units, edge)

  measured = span_of(outline.corners, edge)
  (lightest, heaviest) = weight_limits(outline, edge)
  offset = outline.corners.at(edge.end).minus(outline.corners.at(edge.start))
  proof segments.edge_is_limited(shape_of(outline.corners), edge, outline.winding)
  Ruler(
    measured,
    least: Span { ..lightest, squared_length: least_squared_length(offset, outline.tolerance) },
    most: Span { ..heaviest, squared_length: most_squared_length(offset, outline.tolerance) },
  )
}

// The spans whose ends are lightest and heaviest, of the measured outline's and its extremes'.
fn weight_limits(outline: Outline, edge: Edge) -> (Span, Span) {
  spec shape = shape_of(outline.corners)
  spec tolerance = outline.tolerance.units

  claim result.0.segment().has_weights(), result.1.segment().has_weights()
  claim every index in 0..256 {
    corners.leans_between(
      result.0.segment(),
      result.1.segment(),
      shape.extreme(tolerance, index),
      edge,
    )
  }

  var lightest = span_of(outline.corners, edge), heaviest = lightest
  for at, extreme in outline.extremes {
    invariant lightest.segment().has_weights(), heaviest.segment().has_weights()

    // Every extreme so far is between the two.
    invariant every index in 0..at {
      corners.leans_between(
        lightest.segment(),
        heaviest.segment(),
        shape.extreme(tolerance, index),
        edge,
      )
    }

    spec before = (lightest.segment(), heaviest.segment())
    span = span_of(extreme, edge)
    if span.has_lighter_end_than(lightest) { lightest = span }
    if heaviest.has_lighter_end_than(span) { heaviest = span }
    prove every index in 0..at {
      corners.leans_between(
        lightest.segment(),
        heaviest.segment(),
        shape.extreme(tolerance, index),
        edge,
      )
    } by {
      corners.wider_limits_hold(
        before.0,
        before.1,
        lightest.segment(),
        heaviest.segment(),
        shape.extreme(tolerance, index),
        edge,
      )
    }
  }

  (lightest, heaviest)
}

fn span_of(quad: Quad, edge: Edge) -> Span {
  claim result.segment() == segment_of(shape_of(quad), edge)

  Span {
    squared_length: quad.at(edge.end).squared_distance_to(quad.at(edge.start)),
    start_weight: quad.turn(edge.start.opposite).abs(),
    end_weight: quad.turn(edge.end.opposite).abs(),
  }
}

// Both corners may be off, so the offset between them may be off by twice the tolerance.
fn least_squared_length(offset: Vertex, tolerance: Tolerance) -> Integer {
  proved require spot_of(offset).is_in_reach(1 << 64)
  claim result.value() == segments.shortest(spot_of(offset), tolerance.units).squared_length()
  claim 0 <= result.value() <= 1 << 132

  proof segments.square_is_limited(segments.shortest(spot_of(offset), tolerance.units))
  Vertex { x: shortened(offset.x, tolerance), y: shortened(offset.y, tolerance) }.squared_length()
}

fn most_squared_length(offset: Vertex, tolerance: Tolerance) -> Integer {
  proved require spot_of(offset).is_in_reach(1 << 64)
  claim result.value() == segments.longest(spot_of(offset), tolerance.units).squared_length()
  claim 0 <= result.value() <= 1 << 132

  proof segments.square_is_limited(segments.longest(spot_of(offset), tolerance.units))
  Vertex { x: lengthened(offset.x, tolerance), y: lengthened(offset.y, tolerance) }.squared_length()
}

fn shortened(gap: Integer, tolerance: Tolerance) -> Integer {
  rest = gap.abs().sub_int(tolerance.units).sub_int(tolerance.units)
  if rest.sign() < 0 { Integer.from_int(0) } else { rest }
}

fn lengthened(gap: Integer, tolerance: Tolerance) -> Integer {
  gap.abs().add_int(tolerance.units).add_int(tolerance.units)
}
