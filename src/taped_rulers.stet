// Makes an edge's ruler from six taped lengths.
import big { Integer }
import ./area_limits
import ./edge_ideal { tapes_of }
import ./geometry { Edge, squared }
import ./proofs/areas
import ./proofs/tapes
import ./roots { floor_sqrt, is_floor_sqrt }
import ./ruler { Ruler, Span }
import ./taped { TapedOutline, triangle_at }

// Each limit is the closer of two. Those from all four triangles are far closer near a straight
// corner. But their areas are rounded, so only those from two can give a bound of 0.
pub fn taped_ruler(outline: TapedOutline, edge: Edge) -> Ruler {
  claim tapes.is_ruler_for(result, tapes_of(outline.lengths), outline.tolerance.units, edge)

  wide = ruler_from_two_triangles(outline, edge)
  start = area_limits.limits_at(outline, edge.start.opposite)
  end = area_limits.limits_at(outline, edge.end.opposite)
  least = Span { ..wide.least, start_weight: start.most, end_weight: end.least }
  most = Span { ..wide.most, start_weight: start.least, end_weight: end.most }
  Ruler(
    wide.measured,
    least: if wide.least.has_lighter_end_than(least) { least } else { wide.least },
    most: if most.has_lighter_end_than(wide.most) { most } else { wide.most },
  )
}

// No length is adjusted to agree with the others. The edge has its own, and the two triangles that
// weigh its corners have the other five.
fn ruler_from_two_triangles(outline: TapedOutline, edge: Edge) -> Ruler {
  claim tapes.is_ruler_for(result, tapes_of(outline.lengths), outline.tolerance.units, edge)

  tolerance = outline.tolerance
  length = outline.lengths.at(edge.tape)
  start = triangle_at(outline.lengths, edge.start.opposite)
  end = triangle_at(outline.lengths, edge.end.opposite)
  proof areas.areas_are_positive(start.trio(), tolerance.units)
  proof areas.areas_are_positive(end.trio(), tolerance.units)
  Ruler(
    measured: leaning_to_start(squared(length), start.heron(), end.heron()),
    least: leaning_to_start(
      squared(length, -tolerance.units),
      start.most_heron(tolerance),
      end.least_heron(tolerance),
    ),
    most: leaning_to_end(
      squared(length, tolerance.units),
      start.least_heron(tolerance),
      end.most_heron(tolerance),
    ),
  )
}

// `start` and `end` are the squares of the weights. Multiplying both weights by one of them leaves
// one root to round, and that's a whole number if the lengths are exactly those of a flat outline.
fn leaning_to_start(squared_length: Integer, start: Integer, end: Integer) -> Span {
  proved require start.value() > 0, end.value() > 0
  claim result.squared_length == squared_length, result.start_weight == start
  claim is_floor_sqrt(result.end_weight.value(), start.value() * end.value())
  claim result.end_weight.value() > 0

  Span { squared_length, start_weight: start, end_weight: floor_sqrt(start.mul(end)) }
}

fn leaning_to_end(squared_length: Integer, start: Integer, end: Integer) -> Span {
  proved require start.value() > 0, end.value() > 0
  claim result.squared_length == squared_length, result.end_weight == end
  claim is_floor_sqrt(result.start_weight.value(), start.value() * end.value())
  claim result.start_weight.value() > 0

  Span { squared_length, start_weight: floor_sqrt(start.mul(end)), end_weight: end }
}
