// Why a ruler that's made from corners has every true edge between its least and its most.
import /src/edge_ideal { Segment, segment_of }
import /src/geometry { Edge }
import /src/ideal { Shape, squared_distance }
import /src/ruler { Ruler }
import ./algebra { squares_keep_order }
import ./between { turns_keep_their_order }
import ./segments { is_inside, leans_no_more, longest, offset_along, scaled, shortest }

pub spec fn leans_between(least: Segment, most: Segment, shape: Shape, edge: Edge) -> Bool {
  opaque
  segment = segment_of(shape, edge)
  segment.has_weights() and leans_no_more(least, segment) and leans_no_more(segment, most)
}

pub proof fn wider_limits_hold(
  least: Segment,
  most: Segment,
  lower: Segment,
  higher: Segment,
  shape: Shape,
  edge: Edge,
) {
  require least.has_weights(), most.has_weights(), lower.has_weights(), higher.has_weights()
  require leans_no_more(lower, least), leans_no_more(most, higher)
  require leans_between(least, most, shape, edge)
  claim leans_between(lower, higher, shape, edge)
}

pub spec fn is_ruler_for(ruler: Ruler, shape: Shape, tolerance: Int, edge: Edge) -> Bool {
  opaque
  (least, most) = (ruler.least.segment(), ruler.most.segment())
  ruler.measured.segment() == segment_of(shape, edge)
    and least.squared_length == shortest(offset_along(shape, edge), tolerance).squared_length()
    and most.squared_length == longest(offset_along(shape, edge), tolerance).squared_length()
    and every index in 0..256 {
      leans_between(least, most, shape.extreme(tolerance, index), edge)
    }
}

// `gap` is measured and `truth` is scaled, and both are between two corners in x or in y.
proof fn gap_is_between(gap: Int, truth: Int, tolerance: Int, scale: Int) {
  spec least = max(max(gap, -gap) - 2 * tolerance, 0)
  spec most = max(gap, -gap) + 2 * tolerance

  require scale > 0, tolerance >= 0
  require -2 * (tolerance * scale) <= truth - gap * scale <= 2 * (tolerance * scale)

  claim least * least * (scale * scale) <= truth * truth <= most * most * (scale * scale)

  squares_keep_order(least * scale, max(truth, -truth))
  squares_keep_order(max(truth, -truth), most * scale)
}

proof fn length_is_between(shape: Shape, tolerance: Int, edge: Edge, truth: Shape, scale: Int) {
  spec offset = offset_along(shape, edge)

  require scale > 0, tolerance >= 0, truth.is_near(shape.scaled(scale), tolerance * scale)

  claim shortest(offset, tolerance).squared_length() * (scale * scale)
    <= segment_of(truth, edge).squared_length
    <= longest(offset, tolerance).squared_length() * (scale * scale)
  claim segment_of(truth, edge).squared_length >= 0

  true_offset = offset_along(truth, edge)
  prove squared_distance(truth.at(edge.end), truth.at(edge.start)) == true_offset.squared_length()
  gap_is_between(offset.x, true_offset.x, tolerance, scale)
  gap_is_between(offset.y, true_offset.y, tolerance, scale)
}

proof fn leaning_is_between(
  least: Segment,
  most: Segment,
  shape: Shape,
  tolerance: Int,
  winding: Int,
  edge: Edge,
  truth: Shape,
  scale: Int,
) {
  require shape.is_usable(tolerance, winding), truth.winds(winding)
  require scale > 0, truth.is_near(shape.scaled(scale), tolerance * scale)
  require every index in 0..256 {
    leans_between(least, most, shape.extreme(tolerance, index), edge)
  }

  claim leans_between(least, most, truth, edge)

  (start, end) = (edge.start.opposite, edge.end.opposite)
  low = ((start, winding * least.end_weight), (end, -winding * least.start_weight))
  high = ((start, -winding * most.end_weight), (end, winding * most.start_weight))

  turns_keep_their_order(truth, shape, tolerance, scale, low.0, low.1)
  turns_keep_their_order(truth, shape, tolerance, scale, high.0, high.1)
}

pub proof fn ruler_covers_the_truth(
  ruler: Ruler,
  shape: Shape,
  tolerance: Int,
  winding: Int,
  edge: Edge,
  truth: Shape,
  scale: Int,
) {
  require tolerance >= 0,
    shape.is_usable(tolerance, winding),
    is_ruler_for(ruler, shape, tolerance, edge)
  require scale > 0, truth.is_near(shape.scaled(scale), tolerance * scale), truth.winds(winding)
  claim is_inside(scaled(ruler.least.segment(), scale), segment_of(truth, edge))
  claim is_inside(segment_of(truth, edge), scaled(ruler.most.segment(), scale))

  length_is_between(shape, tolerance, edge, truth, scale)
  leaning_is_between(
    ruler.least.segment(),
    ruler.most.segment(),
    shape,
    tolerance,
    winding,
    edge,
    truth,
    scale,
  )
}
