// Why a ruler that's made from six lengths has every true edge between its least and its most.
import /src/edge_ideal { Segment, Tapes, Trio, heron, is_taped_as, segment_of }
import /src/geometry { Corner, Edge }
import /src/ideal { Shape, Spot, area, squared_distance }
import /src/roots { is_floor_sqrt }
import /src/ruler { Ruler }
import ./areas { area_is_between, areas_are_positive, limits_of, square_of }
import ./bounds { squares_keep_order }
import ./segments { is_inside, order_scales, products_keep_order, scaled }

// The weights are `own`, and the root of `own * other` rounded down.
pub spec fn are_weights(own_weight: Int, other_weight: Int, own: Int, other: Int) -> Bool {
  own_weight == own and is_floor_sqrt(other_weight, own * other)
}

pub spec fn is_ruler_for(ruler: Ruler, tapes: Tapes, tolerance: Int, edge: Edge) -> Bool {
  opaque
  (measured, least, most) = (ruler.measured.segment(), ruler.least.segment(), ruler.most.segment())
  (start, end) = (tapes.trio(edge.start.opposite), tapes.trio(edge.end.opposite))
  (starts, ends) = (limits_of(start, tolerance), limits_of(end, tolerance))
  measured.squared_length == square_of(tapes.along(edge))
    and least.squared_length == square_of(tapes.along(edge) - tolerance)
    and most.squared_length == square_of(tapes.along(edge) + tolerance)
    and are_weights(measured.start_weight, measured.end_weight, start.heron(), end.heron())
    and are_weights(least.start_weight, least.end_weight, starts.most(), ends.least())
    and are_weights(most.end_weight, most.start_weight, ends.most(), starts.least())
}

pub proof fn square_is_between(squared_length: Int, tape: Int, scale: Int, tolerance: Int) {
  require is_taped_as(squared_length, tape, scale, tolerance), tape > tolerance
  claim 0
    <= square_of(tape - tolerance) * (scale * scale)
    <= squared_length
    <= square_of(tape + tolerance) * (scale * scale)
}

proof fn herons_formula(a: Spot, b: Spot, c: Spot) {
  claim heron(squared_distance(a, b), squared_distance(b, c), squared_distance(a, c))
    == 4 * square_of(area(a, b, c))
}

// The squares of the lengths at a corner.
spec fn squares_at(shape: Shape, corner: Corner) -> Trio {
  (before, own, after) = (shape.at(corner.previous), shape.at(corner), shape.at(corner.next))
  Trio {
    a: squared_distance(before, own),
    b: squared_distance(own, after),
    c: squared_distance(before, after),
  }
}

proof fn corner_is_taped(tapes: Tapes, tolerance: Int, truth: Shape, scale: Int, corner: Corner) {
  spec squares = squares_at(truth, corner)
  spec trio = tapes.trio(corner)

  require tapes.fit(truth, scale, tolerance)

  claim is_taped_as(squares.a, trio.a, scale, tolerance)
  claim is_taped_as(squares.b, trio.b, scale, tolerance)
  claim is_taped_as(squares.c, trio.c, scale, tolerance)
  claim heron(squares.a, squares.b, squares.c) == 4 * square_of(truth.turn(corner))

  herons_formula(truth.at(corner.previous), truth.at(corner), truth.at(corner.next))
}

proof fn turn_is_between(tapes: Tapes, tolerance: Int, truth: Shape, scale: Int, corner: Corner) {
  spec trio = tapes.trio(corner)
  spec limits = limits_of(trio, tolerance)
  spec factor = square_of(scale * scale)

  require tolerance >= 0, trio.is_firm(tolerance), tapes.fit(truth, scale, tolerance)

  claim limits.least() * factor <= 4 * square_of(truth.turn(corner)) <= limits.most() * factor
  claim limits.least() > 0, limits.most() > 0

  squares = squares_at(truth, corner)
  corner_is_taped(tapes, tolerance, truth, scale, corner)
  square_is_between(squares.a, trio.a, scale, tolerance)
  square_is_between(squares.b, trio.b, scale, tolerance)
  square_is_between(squares.c, trio.c, scale, tolerance)
  area_is_between(limits, squares, scale * scale)
  areas_are_positive(trio, tolerance)
}

// One triangle is at most `most` and the other at least `least`, so the other's weight is at least
// `root` for each `most` of the first's.
proof fn weights_are_safe(root: Int, most: Int, least: Int, own: Int, other: Int, factor: Int) {
  require root >= 0,
    most > 0,
    least > 0,
    own > 0,
    other > 0,
    factor > 0,
    root * root <= most * least
  require 4 * (own * own) <= most * factor, least * factor <= 4 * (other * other)
  claim root * own <= other * most

  products_keep_order(root * root, most * least, 4 * (own * own), most * factor)
}

pub proof fn roots_keep_order(a: Int, b: Int) {
  require b >= 0, a * a <= b * b
  claim -b <= a <= b
}

proof fn edge_is_taped(tapes: Tapes, tolerance: Int, truth: Shape, scale: Int, edge: Edge) {
  require tapes.fit(truth, scale, tolerance)
  claim is_taped_as(segment_of(truth, edge).squared_length, tapes.along(edge), scale, tolerance)
}

pub proof fn ruler_covers_the_truth(
  ruler: Ruler,
  tapes: Tapes,
  tolerance: Int,
  edge: Edge,
  truth: Shape,
  winding: Int,
  scale: Int,
) {
  spec least = ruler.least.segment()
  spec most = ruler.most.segment()
  spec segment = segment_of(truth, edge)

  require tolerance >= 0, tapes.are_firm(tolerance), is_ruler_for(ruler, tapes, tolerance, edge)
  require truth.winds(winding), tapes.fit(truth, scale, tolerance)

  claim is_inside(scaled(least, scale), segment), is_inside(segment, scaled(most, scale))

  (start, end) = (edge.start.opposite, edge.end.opposite)
  (starts, ends) = (limits_of(tapes.trio(start), tolerance), limits_of(tapes.trio(end), tolerance))
  factor = square_of(scale * scale)
  prove segment.has_weights(), factor > 0
  prove square_of(segment.start_weight) == square_of(truth.turn(start))
  prove square_of(segment.end_weight) == square_of(truth.turn(end))
  square_is_between(segment.squared_length, tapes.along(edge), scale, tolerance)
  turn_is_between(tapes, tolerance, truth, scale, start)
  turn_is_between(tapes, tolerance, truth, scale, end)
  weights_are_safe(
    least.end_weight,
    starts.most(),
    ends.least(),
    segment.start_weight,
    segment.end_weight,
    factor,
  )
  weights_are_safe(
    most.start_weight,
    ends.most(),
    starts.least(),
    segment.end_weight,
    segment.start_weight,
    factor,
  )
}

proof fn exact_lengths_give_the_turn(tapes: Tapes, shape: Shape, corner: Corner) {
  require tapes.are_firm(0), tapes.fit(shape, 1, 0)
  claim tapes.trio(corner).heron() == 4 * square_of(shape.turn(corner))

  (squares, trio) = (squares_at(shape, corner), tapes.trio(corner))
  corner_is_taped(tapes, 0, shape, 1, corner)
  square_is_between(squares.a, trio.a, 1, 0)
  square_is_between(squares.b, trio.b, 1, 0)
  square_is_between(squares.c, trio.c, 1, 0)
}

proof fn whole_root_is_exact(root: Int, start: Int, end: Int) {
  require start > 0, end > 0, is_floor_sqrt(root, (4 * square_of(start)) * (4 * square_of(end)))
  claim root * start == end * (4 * square_of(start))

  exact = 4 * start * end
  prove (4 * square_of(start)) * (4 * square_of(end)) == exact * exact
  roots_keep_order(root, exact)
  if root < exact { squares_keep_order(root + 1, exact) }
  prove root == exact
}

pub proof fn exact_lengths_give_the_segment(
  ruler: Ruler,
  tapes: Tapes,
  tolerance: Int,
  edge: Edge,
  shape: Shape,
  winding: Int,
) {
  spec measured = ruler.measured.segment()
  spec segment = segment_of(shape, edge)

  require tapes.are_firm(0), is_ruler_for(ruler, tapes, tolerance, edge)
  require shape.winds(winding), tapes.fit(shape, 1, 0)

  claim is_inside(measured, segment), is_inside(segment, measured)

  prove segment.has_weights()
  prove square_of(segment.start_weight) == square_of(shape.turn(edge.start.opposite))
  edge_is_taped(tapes, 0, shape, 1, edge)
  square_is_between(segment.squared_length, tapes.along(edge), 1, 0)
  exact_lengths_give_the_turn(tapes, shape, edge.start.opposite)
  whole_root_is_exact(measured.end_weight, segment.start_weight, segment.end_weight)
}
