// Why a ruler that's made from six lengths has every true edge between its least and its most.
import /src/edge_ideal { Tapes, heron, is_taped_as, segment_of }
import /src/geometry { Corner, Edge }
import /src/ideal { Shape, Spot, area, squared_distance }
import /src/roots { is_floor_sqrt }
import /src/ruler { Ruler }
import ./algebra { products_keep_order, roots_keep_order, square_of, squares_keep_order }
import ./areas { SquaredTrio, area_is_between, areas_are_positive, limits_of }
import ./segments { is_inside, scaled }

// The weights are `own`, and the root of `own * other` rounded down.
pub spec fn are_weights(own_weight: Int, other_weight: Int, own: Int, other: Int) -> Bool {
  own_weight == own and is_floor_sqrt(other_weight, own * other)
}

// A convex outline, counted in units of 1/scale of a nanometer.
pub spec data Truth { shape: Shape, winding: Int, scale: Int }

pub spec fn Truth.fits(self, tapes: Tapes, tolerance: Int) -> Bool {
  opaque
  @shape.winds(@winding) and tapes.fit(@shape, @scale, tolerance)
}

// Four times the area of the corner's triangle.
pub spec fn Truth.area_at(self, corner: Corner) -> Int {
  opaque
  2 * @winding * @shape.turn(corner)
}

pub spec fn area_is_at_least(limit: Int, tapes: Tapes, tolerance: Int, corner: Corner) -> Bool {
  every truth: Truth {
    if truth.fits(tapes, tolerance) { limit * square_of(truth.scale) <= truth.area_at(corner) }
  }
}

pub spec fn area_is_at_most(limit: Int, tapes: Tapes, tolerance: Int, corner: Corner) -> Bool {
  every truth: Truth {
    if truth.fits(tapes, tolerance) { truth.area_at(corner) <= limit * square_of(truth.scale) }
  }
}

// The two weights come from the most area at `heavy` and the least at `light`, in one of two ways.
pub spec fn are_limits(
  heavy_weight: Int,
  light_weight: Int,
  tapes: Tapes,
  tolerance: Int,
  heavy: Corner,
  light: Corner,
) -> Bool {
  most = limits_of(tapes.trio(heavy), tolerance).most()
  least = limits_of(tapes.trio(light), tolerance).least()
  are_weights(heavy_weight, light_weight, most, least)
    or (area_is_at_most(heavy_weight, tapes, tolerance, heavy)
      and area_is_at_least(light_weight, tapes, tolerance, light))
}

pub spec fn is_ruler_for(ruler: Ruler, tapes: Tapes, tolerance: Int, edge: Edge) -> Bool {
  opaque
  (measured, least, most) = (ruler.measured.segment(), ruler.least.segment(), ruler.most.segment())
  (start, end) = (edge.start.opposite, edge.end.opposite)
  measured.squared_length == square_of(tapes.along(edge))
    and least.squared_length == square_of(tapes.along(edge) - tolerance)
    and most.squared_length == square_of(tapes.along(edge) + tolerance)
    and are_weights(
      measured.start_weight,
      measured.end_weight,
      tapes.trio(start).heron(),
      tapes.trio(end).heron(),
    )
    and are_limits(least.start_weight, least.end_weight, tapes, tolerance, start, end)
    and are_limits(most.end_weight, most.start_weight, tapes, tolerance, end, start)
}

pub proof fn square_is_between(squared_length: Int, tape: Int, scale: Int, tolerance: Int) {
  require is_taped_as(squared_length, tape, scale, tolerance), tape > tolerance
  claim 0
    <= square_of(tape - tolerance) * (scale * scale)
    <= squared_length
    <= square_of(tape + tolerance) * (scale * scale)
}

proof fn herons_formula(a: Spot, b: Spot, c: Spot) {
  claim heron(squared_distance(a, b), squared_distance(b, c), squared_distance(a, c))
    == 4 * square_of(area(a, b, c))
}

// The squares of the lengths at a corner.
spec fn squares_at(shape: Shape, corner: Corner) -> SquaredTrio {
  (before, own, after) = (shape.at(corner.previous), shape.at(corner), shape.at(corner.next))
  SquaredTrio {
    a: squared_distance(before, own),
    b: squared_distance(own, after),
    c: squared_distance(before, after),
  }
}

proof fn corner_is_taped(tapes: Tapes, tolerance: Int, truth: Truth, corner: Corner) {
  spec shape = truth.shape
  spec squares = squares_at(shape, corner)
  spec trio = tapes.trio(corner)

  require truth.fits(tapes, tolerance)

  claim is_taped_as(squares.a, trio.a, truth.scale, tolerance)
  claim is_taped_as(squares.b, trio.b, truth.scale, tolerance)
  claim is_taped_as(squares.c, trio.c, truth.scale, tolerance)
  claim heron(squares.a, squares.b, squares.c) == 4 * square_of(shape.turn(corner))

  herons_formula(shape.at(corner.previous), shape.at(corner), shape.at(corner.next))
}

proof fn turn_is_between(tapes: Tapes, tolerance: Int, truth: Truth, corner: Corner) {
  spec trio = tapes.trio(corner)
  spec limits = limits_of(trio, tolerance)
  spec factor = square_of(truth.scale * truth.scale)

  require tolerance >= 0, trio.is_firm(tolerance), truth.fits(tapes, tolerance)

  claim limits.least() * factor <= 4 * square_of(truth.shape.turn(corner)) <= limits.most() * factor
  claim limits.least() > 0, limits.most() > 0

  squares = squares_at(truth.shape, corner)
  corner_is_taped(tapes, tolerance, truth, corner)
  square_is_between(squares.a, trio.a, truth.scale, tolerance)
  square_is_between(squares.b, trio.b, truth.scale, tolerance)
  square_is_between(squares.c, trio.c, truth.scale, tolerance)
  area_is_between(limits, squares, truth.scale * truth.scale)
  areas_are_positive(trio, tolerance)
}

// One triangle is at most `most` and the other at least `least`, so the other's weight is at least
// `root` for each `most` of the first's.
proof fn weights_are_safe(root: Int, most: Int, least: Int, own: Int, other: Int, factor: Int) {
  require root >= 0,
    most > 0,
    least > 0,
    own > 0,
    other > 0,
    factor > 0,
    root * root <= most * least
  require 4 * (own * own) <= most * factor, least * factor <= 4 * (other * other)
  claim root * own <= other * most

  products_keep_order(root * root, most * least, 4 * (own * own), most * factor)
}

proof fn true_area_is_between(
  least: Int,
  most: Int,
  tapes: Tapes,
  tolerance: Int,
  corner: Corner,
  truth: Truth,
) {
  spec limits = limits_of(tapes.trio(corner), tolerance)
  spec unit = square_of(truth.scale)

  require tolerance >= 0, tapes.trio(corner).is_firm(tolerance), truth.fits(tapes, tolerance)
  require most >= 0, least * least <= limits.least(), limits.most() <= most * most

  claim least * unit <= truth.area_at(corner) <= most * unit

  turn_is_between(tapes, tolerance, truth, corner)
  prove truth.area_at(corner) > 0
  prove square_of(truth.area_at(corner)) == 4 * square_of(truth.shape.turn(corner))
  roots_keep_order(least * unit, truth.area_at(corner))
  roots_keep_order(truth.area_at(corner), most * unit)
}

pub proof fn roots_limit_the_area(
  least: Int,
  most: Int,
  tapes: Tapes,
  tolerance: Int,
  corner: Corner,
) {
  spec limits = limits_of(tapes.trio(corner), tolerance)

  require tolerance >= 0, tapes.trio(corner).is_firm(tolerance)
  require is_floor_sqrt(least, limits.least()), is_floor_sqrt(most - 1, limits.most())

  claim 0 < least <= most
  claim area_is_at_least(least, tapes, tolerance, corner)
  claim area_is_at_most(most, tapes, tolerance, corner)

  areas_are_positive(tapes.trio(corner), tolerance)
  prove every truth: Truth {
    if truth.fits(tapes, tolerance) {
      least * square_of(truth.scale) <= truth.area_at(corner) <= most * square_of(truth.scale)
    }
  } by {
    true_area_is_between(least, most, tapes, tolerance, corner, truth)
  }
}

// Either diagonal cuts the outline in two.
pub proof fn opposite_areas_add_up(corner: Corner) {
  claim every truth: Truth {
    truth.area_at(corner) + truth.area_at(corner.opposite)
      == truth.area_at(corner.previous) + truth.area_at(corner.next)
  }
}

proof fn limits_are_safe(
  heavy_weight: Int,
  light_weight: Int,
  tapes: Tapes,
  tolerance: Int,
  heavy: Corner,
  light: Corner,
  truth: Truth,
) {
  spec own = max(truth.shape.turn(heavy), -truth.shape.turn(heavy))
  spec other = max(truth.shape.turn(light), -truth.shape.turn(light))

  require tolerance >= 0, tapes.are_firm(tolerance), truth.fits(tapes, tolerance)
  require heavy_weight > 0, light_weight > 0
  require are_limits(heavy_weight, light_weight, tapes, tolerance, heavy, light)

  claim light_weight * own <= other * heavy_weight

  most = limits_of(tapes.trio(heavy), tolerance).most()
  least = limits_of(tapes.trio(light), tolerance).least()
  prove truth.scale > 0, own > 0, other > 0
  if are_weights(heavy_weight, light_weight, most, least) {
    turn_is_between(tapes, tolerance, truth, heavy)
    turn_is_between(tapes, tolerance, truth, light)
    weights_are_safe(light_weight, most, least, own, other, square_of(truth.scale * truth.scale))
  } else {
    unit = square_of(truth.scale)
    prove truth.area_at(heavy) == 2 * own, truth.area_at(light) == 2 * other
    mul_monotonic(2 * own, heavy_weight * unit, light_weight)
    mul_monotonic(light_weight * unit, 2 * other, heavy_weight)  // The two meet in the middle.
  }
}

proof fn edge_is_taped(tapes: Tapes, tolerance: Int, truth: Truth, edge: Edge) {
  spec segment = segment_of(truth.shape, edge)

  require truth.fits(tapes, tolerance)

  claim is_taped_as(segment.squared_length, tapes.along(edge), truth.scale, tolerance)
}

pub proof fn ruler_covers_the_truth(
  ruler: Ruler,
  tapes: Tapes,
  tolerance: Int,
  edge: Edge,
  truth: Truth,
) {
  spec least = ruler.least.segment()
  spec most = ruler.most.segment()
  spec segment = segment_of(truth.shape, edge)

  require tolerance >= 0, tapes.are_firm(tolerance), is_ruler_for(ruler, tapes, tolerance, edge)
  require truth.fits(tapes, tolerance)

  claim is_inside(scaled(least, truth.scale), segment),
    is_inside(segment, scaled(most, truth.scale))

  (start, end) = (edge.start.opposite, edge.end.opposite)
  prove segment.has_weights()
  square_is_between(segment.squared_length, tapes.along(edge), truth.scale, tolerance)
  limits_are_safe(least.start_weight, least.end_weight, tapes, tolerance, start, end, truth)
  limits_are_safe(most.end_weight, most.start_weight, tapes, tolerance, end, start, truth)
}

proof fn exact_lengths_give_the_turn(tapes: Tapes, truth: Truth, corner: Corner) {
  require tapes.are_firm(0), truth.fits(tapes, 0), truth.scale == 1
  claim tapes.trio(corner).heron() == 4 * square_of(truth.shape.turn(corner))

  (squares, trio) = (squares_at(truth.shape, corner), tapes.trio(corner))
  corner_is_taped(tapes, 0, truth, corner)
  square_is_between(squares.a, trio.a, 1, 0)
  square_is_between(squares.b, trio.b, 1, 0)
  square_is_between(squares.c, trio.c, 1, 0)
}

proof fn whole_root_is_exact(root: Int, start: Int, end: Int) {
  require start > 0, end > 0, is_floor_sqrt(root, (4 * square_of(start)) * (4 * square_of(end)))
  claim root * start == end * (4 * square_of(start))

  exact = 4 * start * end
  prove (4 * square_of(start)) * (4 * square_of(end)) == exact * exact
  roots_keep_order(root, exact)
  if root < exact { squares_keep_order(root + 1, exact) }
  prove root == exact
}

pub proof fn exact_lengths_give_the_segment(
  ruler: Ruler,
  tapes: Tapes,
  tolerance: Int,
  edge: Edge,
  truth: Truth,
) {
  spec measured = ruler.measured.segment()
  spec segment = segment_of(truth.shape, edge)

  require tapes.are_firm(0), is_ruler_for(ruler, tapes, tolerance, edge)
  require truth.fits(tapes, 0), truth.scale == 1

  claim is_inside(measured, segment), is_inside(segment, measured)

  prove segment.has_weights()
  prove square_of(segment.start_weight) == square_of(truth.shape.turn(edge.start.opposite))
  edge_is_taped(tapes, 0, truth, edge)
  square_is_between(segment.squared_length, tapes.along(edge), 1, 0)
  exact_lengths_give_the_turn(tapes, truth, edge.start.opposite)
  whole_root_is_exact(measured.end_weight, segment.start_weight, segment.end_weight)
}
