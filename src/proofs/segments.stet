// How a distance along an edge depends on the edge's length and weights.
import /src/edge_ideal { Segment, Surd, segment_of }
import /src/geometry { Edge, Origin }
import /src/ideal { Shape, Spot, squared_distance }
import ./algebra { fractions_keep_order, products_keep_order, squares_keep_order }

// The distance is a fraction of the length, from 0 to 1.
pub proof fn distance_is_limited(segment: Segment, position: Int, side: Int) {
  spec distance = segment.distance_to(position, side, 100_000)

  require segment.is_sound(), segment.squared_length <= 1 << 132, 0 <= position <= side, side > 0

  claim distance.is_sound(), distance.is_at_most(1 << 50)

  part = segment.end_weight * position
  whole = part + segment.start_weight * (side - position)
  squares_keep_order(part, whole)
}

pub proof fn limits_can_widen(surd: Surd, low: Int, high: Int) {
  require surd.is_sound(), low <= high
  claim if surd.is_at_least(high) { surd.is_at_least(low) }
  claim if surd.is_at_most(low) { surd.is_at_most(high) }
}

pub spec fn is_no_more(a: Surd, b: Surd) -> Bool {
  opaque
  a.is_sound() and b.is_sound() and a.square * b.divisor <= b.square * a.divisor
}

pub proof fn limits_carry(a: Surd, b: Surd, n: Int) {
  require is_no_more(a, b)
  claim if a.is_at_least(n) { b.is_at_least(n) }
  claim if b.is_at_most(n) { a.is_at_most(n) }

  fractions_keep_order(n * n, 1, a.square, a.divisor, b.square, b.divisor)
}

// The first's end is no heavier than the second's, for the same weight at the start.
pub spec fn leans_no_more(a: Segment, b: Segment) -> Bool {
  a.end_weight * b.start_weight <= b.end_weight * a.start_weight
}

pub spec fn is_inside(a: Segment, b: Segment) -> Bool {
  a.is_sound() and b.is_sound() and a.squared_length <= b.squared_length and leans_no_more(a, b)
}

// A limit for distances from the origin. From the end, it has the other limit's weights.
pub spec fn limit_from(origin: Origin, own: Segment, other: Segment) -> Segment {
  if origin is :start { own } else { Segment { ..other, squared_length: own.squared_length } }
}

// A segment that's between two limits is between them from either corner.
pub proof fn limits_hold_from(
  origin: Origin,
  least: Segment,
  most: Segment,
  truth: Segment,
  scale: Int,
) {
  require is_inside(scaled(least, scale), truth), is_inside(truth, scaled(most, scale))
  claim is_inside(
    scaled(limit_from(origin, least, most).seen_from(origin), scale),
    truth.seen_from(origin),
  )
  claim is_inside(
    truth.seen_from(origin),
    scaled(limit_from(origin, most, least).seen_from(origin), scale),
  )
}

// The same segment, counted in units that are `scale` times smaller.
pub spec fn scaled(segment: Segment, scale: Int) -> Segment {
  Segment { ..segment, squared_length: segment.squared_length * (scale * scale) }
}

// A distance grows with the edge's length, with its end's weight and with the line's position.
pub proof fn distance_grows(a: Segment, b: Segment, from: Int, to: Int, side: Int, unit: Int) {
  require is_inside(a, b), 0 <= from <= to <= side, side > 0, unit > 0
  claim is_no_more(a.distance_to(from, side, unit), b.distance_to(to, side, unit))

  part_a = a.end_weight * from
  part_b = b.end_weight * to
  rest_a = a.start_weight * (side - from)
  rest_b = b.start_weight * (side - to)
  products_keep_order(
    a.end_weight * b.start_weight,
    b.end_weight * a.start_weight,
    from * (side - to),
    to * (side - from),
  )
  shares_keep_order(
    a.squared_length,
    part_a,
    (part_a + rest_a) * unit,
    b.squared_length,
    part_b,
    (part_b + rest_b) * unit,
  )
}

proof fn shares_keep_order(a: Int, part_a: Int, whole_a: Int, b: Int, part_b: Int, whole_b: Int) {
  require 0 <= a <= b, part_a >= 0, whole_a > 0, whole_b > 0, part_a * whole_b <= part_b * whole_a
  claim is_no_more(
    Surd { square: a * part_a * part_a, divisor: whole_a * whole_a },
    Surd { square: b * part_b * part_b, divisor: whole_b * whole_b },
  )

  less = part_a * whole_b
  more = part_b * whole_a
  squares_keep_order(less, more)
}

pub proof fn listed_distance_grows(
  a: Segment,
  b: Segment,
  from: Int,
  to: Int,
  side: Int,
  n: Int,
  m: Int,
) {
  require is_inside(a, b), 0 <= from <= to <= side, side > 0
  require a.distance_to(from, side, 100_000).rounds_to(n),
    b.distance_to(to, side, 100_000).rounds_to(m)
  claim n <= m

  distance_grows(a, b, from, to, side, 100_000)
  rounding_keeps_order(a.distance_to(from, side, 100_000), b.distance_to(to, side, 100_000), n, m)
}

proof fn rounding_keeps_order(a: Surd, b: Surd, n: Int, m: Int) {
  require is_no_more(a, b), a.rounds_to(n), b.rounds_to(m)
  claim n <= m

  if n > m {
    limits_carry(a.doubled(), b.doubled(), 2 * m + 1)
    limits_are_in_order(a.doubled(), 2 * n - 1, 2 * m + 1)
  }
}

proof fn limits_are_in_order(surd: Surd, low: Int, high: Int) {
  require surd.divisor > 0, surd.is_at_least(low), surd.is_at_most(high)
  claim low <= high
}

pub proof fn first_distance_is_zero(segment: Segment, side: Int, n: Int) {
  require segment.is_sound(), side > 0, segment.distance_to(0, side, 100_000).rounds_to(n)
  claim n == 0
}

pub proof fn last_distance_is_the_length(segment: Segment, side: Int, n: Int) {
  spec length = Surd { square: segment.squared_length, divisor: 100_000 * 100_000 }

  require segment.is_sound(), side > 0, segment.distance_to(side, side, 100_000).rounds_to(n)

  claim length.rounds_to(n)

  factor = segment.end_weight * side
  expanding_changes_nothing(length.doubled(), factor, 2 * n - 1)
  expanding_changes_nothing(length.doubled(), factor, 2 * n + 1)
}

// Both parts of the fraction are multiplied by the square of `factor`.
pub spec fn expanded(surd: Surd, factor: Int) -> Surd {
  Surd { square: surd.square * (factor * factor), divisor: surd.divisor * (factor * factor) }
}

pub proof fn expanding_changes_nothing(surd: Surd, factor: Int, n: Int) {
  require factor != 0
  claim expanded(surd, factor).is_at_least(n) == surd.is_at_least(n)
  claim expanded(surd, factor).is_at_most(n) == surd.is_at_most(n)
}

proof fn distance_scales(segment: Segment, position: Int, side: Int, scale: Int) {
  claim scaled(segment, scale).distance_to(position, side, 100_000 * scale)
    == expanded(segment.distance_to(position, side, 100_000), scale)
}

// The true segment is between the two, so its distance is between theirs.
pub proof fn distance_is_between(
  least: Segment,
  most: Segment,
  truth: Segment,
  scale: Int,
  position: Int,
  side: Int,
  low: Int,
  high: Int,
) {
  spec unit = 100_000 * scale
  spec distance = truth.distance_to(position, side, unit)

  require scale > 0, 0 <= position <= side, side > 0
  require is_inside(scaled(least, scale), truth), is_inside(truth, scaled(most, scale))
  require least.distance_to(position, side, 100_000).is_at_least(low)
  require most.distance_to(position, side, 100_000).is_at_most(high)

  claim distance.is_at_least(low), distance.is_at_most(high)

  distance_scales(least, position, side, scale)
  distance_grows(scaled(least, scale), truth, position, position, side, unit)
  limits_carry(scaled(least, scale).distance_to(position, side, unit), distance, low)

  expanding_changes_nothing(most.distance_to(position, side, 100_000), scale, high)
  distance_grows(truth, scaled(most, scale), position, position, side, unit)
  limits_carry(distance, scaled(most, scale).distance_to(position, side, unit), high)
}

// The offset between two corners, after both have moved within the tolerance.
pub spec fn shortest(offset: Spot, tolerance: Int) -> Spot {
  Spot {
    x: max(max(offset.x, -offset.x) - 2 * tolerance, 0),
    y: max(max(offset.y, -offset.y) - 2 * tolerance, 0),
  }
}

pub spec fn longest(offset: Spot, tolerance: Int) -> Spot {
  Spot { x: max(offset.x, -offset.x) + 2 * tolerance, y: max(offset.y, -offset.y) + 2 * tolerance }
}

pub spec fn offset_along(shape: Shape, edge: Edge) -> Spot {
  Spot {
    x: shape.at(edge.end).x - shape.at(edge.start).x,
    y: shape.at(edge.end).y - shape.at(edge.start).y,
  }
}

pub proof fn square_is_limited(offset: Spot) {
  require offset.is_in_reach(1 << 65)
  claim 0 <= offset.squared_length() <= 1 << 132
}

pub proof fn edge_is_limited(shape: Shape, edge: Edge, winding: Int) {
  require shape.is_in_reach(1 << 63), shape.winds(winding)
  claim segment_of(shape, edge).is_sound(), segment_of(shape, edge).squared_length <= 1 << 132

  offset = offset_along(shape, edge)
  prove squared_distance(shape.at(edge.end), shape.at(edge.start)) == offset.squared_length()
  square_is_limited(offset)
}
