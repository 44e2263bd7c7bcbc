// Why a segment's formula gives the distance that any perspective mapping does. On an edge, the
// blend of the four corners has only that edge's two.
import /src/edge_ideal { Segment, Surd, distance_between, mapped_distance, segment_of, side_of }
import /src/geometry { Edge, Length, Origin, Point, Sketch }
import /src/ideal { Matrix, Ray, Shape, Spot, squared_distance }
import ./between { Shares, blend }
import ./perspective { common_factors, shares_at }
import ./segments { expanded, expanding_changes_nothing }

spec fn point_on(sketch: Sketch, edge: Edge, position: Int) -> Point {
  along = Length.units(max(0, min(position, side_of(sketch, edge).units)))
  match edge {
    :top => Point { x: along, y: 0 }
    :bottom => Point { x: along, y: sketch.height }
    :left => Point { x: 0, y: along }
    :right => Point { x: sketch.width, y: along }
  }
}

spec fn other_side(sketch: Sketch, edge: Edge) -> Int {
  if edge is :top | :bottom { sketch.height.units } else { sketch.width.units }
}

spec fn pair(start: Spot, near: Int, end: Spot, far: Int) -> Ray {
  opaque
  start.ray().times(near).plus(end.ray().times(far))
}

spec fn two_ends(start: Spot, end: Spot, segment: Segment, position: Int, side: Int) -> Ray {
  pair(start, segment.start_weight * (side - position), end, segment.end_weight * position)
}

// The shares for a point on an edge: `near` for its start, `far` for its end and none for the rest.
spec fn edge_shares(edge: Edge, near: Int, far: Int) -> Shares {
  match edge {
    :top => Shares { top_left: near, top_right: far }
    :bottom => Shares { bottom_left: near, bottom_right: far }
    :left => Shares { top_left: near, bottom_left: far }
    :right => Shares { top_right: near, bottom_right: far }
  }
}

proof fn blend_of_two(shape: Shape, edge: Edge, near: Int, far: Int) {
  claim blend(edge_shares(edge, near, far), shape) == pair(
    shape.at(edge.start),
    near * shape.turn(edge.start.opposite),
    shape.at(edge.end),
    far * shape.turn(edge.end.opposite),
  )
}

proof fn pair_scales(start: Spot, near: Int, end: Spot, far: Int, factor: Int) {
  claim pair(start, near, end, far).times(factor) == pair(start, near * factor, end, far * factor)
}

proof fn blend_has_two_ends(sketch: Sketch, shape: Shape, winding: Int, edge: Edge, position: Int) {
  spec side = side_of(sketch, edge).units
  spec start = shape.at(edge.start)
  spec end = shape.at(edge.end)
  spec segment = segment_of(shape, edge)
  spec other = other_side(sketch, edge)

  require shape.winds(winding), 0 <= position <= side

  claim blend(shares_at(sketch, point_on(sketch, edge, position)), shape)
    == two_ends(start, end, segment, position, side).times(winding * other)

  (near, far) = ((side - position) * other, position * other)
  prove shares_at(sketch, point_on(sketch, edge, position)) == edge_shares(edge, near, far)
  prove shape.turn(edge.start.opposite) == winding * segment.start_weight
  prove shape.turn(edge.end.opposite) == winding * segment.end_weight
  blend_of_two(shape, edge, near, far)
  pair_scales(
    start,
    segment.start_weight * (side - position),
    end,
    segment.end_weight * position,
    winding * other,
  )
}

proof fn two_ends_give_the_formula(
  start: Spot,
  end: Spot,
  segment: Segment,
  position: Int,
  side: Int,
  unit: Int,
) {
  require segment.squared_length == squared_distance(end, start)
  claim distance_between(start, two_ends(start, end, segment, position, side), unit)
    == segment.distance_to(position, side, unit)
}

proof fn two_ends_give_the_formula_from_the_end(
  start: Spot,
  end: Spot,
  segment: Segment,
  position: Int,
  side: Int,
  unit: Int,
) {
  require segment.squared_length == squared_distance(end, start)
  claim distance_between(end, two_ends(start, end, segment, position, side), unit)
    == segment.distance_from(:end, position, side, unit)

  reversed = segment.seen_from(:end)
  prove two_ends(start, end, segment, position, side)
    == two_ends(end, start, reversed, side - position, side)
  two_ends_give_the_formula(end, start, reversed, side - position, side, unit)
}

proof fn factor_expands(spot: Spot, ray: Ray, unit: Int, factor: Int) {
  claim distance_between(spot, ray.times(factor), unit)
    == expanded(distance_between(spot, ray, unit), factor)
}

// Each is at least `n` if the other is, and likewise at most, and so are their doubles.
pub spec fn compare_alike(a: Surd, b: Surd, n: Int) -> Bool {
  a.is_at_least(n) == b.is_at_least(n)
    and a.is_at_most(n) == b.is_at_most(n)
    and a.doubled().is_at_least(n) == b.doubled().is_at_least(n)
    and a.doubled().is_at_most(n) == b.doubled().is_at_most(n)
}

proof fn factor_changes_nothing(spot: Spot, ray: Ray, unit: Int, factor: Int, n: Int) {
  require factor != 0
  claim compare_alike(
    distance_between(spot, ray.times(factor), unit),
    distance_between(spot, ray, unit),
    n,
  )

  factor_expands(spot, ray, unit, factor)
  expanding_changes_nothing(distance_between(spot, ray, unit), factor, n)
  expanding_changes_nothing(distance_between(spot, ray, unit).doubled(), factor, n)
}

pub proof fn any_fit_follows_the_segment(
  matrix: Matrix,
  sketch: Sketch,
  shape: Shape,
  winding: Int,
  scale: Int,
  edge: Edge,
  origin: Origin,
  position: Int,
  n: Int,
) {
  spec side = side_of(sketch, edge).units
  spec unit = 100_000 * scale

  require matrix.fits(sketch, shape), shape.winds(winding), 0 <= position <= side

  claim compare_alike(
    mapped_distance(matrix, sketch, shape, scale, edge, origin, position),
    segment_of(shape, edge).distance_from(origin, position, side, unit),
    n,
  )

  point = point_on(sketch, edge, position)
  (start, end) = (shape.at(edge.start), shape.at(edge.end))
  corner = if origin is :start { start } else { end }
  mapped = matrix.apply(point.x.units, point.y.units)
  ends = two_ends(start, end, segment_of(shape, edge), position, side)
  factors = common_factors(matrix, sketch, shape, point)
  blend_has_two_ends(sketch, shape, winding, edge, position)
  two_ends_give_the_formula(start, end, segment_of(shape, edge), position, side, unit)
  two_ends_give_the_formula_from_the_end(start, end, segment_of(shape, edge), position, side, unit)
  factor_changes_nothing(corner, mapped, unit, factors.0, n)
  factor_changes_nothing(corner, blend(shares_at(sketch, point), shape), unit, factors.1, n)
  factor_changes_nothing(corner, ends, unit, winding * other_side(sketch, edge), n)
}
