// How a distance along an edge depends on the edge's length and weights.
import /src/edge_ideal { Segment, Surd, segment_of }
import /src/geometry { Edge }
import /src/ideal { Shape, Spot, squared_distance }
import ./bounds { squares_keep_order }

// The distance is a fraction of the length, from 0 to 1.
pub proof fn distance_is_limited(segment: Segment, position: Int, side: Int) {
  spec distance = segment.distance_to(position, side, 100_000)

  require segment.is_sound(), segment.squared_length <= 1 << 132, 0 <= position <= side, side > 0

  claim distance.is_sound(), distance.is_at_most(1 << 50)

  part = segment.end_weight * position
  whole = part + segment.start_weight * (side - position)
  prove 0 <= part <= whole, whole > 0
  squares_keep_order(part, whole)
  mul_monotonic(segment.squared_length, 1 << 132, part * part)
}

pub proof fn limits_can_widen(surd: Surd, low: Int, high: Int) {
  require surd.is_sound(), low <= high
  claim if surd.is_at_least(high) { surd.is_at_least(low) }
  claim if surd.is_at_most(low) { surd.is_at_most(high) }

  if low >= 0 {
    squares_keep_order(low, high)
    mul_monotonic(low * low, high * high, surd.divisor)
  }
}

// The offset between two corners, after both have moved within the tolerance.
pub spec fn shortest(offset: Spot, tolerance: Int) -> Spot {
  Spot {
    x: max(max(offset.x, -offset.x) - 2 * tolerance, 0),
    y: max(max(offset.y, -offset.y) - 2 * tolerance, 0),
  }
}

pub spec fn longest(offset: Spot, tolerance: Int) -> Spot {
  Spot { x: max(offset.x, -offset.x) + 2 * tolerance, y: max(offset.y, -offset.y) + 2 * tolerance }
}

pub spec fn offset_along(shape: Shape, edge: Edge) -> Spot {
  Spot {
    x: shape.at(edge.end).x - shape.at(edge.start).x,
    y: shape.at(edge.end).y - shape.at(edge.start).y,
  }
}

pub proof fn square_is_limited(offset: Spot) {
  require offset.is_in_reach(1 << 65)
  claim 0 <= offset.squared_length() <= 1 << 132

  squares_keep_order(max(offset.x, -offset.x), 1 << 65)
  squares_keep_order(max(offset.y, -offset.y), 1 << 65)
}

pub proof fn edge_is_limited(shape: Shape, edge: Edge, winding: Int) {
  require shape.is_in_reach(1 << 63), shape.winds(winding)
  claim segment_of(shape, edge).is_sound(), segment_of(shape, edge).squared_length <= 1 << 132

  offset = offset_along(shape, edge)
  prove squared_distance(shape.at(edge.end), shape.at(edge.start)) == offset.squared_length()
  square_is_limited(offset)
}
