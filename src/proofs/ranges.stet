// Why a mark's numbers fit in their types: each mark is a weighted average of the four corners, so
// it's no farther from the origin than they are.
import /src/geometry { Point, Sketch }
import /src/ideal { Ray, Shape, Spot, has_sign }
import ./algebra { squares_keep_order }
import ./bounds { image, squared_tenths, weight_has_sign }
import ./perspective { formula_is_a_blend, shares_at }

// The position, coordinate / weight, is at most `reach` from 0.
pub spec fn is_in_reach(coordinate: Int, weight: Int, reach: Int) -> Bool {
  limit = reach * max(weight, -weight)
  -limit <= coordinate <= limit
}

pub spec fn ray_is_in_reach(ray: Ray, reach: Int) -> Bool {
  ray.weight != 0
    and is_in_reach(ray.x, ray.weight, reach)
    and is_in_reach(ray.y, ray.weight, reach)
}

// The ray is in reach or is all zeros, and its weight doesn't go against the winding. Unlike being
// in reach, that's kept by a sum.
spec fn is_term(ray: Ray, winding: Int, reach: Int) -> Bool {
  opaque
  limit = if winding == 1 { reach * ray.weight } else { -(reach * ray.weight) }
  -limit <= ray.x <= limit and -limit <= ray.y <= limit
}

proof fn corner_is_a_term(spot: Spot, share: Int, turn: Int, winding: Int, reach: Int) {
  require share >= 0, has_sign(turn, winding), spot.is_in_reach(reach)
  claim is_term(spot.ray().times(share * turn), winding, reach)
}

proof fn terms_add_up(a: Ray, b: Ray, c: Ray, d: Ray, winding: Int, reach: Int) {
  spec sum = a.plus(b).plus(c).plus(d)

  require is_term(a, winding, reach), is_term(b, winding, reach)
  require is_term(c, winding, reach), is_term(d, winding, reach)
  require has_sign(sum.weight, winding)

  claim ray_is_in_reach(sum, reach)
}

pub proof fn image_is_in_reach(
  sketch: Sketch,
  point: Point,
  shape: Shape,
  winding: Int,
  reach: Int,
) {
  require sketch.contains(point), shape.winds(winding), shape.is_in_reach(reach)
  claim ray_is_in_reach(image(sketch, shape, point), reach)

  shares = shares_at(sketch, point)
  formula_is_a_blend(sketch, shape, point)
  weight_has_sign(sketch, point, shape, winding)
  corner_is_a_term(shape.top_left, shares.top_left, shape.turn(:bottom_right), winding, reach)
  corner_is_a_term(shape.top_right, shares.top_right, shape.turn(:bottom_left), winding, reach)
  corner_is_a_term(shape.bottom_right, shares.bottom_right, shape.turn(:top_left), winding, reach)
  corner_is_a_term(shape.bottom_left, shares.bottom_left, shape.turn(:top_right), winding, reach)
  terms_add_up(
    shape.top_left.ray().times(shares.top_left * shape.turn(:bottom_right)),
    shape.top_right.ray().times(shares.top_right * shape.turn(:bottom_left)),
    shape.bottom_right.ray().times(shares.bottom_right * shape.turn(:top_left)),
    shape.bottom_left.ray().times(shares.bottom_left * shape.turn(:top_right)),
    winding,
    reach,
  )
}

proof fn offset_is_limited(coordinate: Int, weight: Int, from: Int) {
  spec offset = coordinate - from * weight

  require is_in_reach(coordinate, weight, 1 << 64), -(1 << 64) <= from <= 1 << 64

  claim offset * offset <= (1 << 130) * (weight * weight)

  limit = (1 << 65) * max(weight, -weight)
  prove -limit <= offset <= limit
  squares_keep_order(max(offset, -offset), limit)
}

pub proof fn distance_is_limited(ray: Ray, spot: Spot) {
  require ray_is_in_reach(ray, 1 << 64), spot.is_in_reach(1 << 64)
  claim 0 <= squared_tenths(ray, spot) <= 1 << 100

  offset_is_limited(ray.x, ray.weight, spot.x)
  offset_is_limited(ray.y, ray.weight, spot.y)
}
