// Why a circle that holds the 256 extremes' marks holds the true mark too.
//
// Look from the circle's center toward the true mark. Some extreme's mark is at least as far along
// that direction, and so it's at least as far from the center.
import /src/geometry { Point, Sketch }
import /src/ideal { Matrix, Ray, Shape, Spot, has_sign }
import ./algebra { squares_keep_order }
import ./between { Shares, blend, dot, extreme_scales, turn_scales, worse_extreme }
import ./perspective { common_factors, formula, formula_is_a_blend, shares_at }

// Where an outline's homography takes the point.
pub spec fn image(sketch: Sketch, shape: Shape, point: Point) -> Ray {
  formula(sketch, shape).apply(point.x.units, point.y.units)
}

// The square of the distance in tenths of a millimeter, rounded up.
pub spec fn squared_tenths(ray: Ray, spot: Spot) -> Int {
  opaque
  unit = (100_000 * ray.weight) * (100_000 * ray.weight)
  if unit <= 0 { 0 } else { (ray.offset_from(spot).squared_length() + unit - 1) / unit }
}

pub proof fn squared_tenths_decide(ray: Ray, spot: Spot, tenths: Int) {
  require ray.weight != 0
  claim ray.is_within(spot, tenths * 100_000) == (squared_tenths(ray, spot) <= tenths * tenths)
}

proof fn within_ignores_a_factor(ray: Ray, factor: Int, spot: Spot, radius: Int) {
  require factor != 0
  claim ray.times(factor).is_within(spot, radius) == ray.is_within(spot, radius)

  offset = ray.offset_from(spot)
  reach = radius * ray.weight
  circle_scales(offset, reach, factor)
}

proof fn circle_scales(offset: Spot, reach: Int, factor: Int) {
  require factor != 0
  claim (offset.scaled(factor).squared_length() <= (reach * factor) * (reach * factor))
    == (offset.squared_length() <= reach * reach)

  prove offset.scaled(factor).squared_length() == offset.squared_length() * (factor * factor)
}

// The same position, counted in units that are `scale` times smaller.
spec fn rescaled(ray: Ray, scale: Int) -> Ray {
  Ray { x: ray.x * scale, y: ray.y * scale, weight: ray.weight }
}

proof fn within_ignores_the_unit(ray: Ray, scale: Int, spot: Spot, radius: Int) {
  require scale > 0, ray.is_within(spot, radius)
  claim rescaled(ray, scale).is_within(spot.scaled(scale), radius * scale)
}

proof fn blend_scales(shares: Shares, shape: Shape, scale: Int) {
  claim blend(shares, shape.scaled(scale))
    == rescaled(blend(shares, shape), scale).times(scale * scale)

  turn_scales(shape, :top_left, scale)
  turn_scales(shape, :top_right, scale)
  turn_scales(shape, :bottom_right, scale)
  turn_scales(shape, :bottom_left, scale)
}

proof fn product_has_sign(share: Int, turn: Int, winding: Int) {
  require share >= 0, has_sign(turn, winding)
  claim if share == 0 { share * turn == 0 } else { has_sign(share * turn, winding) }
}

// No point of the sketch goes to infinity.
pub proof fn weight_has_sign(sketch: Sketch, point: Point, shape: Shape, winding: Int) {
  require sketch.contains(point), shape.winds(winding)
  claim has_sign(blend(shares_at(sketch, point), shape).weight, winding)

  shares = shares_at(sketch, point)

  // The shares add up to the sketch's area, so at least one of these four terms isn't zero.
  proof {
    product_has_sign(shares.top_left, shape.turn(:bottom_right), winding)
    product_has_sign(shares.top_right, shape.turn(:bottom_left), winding)
    product_has_sign(shares.bottom_right, shape.turn(:top_left), winding)
    product_has_sign(shares.bottom_left, shape.turn(:top_right), winding)
  }
}

spec fn along(a: Spot, b: Spot) -> Int { a.x * b.x + a.y * b.y }

proof fn cauchy_schwarz(a: Spot, b: Spot) {
  claim along(a, b) * along(a, b) <= a.squared_length() * b.squared_length()

  cross = a.x * b.y - a.y * b.x
  prove along(a, b) * along(a, b) + cross * cross == a.squared_length() * b.squared_length()
}

// Scores a ray by how far past `ray` it lies, as seen from the center.
spec fn outward(ray: Ray, center: Spot) -> Ray {
  opaque
  offset = ray.offset_from(center)
  Ray {
    x: ray.weight * offset.x,
    y: ray.weight * offset.y,
    weight: -ray.weight * along(offset, center) - offset.squared_length(),
  }
}

proof fn outward_score(ray: Ray, center: Spot, other: Ray, winding: Int) {
  spec offset = ray.offset_from(center)
  claim dot(outward(ray, center).times(winding), other)
    == winding * (
      ray.weight * along(offset, other.offset_from(center)) - offset.squared_length() * other.weight
    )
}

// `near` and `far` are squared offsets, and `shared` is the two offsets' dot product.
proof fn farther_along_is_farther(
  near: Int,
  near_weight: Int,
  far: Int,
  far_weight: Int,
  shared: Int,
  radius: Int,
) {
  require near >= 0, near_weight > 0, far_weight > 0
  require near * far_weight <= near_weight * shared
  require shared * shared <= near * far
  require far <= (radius * far_weight) * (radius * far_weight)
  claim near <= (radius * near_weight) * (radius * near_weight)

  if near > 0 {
    limit = (radius * far_weight) * (radius * far_weight)
    squares_keep_order(near * far_weight, near_weight * shared)
    mul_monotonic(shared * shared, limit * near, near_weight * near_weight)
  }
}

proof fn outscored_is_within(ray: Ray, other: Ray, center: Spot, radius: Int, winding: Int) {
  spec probe = outward(ray, center).times(winding)

  require has_sign(ray.weight, winding), has_sign(other.weight, winding)
  require dot(probe, other) >= dot(probe, ray), other.is_within(center, radius)

  claim ray.is_within(center, radius)

  near = ray.offset_from(center)
  far = other.offset_from(center)
  outward_score(ray, center, other, winding)
  prove dot(probe, ray) == 0  // The ray lies no distance past itself.
  cauchy_schwarz(near, far)
  if winding == 1 {
    farther_along_is_farther(
      near.squared_length(),
      ray.weight,
      far.squared_length(),
      other.weight,
      along(near, far),
      radius,
    )
  } else {
    farther_along_is_farther(
      near.squared_length(),
      -ray.weight,
      far.squared_length(),
      -other.weight,
      along(near, far),
      radius,
    )
  }
}

proof fn scaled_extreme_is_within(
  sketch: Sketch,
  point: Point,
  extreme: Shape,
  scale: Int,
  winding: Int,
  center: Spot,
  radius: Int,
) {
  spec ray = blend(shares_at(sketch, point), extreme.scaled(scale))

  require sketch.contains(point), extreme.winds(winding), scale > 0
  require image(sketch, extreme, point).is_within(center, radius)

  claim has_sign(ray.weight, winding), ray.is_within(center.scaled(scale), radius * scale)

  unscaled = blend(shares_at(sketch, point), extreme)
  formula_is_a_blend(sketch, extreme, point)
  weight_has_sign(sketch, point, extreme, winding)
  blend_scales(shares_at(sketch, point), extreme, scale)
  within_ignores_the_unit(unscaled, scale, center, radius)
  within_ignores_a_factor(
    rescaled(unscaled, scale),
    scale * scale,
    center.scaled(scale),
    radius * scale,
  )
}

pub proof fn extremes_bound_the_truth(
  sketch: Sketch,
  point: Point,
  measured: Shape,
  tolerance: Int,
  winding: Int,
  center: Spot,
  radius: Int,
  truth: Shape,
  scale: Int,
  matrix: Matrix,
) {
  require sketch.contains(point), measured.is_usable(tolerance, winding)
  require every index in 0..256 {
    image(sketch, measured.extreme(tolerance, index), point).is_within(center, radius)
  }

  require scale > 0, truth.is_near(measured.scaled(scale), tolerance * scale)
  require truth.winds(winding), matrix.fits(sketch, truth)
  claim matrix.apply(point.x.units, point.y.units).is_within(center.scaled(scale), radius * scale)

  shares = shares_at(sketch, point)
  ray = blend(shares, truth)
  weight_has_sign(sketch, point, truth, winding)

  probe = outward(ray, center.scaled(scale)).times(winding)
  index = worse_extreme(probe, shares, truth, measured.scaled(scale), tolerance * scale)
  extreme = measured.extreme(tolerance, index)
  extreme_scales(measured, tolerance, index, scale)
  scaled_extreme_is_within(sketch, point, extreme, scale, winding, center, radius)
  outscored_is_within(
    ray,
    blend(shares, extreme.scaled(scale)),
    center.scaled(scale),
    radius * scale,
    winding,
  )

  factors = common_factors(matrix, sketch, truth, point)
  within_ignores_a_factor(ray, factors.1, center.scaled(scale), radius * scale)
  within_ignores_a_factor(
    matrix.apply(point.x.units, point.y.units),
    factors.0,
    center.scaled(scale),
    radius * scale,
  )
}
