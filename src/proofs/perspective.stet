// Why the program's formula is the homography: it takes the sketch's corners to the shape's, and
// any matrix that does so gives the same positions.
import /src/geometry { Point, Sketch }
import /src/ideal { Matrix, Ray, Shape, Spot }
import ./between { Shares, blend }

// Each corner's share is the area of the part of the sketch that lies opposite it, past the point.
pub spec fn shares_at(sketch: Sketch, point: Point) -> Shares {
  left = point.x.units
  right = sketch.width.units - left
  above = point.y.units
  below = sketch.height.units - above
  Shares {
    top_left: right * below,
    top_right: left * below,
    bottom_right: left * above,
    bottom_left: right * above,
  }
}

// The matrix that takes the sketch's top-left, top-right and bottom-left corners to these rays.
pub spec fn parallelogram(sketch: Sketch, a: Ray, b: Ray, d: Ray) -> Matrix {
  opaque
  Matrix {
    across: b.plus(a.times(-1)).times(sketch.height.units),
    down: d.plus(a.times(-1)).times(sketch.width.units),
    origin: a.times(sketch.width.units).times(sketch.height.units),
  }
}

// The matrix that the program builds.
pub spec fn formula(sketch: Sketch, shape: Shape) -> Matrix {
  opaque
  parallelogram(
    sketch,
    shape.top_left.ray().times(shape.turn(:bottom_right)),
    shape.top_right.ray().times(shape.turn(:bottom_left)),
    shape.bottom_left.ray().times(shape.turn(:top_right)),
  )
}

// Any four weights for the corners.
spec data Weights { a: Int, b: Int, c: Int, d: Int }

spec fn turns(shape: Shape) -> Weights {
  Weights {
    a: shape.turn(:bottom_right),
    b: shape.turn(:bottom_left),
    c: shape.turn(:top_left),
    d: shape.turn(:top_right),
  }
}

// The weighted corners form a parallelogram.
spec fn balances(weights: Weights, shape: Shape) -> Bool {
  shape.top_left.ray().times(weights.a).plus(shape.bottom_right.ray().times(weights.c))
    == shape.top_right.ray().times(weights.b).plus(shape.bottom_left.ray().times(weights.d))
}

// Only multiples of the turns balance.
proof fn balance_is_unique(weights: Weights, shape: Shape) {
  require balances(weights, shape)
  claim weights.b * turns(shape).a == weights.a * turns(shape).b
  claim weights.c * turns(shape).a == weights.a * turns(shape).c
  claim weights.d * turns(shape).a == weights.a * turns(shape).d
}

spec fn mix(shares: Shares, a: Ray, b: Ray, c: Ray, d: Ray) -> Ray {
  opaque
  a.times(shares.top_left)
    .plus(b.times(shares.top_right))
    .plus(c.times(shares.bottom_right))
    .plus(d.times(shares.bottom_left))
}

spec fn weighted_mix(shares: Shares, weights: Weights, shape: Shape) -> Ray {
  mix(
    shares,
    shape.top_left.ray().times(weights.a),
    shape.top_right.ray().times(weights.b),
    shape.bottom_right.ray().times(weights.c),
    shape.bottom_left.ray().times(weights.d),
  )
}

proof fn blend_is_a_mix(shares: Shares, shape: Shape) {
  claim blend(shares, shape) == weighted_mix(shares, turns(shape), shape)
}

proof fn parallelogram_mix(sketch: Sketch, point: Point, a: Ray, b: Ray, c: Ray, d: Ray) {
  require a.plus(c) == b.plus(d)
  claim mix(shares_at(sketch, point), a, b, c, d)
    == parallelogram(sketch, a, b, d).apply(point.x.units, point.y.units)
}

pub proof fn formula_is_a_blend(sketch: Sketch, shape: Shape, point: Point) {
  claim formula(sketch, shape).apply(point.x.units, point.y.units)
    == blend(shares_at(sketch, point), shape)

  // This is why the program weighs the corners by their turns.
  prove balances(turns(shape), shape)

  blend_is_a_mix(shares_at(sketch, point), shape)
  parallelogram_mix(
    sketch,
    point,
    shape.top_left.ray().times(turns(shape).a),
    shape.top_right.ray().times(turns(shape).b),
    shape.bottom_right.ray().times(turns(shape).c),
    shape.bottom_left.ray().times(turns(shape).d),
  )
}

proof fn matrix_mixes_its_corners(matrix: Matrix, sketch: Sketch, point: Point) {
  spec width = sketch.width.units
  spec height = sketch.height.units
  claim matrix.apply(point.x.units, point.y.units).times(width * height) == mix(
    shares_at(sketch, point),
    matrix.apply(0, 0),
    matrix.apply(width, 0),
    matrix.apply(width, height),
    matrix.apply(0, height),
  )
}

proof fn mix_scales(shares: Shares, weights: Weights, shape: Shape, factor: Int) {
  claim weighted_mix(shares, weights, shape).times(factor) == weighted_mix(
    shares,
    Weights {
      a: weights.a * factor,
      b: weights.b * factor,
      c: weights.c * factor,
      d: weights.d * factor,
    },
    shape,
  )
}

proof fn times_twice(ray: Ray, first: Int, second: Int) {
  claim ray.times(first).times(second) == ray.times(first * second)
}

// Two factors that make a matrix's ray equal to the blend, which shows that they're one position.
pub spec fn common_factors(
  matrix: Matrix,
  sketch: Sketch,
  shape: Shape,
  point: Point,
) -> (Int, Int) {
  opaque

  require matrix.fits(sketch, shape), shape.turn(:bottom_right) != 0
  claim result.0 != 0, result.1 != 0
  claim matrix.apply(point.x.units, point.y.units).times(result.0)
    == blend(shares_at(sketch, point), shape).times(result.1)

  width = sketch.width.units
  height = sketch.height.units
  shares = shares_at(sketch, point)
  weights = Weights {
    a: matrix.apply(0, 0).weight,
    b: matrix.apply(width, 0).weight,
    c: matrix.apply(width, height).weight,
    d: matrix.apply(0, height).weight,
  }

  proof {
    prove matrix.apply(0, 0) == shape.top_left.ray().times(weights.a)
    prove matrix.apply(width, 0) == shape.top_right.ray().times(weights.b)
    prove matrix.apply(width, height) == shape.bottom_right.ray().times(weights.c)
    prove matrix.apply(0, height) == shape.bottom_left.ray().times(weights.d)
    balance_is_unique(weights, shape)
    matrix_mixes_its_corners(matrix, sketch, point)
    blend_is_a_mix(shares, shape)
    mix_scales(shares, weights, shape, turns(shape).a)
    mix_scales(shares, turns(shape), shape, weights.a)
    prove weighted_mix(shares, weights, shape).times(turns(shape).a)
      == blend(shares, shape).times(weights.a)
    times_twice(matrix.apply(point.x.units, point.y.units), width * height, turns(shape).a)
    prove width * height > 0
  }

  (width * height * turns(shape).a, weights.a)
}

proof fn parallelogram_corners(sketch: Sketch, a: Ray, b: Ray, c: Ray, d: Ray) {
  spec width = sketch.width.units
  spec height = sketch.height.units
  spec matrix = parallelogram(sketch, a, b, d)

  require a.plus(c) == b.plus(d)

  claim matrix.apply(0, 0) == a.times(width * height)
  claim matrix.apply(width, 0) == b.times(width * height)
  claim matrix.apply(width, height) == c.times(width * height)
  claim matrix.apply(0, height) == d.times(width * height)
}

proof fn multiple_is_at(spot: Spot, first: Int, second: Int) {
  require first != 0, second != 0
  claim spot.ray().times(first).times(second).is_at(spot)
}

pub proof fn formula_fits(sketch: Sketch, shape: Shape, winding: Int) {
  require shape.winds(winding)
  claim formula(sketch, shape).fits(sketch, shape)

  weights = turns(shape)
  size = sketch.width.units * sketch.height.units
  parallelogram_corners(
    sketch,
    shape.top_left.ray().times(weights.a),
    shape.top_right.ray().times(weights.b),
    shape.bottom_right.ray().times(weights.c),
    shape.bottom_left.ray().times(weights.d),
  )
  multiple_is_at(shape.top_left, weights.a, size)
  multiple_is_at(shape.top_right, weights.b, size)
  multiple_is_at(shape.bottom_left, weights.d, size)  // The fourth corner follows from these three.
}

pub proof fn any_fit_rounds_alike(
  matrix: Matrix,
  sketch: Sketch,
  shape: Shape,
  point: Point,
  spot: Spot,
  step: Int,
) {
  spec ray = matrix.apply(point.x.units, point.y.units)

  require matrix.fits(sketch, shape), shape.turn(:bottom_right) != 0

  claim ray.rounds_to(spot, step)
    == formula(sketch, shape).apply(point.x.units, point.y.units).rounds_to(spot, step)
  claim ray.ties_to_even(spot, step)
    == formula(sketch, shape).apply(point.x.units, point.y.units).ties_to_even(spot, step)

  factors = common_factors(matrix, sketch, shape, point)
  formula_is_a_blend(sketch, shape, point)
  rounding_ignores_a_factor(ray, factors.0, spot, step)
  rounding_ignores_a_factor(blend(shares_at(sketch, point), shape), factors.1, spot, step)
  ties_ignore_a_factor(ray, factors.0, spot, step)  // Both rays are multiples of one.
  ties_ignore_a_factor(blend(shares_at(sketch, point), shape), factors.1, spot, step)
}

proof fn ties_ignore_a_factor(ray: Ray, factor: Int, spot: Spot, step: Int) {
  require factor != 0
  claim ray.times(factor).ties_to_even(spot, step) == ray.ties_to_even(spot, step)
}

proof fn rounding_ignores_a_factor(ray: Ray, factor: Int, spot: Spot, step: Int) {
  require factor != 0
  claim ray.times(factor).rounds_to(spot, step) == ray.rounds_to(spot, step)

  offset = ray.offset_from(spot)
  limit = step * max(ray.weight, -ray.weight)
  prove step * max(ray.weight * factor, -(ray.weight * factor)) == limit * max(factor, -factor)

  range_scales(2 * offset.x, limit, factor)
  range_scales(2 * offset.y, limit, factor)  // The same argument serves for x and for y.
}

proof fn range_scales(n: Int, limit: Int, factor: Int) {
  spec wider = limit * max(factor, -factor)

  require factor != 0

  claim (-wider <= n * factor <= wider) == (-limit <= n <= limit)
}
