// The least and the most area that a triangle can have within the tolerance.
import /src/edge_ideal { Trio, heron }
import ./algebra { min_scales, product_is_positive, square_of, squares_keep_order }

// The squares of a triangle's three lengths.
pub spec data SquaredTrio { a: Int, b: Int, c: Int }

// Each of the three squares is between its `low` and its `high`.
pub spec data Limits { low: SquaredTrio, high: SquaredTrio }

pub spec fn limits_of(trio: Trio, tolerance: Int) -> Limits {
  Limits { low: squares(trio, -tolerance), high: squares(trio, tolerance) }
}

spec fn squares(trio: Trio, change: Int) -> SquaredTrio {
  SquaredTrio {
    a: square_of(trio.a + change),
    b: square_of(trio.b + change),
    c: square_of(trio.c + change),
  }
}

pub spec fn Limits.least(self) -> Int { min(@least_with(@low.a), @least_with(@high.a)) }

pub spec fn Limits.least_with(self, x: Int) -> Int {
  min(
    min(heron(x, @low.b, @low.c), heron(x, @low.b, @high.c)),
    min(heron(x, @high.b, @low.c), heron(x, @high.b, @high.c)),
  )
}

pub spec fn Limits.most(self) -> Int {
  heron(
    max(@low.a, min(@high.a, @high.b + @high.c)),
    max(@low.b, min(@high.b, @high.c + @high.a)),
    max(@low.c, min(@high.c, @high.a + @high.b)),
  )
}

pub proof fn triangle_has_area(a: Int, b: Int, c: Int) {
  require a + b > c, b + c > a, c + a > b
  claim heron(a * a, b * b, c * c) > 0

  // Heron's formula is the product of these two.
  outer = (a + b + c) * (a + b - c)
  inner = (b + c - a) * (c + a - b)
  product_is_positive(outer, inner)
}

pub proof fn areas_are_positive(trio: Trio, tolerance: Int) {
  require tolerance >= 0, trio.is_firm(tolerance)
  claim trio.heron() > 0,
    limits_of(trio, tolerance).least() > 0,
    limits_of(trio, tolerance).most() > 0
  claim limits_of(trio, tolerance).least() <= limits_of(trio, tolerance).most()

  t = tolerance
  triangle_has_area(trio.a - t, trio.b - t, trio.c - t)
  triangle_has_area(trio.a - t, trio.b - t, trio.c + t)
  triangle_has_area(trio.a - t, trio.b + t, trio.c - t)
  triangle_has_area(trio.a - t, trio.b + t, trio.c + t)
  triangle_has_area(trio.a + t, trio.b - t, trio.c - t)
  triangle_has_area(trio.a + t, trio.b - t, trio.c + t)
  triangle_has_area(trio.a + t, trio.b + t, trio.c - t)
  triangle_has_area(trio.a + t, trio.b + t, trio.c + t)
  most_is_most(limits_of(trio, t), squares(trio, t))
}

pub spec fn Limits.has(self, point: SquaredTrio) -> Bool {
  0 <= @low.a <= point.a <= @high.a
    and 0 <= @low.b <= point.b <= @high.b
    and 0 <= @low.c <= point.c <= @high.c
}

spec fn is_acute(squares: SquaredTrio) -> Bool {
  squares.a <= squares.b + squares.c
    and squares.b <= squares.c + squares.a
    and squares.c <= squares.a + squares.b
}

proof fn acute_area_grows(small: SquaredTrio, large: SquaredTrio) {
  require is_acute(small), is_acute(large)
  require small.a <= large.a, small.b <= large.b, small.c <= large.c
  claim heron(small.a, small.b, small.c) <= heron(large.a, large.b, large.c)
}

proof fn heron_by_cosines(x: Int, y: Int, z: Int) {
  claim heron(x, y, z) == 4 * (x * y) - square_of(z - x - y)
  claim heron(x, y, z) == heron(y, z, x), heron(x, y, z) == heron(z, x, y)
}

// The angle across from `c` can be a right angle or more while the other two are at their longest.
proof fn obtuse_is_most(limits: Limits, point: SquaredTrio) {
  spec best = max(limits.low.c, limits.high.a + limits.high.b)

  require limits.has(point)

  claim heron(point.a, point.b, point.c) <= heron(limits.high.a, limits.high.b, best)

  heron_by_cosines(point.a, point.b, point.c)
  mul_monotonic(point.a, limits.high.a, point.b)
}

spec fn turned(point: SquaredTrio) -> SquaredTrio {
  SquaredTrio { a: point.b, b: point.c, c: point.a }
}

// Closing an obtuse angle to a right angle adds to the area.
proof fn right_angle_adds_area(x: Int, y: Int, z: Int) {
  claim heron(x, y, z) <= heron(x, y, x + y)
  claim heron(x, y, z) <= heron(x, z + x, z)
  claim heron(x, y, z) <= heron(y + z, y, z)

  prove heron(x, y, x + y) - heron(x, y, z) == square_of(z - x - y)
}

proof fn most_is_most(limits: Limits, point: SquaredTrio) {
  require limits.has(point)
  claim heron(point.a, point.b, point.c) <= limits.most()

  high = limits.high
  if is_acute(high) {
    closed = SquaredTrio {
      a: min(point.a, point.b + point.c),
      b: min(point.b, point.c + point.a),
      c: min(point.c, point.a + point.b),
    }

    right_angle_adds_area(point.a, point.b, point.c)
    acute_area_grows(closed, high)
  } else if high.c > high.a + high.b {
    obtuse_is_most(limits, point)  // The other two cases are this one, turned.
  } else if high.a > high.b + high.c {
    obtuse_is_most(Limits { low: turned(limits.low), high: turned(high) }, turned(point))
  } else {
    obtuse_is_most(
      Limits { low: turned(turned(limits.low)), high: turned(turned(high)) },
      turned(turned(point)),
    )
  }
}

// As one square grows, Heron's formula follows a parabola that opens downward.
proof fn least_is_at_an_end(low: Int, middle: Int, high: Int, y: Int, z: Int) {
  require low <= middle <= high
  claim heron(middle, y, z) >= min(heron(low, y, z), heron(high, y, z))
  claim heron(z, middle, y) >= min(heron(z, low, y), heron(z, high, y))
  claim heron(y, z, middle) >= min(heron(y, z, low), heron(y, z, high))

  heron_by_cosines(y, z, low)
  heron_by_cosines(y, z, middle)
  heron_by_cosines(y, z, high)
  if middle <= y + z {
    squares_keep_order(y + z - middle, y + z - low)
  } else {
    squares_keep_order(middle - y - z, high - y - z)
  }
}

proof fn least_with_is_least(limits: Limits, point: SquaredTrio, x: Int) {
  require limits.has(point)
  claim limits.least_with(x) <= heron(x, point.b, point.c)

  least_is_at_an_end(limits.low.b, point.b, limits.high.b, point.c, x)
  least_is_at_an_end(limits.low.c, point.c, limits.high.c, x, limits.low.b)
  least_is_at_an_end(limits.low.c, point.c, limits.high.c, x, limits.high.b)
}

proof fn least_is_least(limits: Limits, point: SquaredTrio) {
  require limits.has(point)
  claim limits.least() <= heron(point.a, point.b, point.c)

  least_is_at_an_end(limits.low.a, point.a, limits.high.a, point.b, point.c)
  least_with_is_least(limits, point, limits.low.a)
  least_with_is_least(limits, point, limits.high.a)  // Either end may give the least.
}

spec fn times(point: SquaredTrio, factor: Int) -> SquaredTrio {
  SquaredTrio { a: point.a * factor, b: point.b * factor, c: point.c * factor }
}

pub spec fn Limits.times(self, factor: Int) -> Limits {
  Limits { low: times(@low, factor), high: times(@high, factor) }
}

proof fn heron_scales(x: Int, y: Int, z: Int, factor: Int) {
  claim heron(x * factor, y * factor, z * factor) == heron(x, y, z) * (factor * factor)
}

proof fn least_with_scales(limits: Limits, x: Int, factor: Int) {
  require factor > 0
  claim limits.times(factor).least_with(x * factor) == limits.least_with(x) * (factor * factor)

  Limits { low, high } = limits
  heron_scales(x, low.b, low.c, factor)
  heron_scales(x, low.b, high.c, factor)
  heron_scales(x, high.b, low.c, factor)
  heron_scales(x, high.b, high.c, factor)
  min_scales(heron(x, low.b, low.c), heron(x, low.b, high.c), factor * factor)
  min_scales(heron(x, high.b, low.c), heron(x, high.b, high.c), factor * factor)
}

proof fn best_scales(low: Int, high: Int, a: Int, b: Int, factor: Int) {
  require factor > 0
  claim max(low * factor, min(high * factor, a * factor + b * factor))
    == max(low, min(high, a + b)) * factor
}

proof fn most_scales(limits: Limits, factor: Int) {
  require factor > 0
  claim limits.times(factor).most() == limits.most() * (factor * factor)

  Limits { low, high } = limits
  best_scales(low.a, high.a, high.b, high.c, factor)
  best_scales(low.b, high.b, high.c, high.a, factor)
  best_scales(low.c, high.c, high.a, high.b, factor)
  heron_scales(
    max(low.a, min(high.a, high.b + high.c)),
    max(low.b, min(high.b, high.c + high.a)),
    max(low.c, min(high.c, high.a + high.b)),
    factor,
  )
}

// `point` has the squares of a true triangle's lengths, which are `factor` times too large.
pub proof fn area_is_between(limits: Limits, point: SquaredTrio, factor: Int) {
  require factor > 0, limits.times(factor).has(point)
  claim limits.least() * (factor * factor)
    <= heron(point.a, point.b, point.c)
    <= limits.most() * (factor * factor)

  least_is_least(limits.times(factor), point)
  most_is_most(limits.times(factor), point)
  least_with_scales(limits, limits.low.a, factor)
  least_with_scales(limits, limits.high.a, factor)
  min_scales(limits.least_with(limits.low.a), limits.least_with(limits.high.a), factor * factor)
  most_scales(limits, factor)
}
