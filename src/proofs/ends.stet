// Why the distances from an edge's two corners add up to its length. They're two shares of one
// square root, and only their squares are whole numbers.
import /src/edge_ideal { Segment, Surd }
import ./algebra { products_keep_order, roots_keep_order }

// If x√m <= p√n and y√m <= q√n, then (x + y)√m <= (p + q)√n.
proof fn sums_keep_order(m: Int, x: Int, y: Int, n: Int, p: Int, q: Int) {
  require m >= 0, n >= 0, p >= 0, q >= 0
  require m * x * x <= n * p * p, m * y * y <= n * q * q
  claim m * (x + y) * (x + y) <= n * (p + q) * (p + q)

  products_keep_order(m * x * x, n * p * p, m * y * y, n * q * q)
  roots_keep_order(m * x * y, n * p * q)
}

// The root of `square`, times `part / whole`, as a number of `unit`s.
spec fn share(square: Int, part: Int, whole: Int, unit: Int) -> Surd {
  Surd { square: square * part * part, divisor: (whole * unit) * (whole * unit) }
}

proof fn least_shares_add_up(square: Int, p: Int, q: Int, unit: Int, a: Int, b: Int) {
  require square >= 0, p >= 0, q >= 0, p + q > 0, unit > 0
  require share(square, p, p + q, unit).is_at_least(a), share(square, q, p + q, unit).is_at_least(b)
  claim Surd { square, divisor: unit * unit }.is_at_least(a + b)

  (x, y) = (max(a, 0), max(b, 0))
  sums_keep_order(((p + q) * unit) * ((p + q) * unit), x, y, square, p, q)
  prove Surd { square, divisor: unit * unit }.is_at_least(x + y)
}

proof fn most_shares_add_up(square: Int, p: Int, q: Int, unit: Int, a: Int, b: Int) {
  require square >= 0, p >= 0, q >= 0, p + q > 0, unit > 0
  require share(square, p, p + q, unit).is_at_most(a), share(square, q, p + q, unit).is_at_most(b)
  claim Surd { square, divisor: unit * unit }.is_at_most(a + b)

  sums_keep_order(square, p, q, ((p + q) * unit) * ((p + q) * unit), a, b)
}

// Each distance is rounded by at most a half, so their sum is off by at most 1.
pub proof fn listed_distances_add_up(segment: Segment, position: Int, side: Int, n: Int, m: Int) {
  spec length = Surd { square: segment.squared_length, divisor: 100_000 * 100_000 }

  require segment.is_sound(), 0 <= position <= side, side > 0
  require segment.distance_from(:start, position, side, 100_000).rounds_to(n)
  require segment.distance_from(:end, position, side, 100_000).rounds_to(m)

  claim length.is_at_least(n + m - 1), length.is_at_most(n + m + 1)

  square = 4 * segment.squared_length
  (p, q) = (segment.end_weight * position, segment.start_weight * (side - position))
  prove segment.distance_from(:start, position, side, 100_000).doubled()
    == share(square, p, p + q, 100_000)
  prove segment.distance_from(:end, position, side, 100_000).doubled()
    == share(square, q, p + q, 100_000)
  least_shares_add_up(square, p, q, 100_000, 2 * n - 1, 2 * m - 1)
  most_shares_add_up(square, p, q, 100_000, 2 * n + 1, 2 * m + 1)
}
