// Facts about products and squares of whole numbers, which the other proofs share.

pub spec fn square_of(n: Int) -> Int { n * n }

pub proof fn product_is_positive(a: Int, b: Int) {
  require a > 0, b > 0
  claim a * b > 0
}

pub proof fn order_scales(a: Int, b: Int, factor: Int) {
  require factor > 0
  claim (a * factor <= b * factor) == (a <= b), (b * factor <= a * factor) == (b <= a)
}

pub proof fn min_scales(a: Int, b: Int, factor: Int) {
  require factor > 0
  claim min(a * factor, b * factor) == min(a, b) * factor
  claim max(a * factor, b * factor) == max(a, b) * factor
}

pub proof fn products_keep_order(a: Int, b: Int, c: Int, d: Int) {
  require 0 <= a <= b, 0 <= c <= d
  claim 0 <= a * c <= b * d
}

pub proof fn squares_keep_order(a: Int, b: Int) {
  require 0 <= a <= b
  claim a * a <= b * b
}

pub proof fn roots_keep_order(a: Int, b: Int) {
  require b >= 0, a * a <= b * b
  claim -b <= a <= b
}

// If a/p <= b/q and b/q <= c/r, then a/p <= c/r.
pub proof fn fractions_keep_order(a: Int, p: Int, b: Int, q: Int, c: Int, r: Int) {
  require p > 0, q > 0, r > 0
  claim if a * q <= b * p and b * r <= c * q { a * r <= c * p }
}
