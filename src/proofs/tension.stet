// Why lengths that a flat, convex outline fits are never said to disagree.
//
// Take a point on each diagonal, as a weighted average of its two corners. The square of the gap
// between them is a sum of the six squared lengths, which grows with the sides and shrinks with the
// diagonals. It's never negative for a real outline, and it's 0 where a convex one's diagonals
// cross. So the true outline's crossing gives a gap of at most 0 for short sides and long
// diagonals, which takes a falling diagonal that's long enough. And one that was too long even for
// long sides and short diagonals would give a negative gap, and so would the true outline.
import /src/edge_ideal { Tapes }
import /src/ideal { Shape, Spot, squared_distance }
import ./agreement {
  agree, area_product, bulges, flipped, lower_cosine, lower_heron, overshoots, reaches, stretch,
  upper_cosine, upper_heron,
}
import ./algebra {
  order_scales, product_is_positive, roots_keep_order, square_of, squares_keep_order,
}
import ./areas { triangle_has_area }
import ./tapes { Truth, square_is_between }

// For the corners from the top left around to the bottom left.
spec data Weights { a: Int, b: Int, c: Int, d: Int }

spec fn Weights.are_shares(self) -> Bool {
  @a >= 0 and @b >= 0 and @c >= 0 and @d >= 0 and @a + @c == @b + @d
}

spec fn Weights.flipped(self) -> Weights { Weights { ..self, b: @d, d: @b } }

// The squares of the six lengths.
spec data SquaredTapes { top: Int, right: Int, bottom: Int, left: Int, rising: Int, falling: Int }

spec fn gap(w: Weights, squares: SquaredTapes) -> Int {
  opaque
  w.a * w.b * squares.top
    + w.b * w.c * squares.right
    + w.c * w.d * squares.bottom
    + w.d * w.a * squares.left
    - w.b * w.d * squares.rising
    - w.a * w.c * squares.falling
}

spec fn squares_of(tapes: Tapes) -> SquaredTapes { scaled_squares(tapes, 1) }

spec fn scaled_squares(tapes: Tapes, factor: Int) -> SquaredTapes {
  SquaredTapes {
    top: square_of(tapes.top) * factor,
    right: square_of(tapes.right) * factor,
    bottom: square_of(tapes.bottom) * factor,
    left: square_of(tapes.left) * factor,
    rising: square_of(tapes.rising) * factor,
    falling: square_of(tapes.falling) * factor,
  }
}

spec fn true_squares(shape: Shape) -> SquaredTapes {
  SquaredTapes {
    top: squared_distance(shape.top_left, shape.top_right),
    right: squared_distance(shape.top_right, shape.bottom_right),
    bottom: squared_distance(shape.bottom_right, shape.bottom_left),
    left: squared_distance(shape.bottom_left, shape.top_left),
    rising: squared_distance(shape.bottom_left, shape.top_right),
    falling: squared_distance(shape.top_left, shape.bottom_right),
  }
}

spec fn offset(w: Weights, shape: Shape) -> Spot {
  opaque
  Spot {
    x: w.a * shape.top_left.x
      + w.c * shape.bottom_right.x
      - w.b * shape.top_right.x
      - w.d * shape.bottom_left.x,
    y: w.a * shape.top_left.y
      + w.c * shape.bottom_right.y
      - w.b * shape.top_right.y
      - w.d * shape.bottom_left.y,
  }
}

proof fn true_gap_is_a_square(a: Int, b: Int, c: Int, shape: Shape) {
  spec w = Weights { a, b, c, d: a + c - b }
  claim gap(w, true_squares(shape)) == offset(w, shape).squared_length()
}

spec fn crossing(shape: Shape, winding: Int) -> Weights {
  Weights {
    a: winding * shape.turn(:bottom_right),
    b: winding * shape.turn(:bottom_left),
    c: winding * shape.turn(:top_left),
    d: winding * shape.turn(:top_right),
  }
}

proof fn diagonals_cross(shape: Shape, winding: Int) {
  spec w = crossing(shape, winding)
  claim w.a + w.c == w.b + w.d, offset(w, shape) == Spot { x: 0, y: 0 }
}

spec fn is_tighter(a: SquaredTapes, b: SquaredTapes) -> Bool {
  a.top <= b.top
    and a.right <= b.right
    and a.bottom <= b.bottom
    and a.left <= b.left
    and a.rising >= b.rising
    and a.falling >= b.falling
}

proof fn gap_grows(w: Weights, tight: SquaredTapes, loose: SquaredTapes) {
  require w.are_shares(), is_tighter(tight, loose)
  claim gap(w, tight) <= gap(w, loose)
}

proof fn gap_scales(w: Weights, tapes: Tapes, factor: Int) {
  require factor > 0
  claim (gap(w, scaled_squares(tapes, factor)) <= 0) == (gap(w, squares_of(tapes)) <= 0)
  claim (gap(w, scaled_squares(tapes, factor)) >= 0) == (gap(w, squares_of(tapes)) >= 0)

  prove gap(w, scaled_squares(tapes, factor)) == gap(w, squares_of(tapes)) * factor
}

proof fn truth_is_between(tapes: Tapes, tolerance: Int, truth: Truth) {
  spec squares = true_squares(truth.shape)

  require tolerance >= 0, tapes.are_firm(tolerance), truth.fits(tapes, tolerance)

  claim is_tighter(scaled_squares(stretch(tapes, -tolerance), truth.scale * truth.scale), squares)
  claim is_tighter(squares, scaled_squares(stretch(tapes, tolerance), truth.scale * truth.scale))

  square_is_between(squares.top, tapes.top, truth.scale, tolerance)
  square_is_between(squares.right, tapes.right, truth.scale, tolerance)
  square_is_between(squares.bottom, tapes.bottom, truth.scale, tolerance)
  square_is_between(squares.left, tapes.left, truth.scale, tolerance)
  square_is_between(squares.rising, tapes.rising, truth.scale, tolerance)
  square_is_between(squares.falling, tapes.falling, truth.scale, tolerance)
}

// The part of the gap that lies along the hinge.
spec fn gap_along(w: Weights, tapes: Tapes) -> Int {
  w.a * upper_cosine(tapes) + w.c * lower_cosine(tapes) - 2 * square_of(tapes.rising) * w.d
}

// The square of the part that lies across it.
spec fn gap_across(a: Int, c: Int, upper: Int, lower: Int, product: Int) -> Int {
  opaque
  a * a * upper + c * c * lower - 2 * a * c * product
}

proof fn gap_has_two_parts(a: Int, c: Int, d: Int, tapes: Tapes) {
  spec w = Weights { a, b: a + c - d, c, d }
  claim gap(w, squares_of(tapes)) * (4 * square_of(tapes.rising))
    == square_of(gap_along(w, tapes))
      + gap_across(a, c, upper_heron(tapes), lower_heron(tapes), area_product(tapes))
}

proof fn herons_are_sines(tapes: Tapes) {
  require tapes.are_firm(0)
  claim upper_heron(tapes) > 0, lower_heron(tapes) > 0
  claim upper_heron(tapes)
    == square_of(2 * tapes.top * tapes.rising) - square_of(upper_cosine(tapes))
  claim lower_heron(tapes)
    == square_of(2 * tapes.right * tapes.rising) - square_of(lower_cosine(tapes))

  triangle_has_area(tapes.top, tapes.rising, tapes.left)
}

proof fn no_gap_across_takes_a_large_product(a: Int, c: Int, upper: Int, lower: Int, product: Int) {
  require a > 0, c > 0, upper > 0, lower > 0, gap_across(a, c, upper, lower, product) <= 0
  claim product >= 0, product * product >= upper * lower

  mul_monotonic(gap_across(a, c, upper, lower, product), 0, upper)
}

// This is more than 0 if the falling diagonal is shorter than the top and right edges together.
spec fn slack(tapes: Tapes) -> Int {
  square_of(tapes.top + tapes.right) - square_of(tapes.falling)
}

proof fn gap_from_the_top_right(a: Int, c: Int, d: Int, tapes: Tapes) {
  claim gap(Weights { a, b: a + c - d, c, d }, squares_of(tapes))
    == square_of(a * tapes.top - c * tapes.right)
      + a * c * slack(tapes)
      - d * (a * upper_cosine(tapes) + c * lower_cosine(tapes))
      + square_of(d * tapes.rising)
}

// `u` and `v` are the cosine terms for a corner that doesn't bulge.
proof fn dent_pulls_little(a: Int, c: Int, top: Int, right: Int, rising: Int, u: Int, v: Int) {
  spec lean = a * top - c * right

  require c > 0, top > 0, u * right + v * top <= 0, -(2 * top * rising) <= u <= 2 * top * rising

  claim a * u + c * v <= 2 * rising * max(lean, -lean)

  mul_monotonic(if lean >= 0 { u } else { -u }, 2 * top * rising, max(lean, -lean))
}

proof fn pull_is_outweighed(pull: Int, lean: Int, d: Int, rising: Int) {
  require d >= 0, pull <= 2 * rising * max(lean, -lean)
  claim square_of(lean) - d * pull + square_of(d * rising) >= 0
}

proof fn no_gap_takes_a_bulge(w: Weights, tapes: Tapes) {
  require w.are_shares(), w.a > 0, w.c > 0, tapes.are_firm(0), gap(w, squares_of(tapes)) <= 0
  claim bulges(tapes)

  (u, v) = (upper_cosine(tapes), lower_cosine(tapes))
  if not bulges(tapes) {
    herons_are_sines(tapes)
    roots_keep_order(u, 2 * tapes.top * tapes.rising)
    dent_pulls_little(w.a, w.c, tapes.top, tapes.right, tapes.rising, u, v)
    pull_is_outweighed(w.a * u + w.c * v, w.a * tapes.top - w.c * tapes.right, w.d, tapes.rising)
    slack_is_positive(tapes)
    gap_from_the_top_right(w.a, w.c, w.d, tapes)
  }
}

proof fn slack_is_positive(tapes: Tapes) {
  require tapes.are_firm(0)
  claim slack(tapes) > 0
}

proof fn no_gap_reaches(w: Weights, tapes: Tapes) {
  require w.are_shares(), w.a > 0, w.c > 0, tapes.are_firm(0), gap(w, squares_of(tapes)) <= 0
  claim reaches(tapes)

  no_gap_takes_a_bulge(w, tapes)
  no_gap_takes_a_bulge(w.flipped(), flipped(tapes))
  herons_are_sines(tapes)
  gap_has_two_parts(w.a, w.c, w.d, tapes)
  no_gap_across_takes_a_large_product(
    w.a,
    w.c,
    upper_heron(tapes),
    lower_heron(tapes),
    area_product(tapes),
  )
}

// The bottom-left corner's weight at the point of the hinge where the gap is least.
spec fn foot(tapes: Tapes) -> Int {
  opaque
  area_product(tapes) * upper_cosine(tapes) + upper_heron(tapes) * lower_cosine(tapes)
}

proof fn foot_by_the_slack(tapes: Tapes) {
  claim foot(tapes)
    == 2 * square_of(tapes.rising) * (
      2 * tapes.top * (upper_cosine(tapes) * tapes.right + lower_cosine(tapes) * tapes.top)
        - upper_cosine(tapes) * slack(tapes)
    )
}

proof fn sines_follow_cosines(tapes: Tapes) {
  spec u = upper_cosine(tapes)
  spec v = lower_cosine(tapes)

  require tapes.are_firm(0)

  claim lower_heron(tapes) * (u * u) - upper_heron(tapes) * (v * v)
    == 4 * square_of(tapes.rising) * (square_of(u * tapes.right) - square_of(v * tapes.top))

  herons_are_sines(tapes)
}

proof fn larger_term_decides(product: Int, upper: Int, lower: Int, u: Int, v: Int) {
  require product >= 0,
    upper > 0,
    u >= 0,
    product * product >= upper * lower,
    lower * (u * u) >= upper * (v * v)
  claim product * u + upper * v >= 0

  mul_monotonic(upper * (v * v), lower * (u * u), upper)
}

proof fn foot_is_on_the_hinge(tapes: Tapes) {
  spec product = area_product(tapes)

  require tapes.are_firm(0), bulges(tapes)
  require product >= 0, product * product >= upper_heron(tapes) * lower_heron(tapes)

  claim foot(tapes) >= 0

  (u, v) = (upper_cosine(tapes), lower_cosine(tapes))
  herons_are_sines(tapes)
  if u < 0 {
    foot_by_the_slack(tapes)
    slack_is_positive(tapes)
    product_is_positive(2 * tapes.top, u * tapes.right + v * tapes.top)
  } else if v < 0 {
    sines_follow_cosines(tapes)
    squares_keep_order(-(v * tapes.top), u * tapes.right)
    larger_term_decides(product, upper_heron(tapes), lower_heron(tapes), u, v)
  }
}

proof fn flipping_keeps_the_areas(tapes: Tapes) {
  claim upper_heron(flipped(tapes)) == upper_heron(tapes),
    lower_heron(flipped(tapes)) == lower_heron(tapes)
  claim area_product(flipped(tapes)) == area_product(tapes)
  claim upper_cosine(flipped(tapes)) == 2 * square_of(tapes.rising) - upper_cosine(tapes)
  claim lower_cosine(flipped(tapes)) == 2 * square_of(tapes.rising) - lower_cosine(tapes)
}

proof fn large_product_leaves_a_negative_gap(upper: Int, lower: Int, product: Int, unit: Int) {
  require upper > 0, unit > 0, product * product > upper * lower
  claim gap_across(product * unit, upper * unit, upper, lower, product) < 0
}

// Weights whose gap is negative.
spec fn overlap(tapes: Tapes) -> Weights {
  opaque

  require tapes.are_firm(0), overshoots(tapes)
  claim result.are_shares(), gap(result, squares_of(tapes)) < 0

  unit = 2 * square_of(tapes.rising)
  w = Weights {
    a: area_product(tapes) * unit,
    b: foot(flipped(tapes)),
    c: upper_heron(tapes) * unit,
    d: foot(tapes),
  }

  proof {
    prove unit > 0
    herons_are_sines(tapes)
    flipping_keeps_the_areas(tapes)
    foot_is_on_the_hinge(tapes)
    foot_is_on_the_hinge(flipped(tapes))
    mul_nonnegative(area_product(tapes), unit)
    mul_nonnegative(upper_heron(tapes), unit)
    feet_add_up(tapes)
    prove gap_along(w, tapes) == 0
    gap_has_two_parts(w.a, w.c, w.d, tapes)
    large_product_leaves_a_negative_gap(
      upper_heron(tapes),
      lower_heron(tapes),
      area_product(tapes),
      unit,
    )
    order_scales(0, gap(w, squares_of(tapes)), 4 * square_of(tapes.rising))
  }

  w
}

proof fn feet_add_up(tapes: Tapes) {
  spec unit = 2 * square_of(tapes.rising)
  claim foot(tapes) + foot(flipped(tapes)) == area_product(tapes) * unit + upper_heron(tapes) * unit

  flipping_keeps_the_areas(tapes)
}

pub proof fn fitted_lengths_agree(tapes: Tapes, tolerance: Int, truth: Truth) {
  require tolerance >= 0, tapes.are_firm(tolerance), truth.fits(tapes, tolerance)
  claim agree(tapes, tolerance)

  (tight, loose) = (stretch(tapes, -tolerance), stretch(tapes, tolerance))
  truth_is_between(tapes, tolerance, truth)

  crossed = crossing(truth.shape, truth.winding)
  diagonals_cross(truth.shape, truth.winding)
  true_gap_is_a_square(crossed.a, crossed.b, crossed.c, truth.shape)

  // The true gap there is 0, so the tight lengths' is no more.
  gap_grows(crossed, scaled_squares(tight, truth.scale * truth.scale), true_squares(truth.shape))
  gap_scales(crossed, tight, truth.scale * truth.scale)
  no_gap_reaches(crossed, tight)

  if overshoots(loose) {
    w = overlap(loose)
    true_gap_is_a_square(w.a, w.b, w.c, truth.shape)
    gap_grows(w, true_squares(truth.shape), scaled_squares(loose, truth.scale * truth.scale))
    gap_scales(w, loose, truth.scale * truth.scale)
  }
}
