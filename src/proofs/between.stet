// Why the 256 extremes cover every outline between them.
//
// Turns and marks are both blends of the four corners. A blend is linear in any one corner, since a
// corner's weight is the area of the other three. So one corner at a time can be pushed to a corner
// of its square, without lowering the blend's component in a chosen direction.
import /src/geometry { Corner }
import /src/ideal { Ray, Shape, Spot, area, has_sign }

// How much of each corner goes into a blend.
pub spec data Shares {
  top_left: Int = 0,
  top_right: Int = 0,
  bottom_right: Int = 0,
  bottom_left: Int = 0,
}

pub spec fn blend(shares: Shares, shape: Shape) -> Ray {
  opaque
  shape.top_left.ray()
    .times(shares.top_left * shape.turn(:bottom_right))
    .plus(shape.top_right.ray().times(shares.top_right * shape.turn(:bottom_left)))
    .plus(shape.bottom_right.ray().times(shares.bottom_right * shape.turn(:top_left)))
    .plus(shape.bottom_left.ray().times(shares.bottom_left * shape.turn(:top_right)))
}

pub spec fn dot(a: Ray, b: Ray) -> Int { a.x * b.x + a.y * b.y + a.weight * b.weight }

pub spec fn score(probe: Ray, shares: Shares, shape: Shape) -> Int {
  opaque
  dot(probe, blend(shares, shape))
}

spec fn moved(shape: Shape, corner: Corner, spot: Spot) -> Shape {
  match corner {
    :top_left => Shape { ..shape, top_left: spot }
    :top_right => Shape { ..shape, top_right: spot }
    :bottom_right => Shape { ..shape, bottom_right: spot }
    :bottom_left => Shape { ..shape, bottom_left: spot }
  }
}

spec fn Shares.at(self, corner: Corner) -> Int {
  match corner {
    :top_left => @top_left
    :top_right => @top_right
    :bottom_right => @bottom_right
    :bottom_left => @bottom_left
  }
}

// The part of the score that each corner brings, for each unit of its weight.
spec fn worth(probe: Ray, shares: Shares, shape: Shape, corner: Corner) -> Int {
  shares.at(corner) * dot(probe, shape.at(corner).ray())
}

proof fn score_is_a_sum(probe: Ray, shares: Shares, shape: Shape) {
  claim score(probe, shares, shape)
    == worth(probe, shares, shape, :top_left) * shape.turn(:bottom_right)
      + worth(probe, shares, shape, :top_right) * shape.turn(:bottom_left)
      + worth(probe, shares, shape, :bottom_right) * shape.turn(:top_left)
      + worth(probe, shares, shape, :bottom_left) * shape.turn(:top_right)
}

// What stays fixed while one corner moves: the other three in order, and their worths.
spec data Rest { b: Spot, c: Spot, d: Spot, worth_b: Int, worth_c: Int, worth_d: Int }

spec fn rest_of(probe: Ray, shares: Shares, shape: Shape, corner: Corner) -> Rest {
  Rest {
    b: shape.at(corner.next),
    c: shape.at(corner.opposite),
    d: shape.at(corner.previous),
    worth_b: worth(probe, shares, shape, corner.next),
    worth_c: worth(probe, shares, shape, corner.opposite),
    worth_d: worth(probe, shares, shape, corner.previous),
  }
}

// The score if the moving corner is at `a`.
spec fn Rest.score(self, probe: Ray, share: Int, a: Spot) -> Int {
  opaque
  share * dot(probe, a.ray()) * area(@b, @c, @d)
    + @worth_b * area(@c, @d, a)
    + @worth_c * area(@d, a, @b)
    + @worth_d * area(a, @b, @c)
}

// How fast the score grows as the corner moves in x and in y.
spec fn Rest.slope(self, probe: Ray, share: Int) -> Spot {
  opaque
  own = share * area(@b, @c, @d)
  Spot {
    x: own * probe.x
      + @worth_b * (@c.y - @d.y)
      + @worth_c * (@b.y - @d.y)
      + @worth_d * (@b.y - @c.y),
    y: own * probe.y
      + @worth_b * (@d.x - @c.x)
      + @worth_c * (@d.x - @b.x)
      + @worth_d * (@c.x - @b.x),
  }
}

proof fn score_is_linear(rest: Rest, probe: Ray, share: Int, from: Spot, to: Spot) {
  spec rate = rest.slope(probe, share)
  claim rest.score(probe, share, to) - rest.score(probe, share, from)
    == rate.x * (to.x - from.x) + rate.y * (to.y - from.y)
}

proof fn score_after_moving(probe: Ray, shares: Shares, shape: Shape, corner: Corner, spot: Spot) {
  claim score(probe, shares, moved(shape, corner, spot))
    == rest_of(probe, shares, shape, corner).score(probe, shares.at(corner), spot)

  score_is_a_sum(probe, shares, moved(shape, corner, spot))
}

// The digit that pushes a corner uphill.
spec fn uphill(
  probe: Ray,
  shares: Shares,
  shape: Shape,
  corner: Corner,
  center: Spot,
  tolerance: Int,
) -> Int {
  opaque

  require shape.at(corner).is_near(center, tolerance)
  claim 0 <= result < 4
  claim score(probe, shares, moved(shape, corner, center.pushed(tolerance, result)))
    >= score(probe, shares, shape)

  rest = rest_of(probe, shares, shape, corner)
  rate = rest.slope(probe, shares.at(corner))
  digit = (if rate.x >= 0 { 1 } else { 0 }) + (if rate.y >= 0 { 2 } else { 0 })
  spot = center.pushed(tolerance, digit)
  proof score_is_linear(rest, probe, shares.at(corner), shape.at(corner), spot)
  proof score_after_moving(probe, shares, shape, corner, spot)
  proof score_after_moving(probe, shares, shape, corner, shape.at(corner))
  prove moved(shape, corner, shape.at(corner)) == shape
  prove rate.x * (spot.x - shape.at(corner).x) >= 0
  prove rate.y * (spot.y - shape.at(corner).y) >= 0
  digit
}

// The index of an extreme that scores at least as much as `truth`.
pub spec fn worse_extreme(
  probe: Ray,
  shares: Shares,
  truth: Shape,
  center: Shape,
  tolerance: Int,
) -> Int {
  opaque

  require truth.is_near(center, tolerance)
  claim 0 <= result < 256
  claim score(probe, shares, center.extreme(tolerance, result)) >= score(probe, shares, truth)

  a = uphill(probe, shares, truth, :top_left, center.top_left, tolerance)
  first = moved(truth, :top_left, center.top_left.pushed(tolerance, a))
  b = uphill(probe, shares, first, :top_right, center.top_right, tolerance)
  second = moved(first, :top_right, center.top_right.pushed(tolerance, b))
  c = uphill(probe, shares, second, :bottom_right, center.bottom_right, tolerance)
  third = moved(second, :bottom_right, center.bottom_right.pushed(tolerance, c))
  d = uphill(probe, shares, third, :bottom_left, center.bottom_left, tolerance)
  fourth = moved(third, :bottom_left, center.bottom_left.pushed(tolerance, d))

  index = a + 4 * b + 16 * c + 64 * d
  prove index % 4 == a, index / 4 % 4 == b, index / 16 % 4 == c, index / 64 == d
  prove center.extreme(tolerance, index) == fourth
  index
}

// Changing the unit doesn't change which outlines are extremes.
pub proof fn extreme_scales(center: Shape, tolerance: Int, index: Int, scale: Int) {
  claim center.scaled(scale).extreme(tolerance * scale, index)
    == center.extreme(tolerance, index).scaled(scale)
}

pub proof fn turn_scales(shape: Shape, corner: Corner, scale: Int) {
  claim shape.scaled(scale).turn(corner) == shape.turn(corner) * (scale * scale)
}

// The shares whose blend has this corner's turn as its weight.
spec fn only_turn(corner: Corner) -> Shares {
  match corner {
    :top_left => Shares { bottom_right: 1 }
    :top_right => Shares { bottom_left: 1 }
    :bottom_right => Shares { top_left: 1 }
    :bottom_left => Shares { top_right: 1 }
  }
}

proof fn turn_is_a_score(shape: Shape, corner: Corner, factor: Int) {
  claim score(Ray { x: 0, y: 0, weight: factor }, only_turn(corner), shape)
    == factor * shape.turn(corner)
}

pub proof fn turn_keeps_its_sign(
  truth: Shape,
  center: Shape,
  tolerance: Int,
  scale: Int,
  winding: Int,
  corner: Corner,
) {
  require scale > 0, truth.is_near(center.scaled(scale), tolerance * scale)
  require center.is_usable(tolerance, winding)
  claim has_sign(truth.turn(corner), winding)

  probe = Ray { x: 0, y: 0, weight: -winding }
  index = worse_extreme(probe, only_turn(corner), truth, center.scaled(scale), tolerance * scale)
  extreme = center.extreme(tolerance, index)
  extreme_scales(center, tolerance, index, scale)
  turn_scales(extreme, corner, scale)
  turn_is_a_score(truth, corner, -winding)
  turn_is_a_score(extreme.scaled(scale), corner, -winding)
  prove has_sign(extreme.turn(corner), winding)
  prove has_sign(extreme.scaled(scale).turn(corner), winding)
}

// A sum of multiples of the turns is a score too.
pub proof fn turns_keep_their_order(
  truth: Shape,
  center: Shape,
  tolerance: Int,
  scale: Int,
  first: (Corner, Int),
  second: (Corner, Int),
) {
  require scale > 0, truth.is_near(center.scaled(scale), tolerance * scale), first.0 != second.0
  require every index in 0..256 {
    turn_sum(center.extreme(tolerance, index), first, second) <= 0
  }

  claim turn_sum(truth, first, second) <= 0

  probe = Ray { x: 0, y: 0, weight: 1 }
  shares = two_turns(first, second)
  index = worse_extreme(probe, shares, truth, center.scaled(scale), tolerance * scale)
  extreme = center.extreme(tolerance, index)
  extreme_scales(center, tolerance, index, scale)
  turn_sum_is_a_score(truth, first, second)
  turn_sum_scales(extreme, first, second, scale)
}

pub spec fn turn_sum(shape: Shape, first: (Corner, Int), second: (Corner, Int)) -> Int {
  opaque
  first.1 * shape.turn(first.0) + second.1 * shape.turn(second.0)
}

spec fn two_turns(first: (Corner, Int), second: (Corner, Int)) -> Shares {
  Shares {
    top_left: factor_of(:bottom_right, first, second),
    top_right: factor_of(:bottom_left, first, second),
    bottom_right: factor_of(:top_left, first, second),
    bottom_left: factor_of(:top_right, first, second),
  }
}

spec fn factor_of(corner: Corner, first: (Corner, Int), second: (Corner, Int)) -> Int {
  if corner == first.0 { first.1 } else if corner == second.0 { second.1 } else { 0 }
}

proof fn turn_sum_is_a_score(shape: Shape, first: (Corner, Int), second: (Corner, Int)) {
  require first.0 != second.0
  claim score(Ray { x: 0, y: 0, weight: 1 }, two_turns(first, second), shape)
    == turn_sum(shape, first, second)
}

proof fn turn_sum_scales(shape: Shape, first: (Corner, Int), second: (Corner, Int), scale: Int) {
  claim turn_sum(shape.scaled(scale), first, second)
    == turn_sum(shape, first, second) * (scale * scale)

  turn_scales(shape, second.0, scale)
}
