// The terms that the claims are written in. Their numbers are exact and have no limit, and they
// call none of the program's code.
import ./geometry { Corner, Quad, Sketch, Vertex }

pub spec data Spot { x: Int, y: Int }

pub spec data Shape { top_left: Spot, top_right: Spot, bottom_right: Spot, bottom_left: Spot }

pub spec fn spot_of(vertex: Vertex) -> Spot { Spot { x: vertex.x.value(), y: vertex.y.value() } }

pub spec fn shape_of(quad: Quad) -> Shape {
  Shape {
    top_left: spot_of(quad.top_left),
    top_right: spot_of(quad.top_right),
    bottom_right: spot_of(quad.bottom_right),
    bottom_left: spot_of(quad.bottom_left),
  }
}

pub spec fn Shape.at(self, corner: Corner) -> Spot {
  match corner {
    :top_left => @top_left
    :top_right => @top_right
    :bottom_right => @bottom_right
    :bottom_left => @bottom_left
  }
}

// Twice a triangle's signed area, by the shoelace formula.
pub spec fn area(a: Spot, b: Spot, c: Spot) -> Int {
  opaque
  a.x * b.y - b.x * a.y + b.x * c.y - c.x * b.y + c.x * a.y - a.x * c.y
}

pub spec fn Shape.turn(self, corner: Corner) -> Int {
  match corner {
    :top_left => area(@bottom_left, @top_left, @top_right)
    :top_right => area(@top_left, @top_right, @bottom_right)
    :bottom_right => area(@top_right, @bottom_right, @bottom_left)
    :bottom_left => area(@bottom_right, @bottom_left, @top_left)
  }
}

pub spec fn has_sign(n: Int, sign: Int) -> Bool { (sign == 1 and n > 0) or (sign == -1 and n < 0) }

// The shape is convex, with no three corners in line, and goes around the way that `winding` says.
pub spec fn Shape.winds(self, winding: Int) -> Bool {
  has_sign(@turn(:top_left), winding)
    and has_sign(@turn(:top_right), winding)
    and has_sign(@turn(:bottom_right), winding)
    and has_sign(@turn(:bottom_left), winding)
}

pub spec fn squared_distance(a: Spot, b: Spot) -> Int {
  opaque
  (a.x - b.x) * (a.x - b.x) + (a.y - b.y) * (a.y - b.y)
}

// The corner's triangle holds at least 1/50 of the area, and the sine of its angle is at least
// 1/60.
pub spec fn Shape.is_stable_at(self, corner: Corner, winding: Int) -> Bool {
  turn = @turn(corner)
  whole = @turn(:top_left) + @turn(:bottom_right)
  arriving = squared_distance(@at(corner), @at(corner.previous))
  leaving = squared_distance(@at(corner.next), @at(corner))
  has_sign(turn, winding)
    and 50 * max(turn, -turn) >= max(whole, -whole)
    and 3600 * turn * turn >= arriving * leaving
}

pub spec fn Shape.is_stable(self, winding: Int) -> Bool {
  @is_stable_at(:top_left, winding)
    and @is_stable_at(:top_right, winding)
    and @is_stable_at(:bottom_right, winding)
    and @is_stable_at(:bottom_left, winding)
}

// One of the four corners of the square around a spot, for a digit from 0 to 3.
pub spec fn Spot.pushed(self, tolerance: Int, digit: Int) -> Spot {
  Spot {
    x: if digit == 1 or digit == 3 { @x + tolerance } else { @x - tolerance },
    y: if digit >= 2 { @y + tolerance } else { @y - tolerance },
  }
}

// One of the 256 ways to push all four corners.
pub spec fn Shape.extreme(self, tolerance: Int, index: Int) -> Shape {
  Shape {
    top_left: @top_left.pushed(tolerance, index % 4),
    top_right: @top_right.pushed(tolerance, index / 4 % 4),
    bottom_right: @bottom_right.pushed(tolerance, index / 16 % 4),
    bottom_left: @bottom_left.pushed(tolerance, index / 64),
  }
}

// The rule for which outlines are accepted.
pub spec fn Shape.is_usable(self, tolerance: Int, winding: Int) -> Bool {
  @is_stable(winding) and every index in 0..256 { @extreme(tolerance, index).is_stable(winding) }
}

// The same place, counted in units that are `scale` times smaller.
pub spec fn Spot.scaled(self, scale: Int) -> Spot { Spot { x: @x * scale, y: @y * scale } }

pub spec fn Shape.scaled(self, scale: Int) -> Shape {
  Shape {
    top_left: @top_left.scaled(scale),
    top_right: @top_right.scaled(scale),
    bottom_right: @bottom_right.scaled(scale),
    bottom_left: @bottom_left.scaled(scale),
  }
}

pub spec fn Spot.is_near(self, other: Spot, tolerance: Int) -> Bool {
  -tolerance <= @x - other.x <= tolerance and -tolerance <= @y - other.y <= tolerance
}

pub spec fn Shape.is_near(self, other: Shape, tolerance: Int) -> Bool {
  @top_left.is_near(other.top_left, tolerance)
    and @top_right.is_near(other.top_right, tolerance)
    and @bottom_right.is_near(other.bottom_right, tolerance)
    and @bottom_left.is_near(other.bottom_left, tolerance)
}

// Neither x nor y is more than `reach` from 0.
pub spec fn Spot.is_in_reach(self, reach: Int) -> Bool { @is_near(Spot { x: 0, y: 0 }, reach) }

pub spec fn Shape.is_in_reach(self, reach: Int) -> Bool {
  @top_left.is_in_reach(reach)
    and @top_right.is_in_reach(reach)
    and @bottom_right.is_in_reach(reach)
    and @bottom_left.is_in_reach(reach)
}

// Homogeneous coordinates for the position (x / weight, y / weight).
pub spec data Ray { x: Int, y: Int, weight: Int }

pub spec fn Spot.ray(self) -> Ray { Ray { x: @x, y: @y, weight: 1 } }

pub spec fn Ray.plus(self, other: Ray) -> Ray {
  Ray { x: @x + other.x, y: @y + other.y, weight: @weight + other.weight }
}

pub spec fn Ray.times(self, factor: Int) -> Ray {
  Ray { x: @x * factor, y: @y * factor, weight: @weight * factor }
}

// From the spot to the ray's position, multiplied by the ray's weight.
pub spec fn Ray.offset_from(self, spot: Spot) -> Spot {
  Spot { x: @x - spot.x * @weight, y: @y - spot.y * @weight }
}

pub spec fn Ray.is_at(self, spot: Spot) -> Bool {
  @weight != 0 and @x == spot.x * @weight and @y == spot.y * @weight
}

// The position is at most half a step from the spot, in x and in y.
pub spec fn Ray.rounds_to(self, spot: Spot, step: Int) -> Bool {
  offset = @offset_from(spot)
  limit = step * max(@weight, -@weight)
  @weight != 0 and -limit <= 2 * offset.x <= limit and -limit <= 2 * offset.y <= limit
}

// A coordinate that's halfway between two steps has gone to the even one.
pub spec fn Ray.ties_to_even(self, spot: Spot, step: Int) -> Bool {
  is_even_if_halfway(spot.x, @x, @weight, step) and is_even_if_halfway(spot.y, @y, @weight, step)
}

pub spec fn is_even_if_halfway(rounded: Int, coordinate: Int, weight: Int, step: Int) -> Bool {
  offset = coordinate - rounded * weight
  is_halfway = 2 * offset == step * weight or 2 * offset == -step * weight
  not is_halfway or (step > 0 and rounded % (2 * step) == 0)
}

pub spec fn Spot.squared_length(self) -> Int { @x * @x + @y * @y }

// The position is at most `radius` from the spot, in a straight line.
pub spec fn Ray.is_within(self, spot: Spot, radius: Int) -> Bool {
  @weight != 0 and @offset_from(spot).squared_length() <= (radius * @weight) * (radius * @weight)
}

// Any 3 by 3 matrix, by its columns. Every perspective mapping is one of these.
pub spec data Matrix { across: Ray, down: Ray, origin: Ray }

pub spec fn Matrix.apply(self, x: Int, y: Int) -> Ray {
  @across.times(x).plus(@down.times(y)).plus(@origin)
}

// This defines the homography: it takes the sketch's four corners to the shape's.
pub spec fn Matrix.fits(self, sketch: Sketch, shape: Shape) -> Bool {
  @apply(0, 0).is_at(shape.top_left)
    and @apply(sketch.width.units, 0).is_at(shape.top_right)
    and @apply(sketch.width.units, sketch.height.units).is_at(shape.bottom_right)
    and @apply(0, sketch.height.units).is_at(shape.bottom_left)
}
