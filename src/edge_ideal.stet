// The terms that the claims about the edge list are written in, beside those of src/ideal.stet.
// Their numbers are exact and have no limit, and they call none of the program's code.
import ./geometry { Corner, Edge, Lengths, Origin, Positive, Sketch, Tape }
import ./ideal { Matrix, Ray, Shape, Spot, squared_distance }

// The square root of `square / divisor`.
pub spec data Surd { square: Int, divisor: Int }

pub spec fn Surd.is_sound(self) -> Bool { @square >= 0 and @divisor > 0 }

pub spec fn Surd.is_at_most(self, n: Int) -> Bool { n >= 0 and @square <= n * n * @divisor }

pub spec fn Surd.is_at_least(self, n: Int) -> Bool { n <= 0 or n * n * @divisor <= @square }

pub spec fn Surd.doubled(self) -> Surd { Surd { square: 4 * @square, divisor: @divisor } }

// It's at most a half from `n`, and if it's exactly a half, `n` is even.
pub spec fn Surd.rounds_to(self, n: Int) -> Bool {
  twice = @doubled()
  twice.is_at_least(2 * n - 1)
    and twice.is_at_most(2 * n + 1)
    and (n % 2 == 0 or not (twice.is_at_most(2 * n - 1) or twice.is_at_least(2 * n + 1)))
}

// The side of the sketch that an edge stands for.
pub spec fn side_of(sketch: Sketch, edge: Edge) -> Positive {
  if edge is :top | :bottom { sketch.width } else { sketch.height }
}

// From a spot to a ray's position, as a number of `unit`s.
pub spec fn distance_between(spot: Spot, ray: Ray, unit: Int) -> Surd {
  opaque
  Surd {
    square: ray.offset_from(spot).squared_length(),
    divisor: (ray.weight * unit) * (ray.weight * unit),
  }
}

// This defines a distance: from the edge's corner that's the origin, to where the matrix puts the
// end of the line that's at `position`. The shape is in units of 1/scale of a nanometer, and the
// distance is in tenths of a millimeter.
pub spec fn mapped_distance(
  matrix: Matrix,
  sketch: Sketch,
  shape: Shape,
  scale: Int,
  edge: Edge,
  origin: Origin,
  position: Int,
) -> Surd {
  (start, end, end_of_line) = match edge {
    :top => (shape.top_left, shape.top_right, matrix.apply(position, 0))
    :bottom => (shape.bottom_left, shape.bottom_right, matrix.apply(position, sketch.height.units))
    :left => (shape.top_left, shape.bottom_left, matrix.apply(0, position))
    :right => (shape.top_right, shape.bottom_right, matrix.apply(sketch.width.units, position))
  }

  distance_between(if origin is :start { start } else { end }, end_of_line, 100_000 * scale)
}

// An edge's length, and the weights of its two corners.
pub spec data Segment { squared_length: Int, start_weight: Int, end_weight: Int }

pub spec fn Segment.has_weights(self) -> Bool { @start_weight > 0 and @end_weight > 0 }

pub spec fn Segment.is_sound(self) -> Bool { @squared_length >= 0 and @has_weights() }

// The distance to the line that's `position` along a side of the sketch, as a number of `unit`s.
pub spec fn Segment.distance_to(self, position: Int, side: Int, unit: Int) -> Surd {
  opaque
  part = @end_weight * position
  whole = (part + @start_weight * (side - position)) * unit
  Surd { square: @squared_length * part * part, divisor: whole * whole }
}

// The same edge, with the origin as its start.
pub spec fn Segment.seen_from(self, origin: Origin) -> Segment {
  if origin is :start { return self }
  Segment { ..self, start_weight: @end_weight, end_weight: @start_weight }
}

// As `distance_to`, but from either corner. `position` still counts from the start.
pub spec fn Segment.distance_from(
  self,
  origin: Origin,
  position: Int,
  side: Int,
  unit: Int,
) -> Surd {
  @seen_from(origin).distance_to(position_from(origin, position, side), side, unit)
}

pub spec fn position_from(origin: Origin, position: Int, side: Int) -> Int {
  if origin is :start { position } else { side - position }
}

// The mapping weighs a corner by the area of the opposite corner's triangle.
pub spec fn segment_of(shape: Shape, edge: Edge) -> Segment {
  start = shape.turn(edge.start.opposite)
  end = shape.turn(edge.end.opposite)
  Segment {
    squared_length: squared_distance(shape.at(edge.end), shape.at(edge.start)),
    start_weight: max(start, -start),
    end_weight: max(end, -end),
  }
}

// Six lengths.
pub spec data Tapes { top: Int, right: Int, bottom: Int, left: Int, rising: Int, falling: Int }

pub spec fn tapes_of(lengths: Lengths) -> Tapes {
  Tapes {
    top: lengths.top.units,
    right: lengths.right.units,
    bottom: lengths.bottom.units,
    left: lengths.left.units,
    rising: lengths.rising.units,
    falling: lengths.falling.units,
  }
}

pub spec fn Tapes.along(self, edge: Edge) -> Int {
  match edge {
    :top => @top
    :right => @right
    :bottom => @bottom
    :left => @left
  }
}

pub spec fn Tapes.at(self, tape: Tape) -> Int {
  match tape {
    :top => @top
    :right => @right
    :bottom => @bottom
    :left => @left
    :rising => @rising
    :falling => @falling
  }
}

pub spec fn Tapes.replacing(self, tape: Tape, length: Int) -> Tapes {
  match tape {
    :top => Tapes { ..self, top: length }
    :right => Tapes { ..self, right: length }
    :bottom => Tapes { ..self, bottom: length }
    :left => Tapes { ..self, left: length }
    :rising => Tapes { ..self, rising: length }
    :falling => Tapes { ..self, falling: length }
  }
}

// Each of the shape's six lengths is within the tolerance of its tape, ends included. The shape is
// in units of 1/scale of a nanometer.
pub spec fn Tapes.fit(self, shape: Shape, scale: Int, tolerance: Int) -> Bool {
  scale > 0
    and is_taped_as(squared_distance(shape.top_left, shape.top_right), @top, scale, tolerance)
    and is_taped_as(squared_distance(shape.top_right, shape.bottom_right), @right, scale, tolerance)
    and is_taped_as(
      squared_distance(shape.bottom_right, shape.bottom_left),
      @bottom,
      scale,
      tolerance,
    )
    and is_taped_as(squared_distance(shape.bottom_left, shape.top_left), @left, scale, tolerance)
    and is_taped_as(squared_distance(shape.bottom_left, shape.top_right), @rising, scale, tolerance)
    and is_taped_as(
      squared_distance(shape.top_left, shape.bottom_right),
      @falling,
      scale,
      tolerance,
    )
}

pub spec fn is_taped_as(squared_length: Int, tape: Int, scale: Int, tolerance: Int) -> Bool {
  opaque
  length = Surd { square: squared_length, divisor: scale * scale }
  length.is_at_least(tape - tolerance) and length.is_at_most(tape + tolerance)
}

// A corner's two sides, `a` and `b`, and the diagonal across them.
pub spec data Trio { a: Int, b: Int, c: Int }

pub spec fn Tapes.trio(self, corner: Corner) -> Trio {
  match corner {
    :top_left => Trio { a: @left, b: @top, c: @rising }
    :top_right => Trio { a: @top, b: @right, c: @falling }
    :bottom_right => Trio { a: @right, b: @bottom, c: @rising }
    :bottom_left => Trio { a: @bottom, b: @left, c: @falling }
  }
}

// Any two lengths together exceed the third by more than three times the tolerance.
pub spec fn Trio.is_firm(self, tolerance: Int) -> Bool {
  @a + @b - @c > 3 * tolerance and @b + @c - @a > 3 * tolerance and @c + @a - @b > 3 * tolerance
}

pub spec fn Tapes.are_firm(self, tolerance: Int) -> Bool {
  @trio(:top_left).is_firm(tolerance)
    and @trio(:top_right).is_firm(tolerance)
    and @trio(:bottom_right).is_firm(tolerance)
    and @trio(:bottom_left).is_firm(tolerance)
}

// The square of four times a triangle's area, from the squares of its lengths.
pub spec fn heron(x: Int, y: Int, z: Int) -> Int {
  opaque
  2 * (x * y + y * z + z * x) - x * x - y * y - z * z
}

pub spec fn Trio.heron(self) -> Int { heron(@a * @a, @b * @b, @c * @c) }

// The corner's triangle is at least 1/49 of the opposite one, so 1/50 of both, and the sine of its
// angle is at least 1/60.
pub spec fn Tapes.are_stable_at(self, corner: Corner) -> Bool {
  own = @trio(corner)
  49 * 49 * own.heron() >= @trio(corner.opposite).heron()
    and 900 * own.heron() >= (own.a * own.a) * (own.b * own.b)
}

pub spec fn Tapes.are_stable(self) -> Bool {
  @are_stable_at(:top_left)
    and @are_stable_at(:top_right)
    and @are_stable_at(:bottom_right)
    and @are_stable_at(:bottom_left)
}
