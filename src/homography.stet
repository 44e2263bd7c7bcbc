// The perspective mapping from a sketch to a quadrilateral, in exact integers.
import big { Integer }
import ./geometry { Corner, Point, Quad, Sketch }
import ./ideal { Matrix, Ray, shape_of }
import ./proofs/perspective { formula }

// Homogeneous coordinates, which stand for the position (x / weight, y / weight) in nanometers.
pub data Image { x: Integer, y: Integer, weight: Integer }

// The columns of a 3 by 3 matrix, which takes (x, y) to x * across + y * down + origin.
pub data Homography { across: Image, down: Image, origin: Image }

pub spec fn Image.ray(self) -> Ray {
  Ray { x: @x.value(), y: @y.value(), weight: @weight.value() }
}

pub spec fn Homography.matrix(self) -> Matrix {
  Matrix { across: @across.ray(), down: @down.ray(), origin: @origin.ray() }
}

pub fn Homography.new(sketch: Sketch, quad: Quad) -> Homography {
  claim result.matrix() == formula(sketch, shape_of(quad))

  top_left = weighted(quad, :top_left)
  Homography {
    across: weighted(quad, :top_right).minus(top_left).times(sketch.height.units),
    down: weighted(quad, :bottom_left).minus(top_left).times(sketch.width.units),
    origin: top_left.times(sketch.width.units).times(sketch.height.units),
  }
}

pub fn Homography.apply(self, point: Point) -> Image {
  claim result.ray() == @matrix().apply(point.x.units, point.y.units)

  @across.times(point.x.units).plus(@down.times(point.y.units)).plus(@origin)
}

// Weighs a corner by the area of the other three. With those weights, both pairs of opposite
// corners add up to the point where the diagonals cross. So the four form a parallelogram in
// homogeneous coordinates, and a matrix can take the sketch's rectangle to it.
fn weighted(quad: Quad, corner: Corner) -> Image {
  claim result.ray() == shape_of(quad).at(corner).ray().times(shape_of(quad).turn(corner.opposite))

  weight = quad.turn(corner.opposite)
  Image { x: quad.at(corner).x.mul(weight), y: quad.at(corner).y.mul(weight), weight }
}

fn Image.plus(self, other: Image) -> Image {
  claim result.ray() == @ray().plus(other.ray())

  Image { x: @x.add(other.x), y: @y.add(other.y), weight: @weight.add(other.weight) }
}

fn Image.minus(self, other: Image) -> Image {
  claim result.ray() == @ray().plus(other.ray().times(-1))

  Image { x: @x.sub(other.x), y: @y.sub(other.y), weight: @weight.sub(other.weight) }
}

fn Image.times(self, factor: Int) -> Image {
  claim result.ray() == @ray().times(factor)

  Image { x: @x.mul_int(factor), y: @y.mul_int(factor), weight: @weight.mul_int(factor) }
}
