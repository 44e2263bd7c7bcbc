// Works out where to put each mark, and how far off it can be.
import big { Integer }
import ./geometry { Point, Sketch, Vertex }
import ./homography { Homography, Image }
import ./ideal { Spot, shape_of }
import ./outline { Outline }
import ./proofs/perspective { formula }

// Millimeters as they're printed.
pub type Tenths = Decimal(1)

const nanometers_per_tenth = 100_000

// The true mark is no farther than `bound` from (x, y), in a straight line.
pub data Mark { x: Tenths, y: Tenths, bound: Tenths }

// The printed position, in nanometers.
pub spec fn Mark.spot(self) -> Spot { Spot { x: @x.units * 100_000, y: @y.units * 100_000 } }

pub type Projection {
  pub readonly sketch: Sketch,
  pub readonly outline: Outline,
  measured: Homography,
  extremes: List<Homography>,
}
  claim @measured.matrix() == formula(@sketch, shape_of(@outline.corners))

pub fn Projection.new(sketch: Sketch, outline: Outline) -> Projection {
  claim result.sketch == sketch, result.outline == outline

  Projection {
    sketch,
    outline,
    measured: Homography(sketch, outline.corners),
    extremes: outline.extremes.map(extreme => Homography(sketch, extreme)),
  }
}

pub fn Projection.mark(self, point: Point) -> Mark {
  require @sketch.contains(point)
  claim formula(@sketch, shape_of(@outline.corners))
    .apply(point.x.units, point.y.units)
    .rounds_to(result.spot(), 100_000)

  image = @measured.apply(point)
  x = nearest_tenth(image.x, image.weight)
  y = nearest_tenth(image.y, image.weight)

  // Distances are taken from the position that's printed, so the bound includes its rounding.
  printed = Vertex { x: nanometers(x), y: nanometers(y) }
  var farthest: i128 = 0
  for extreme in @extremes {
    farthest = max(farthest, squared_tenths_between(printed, extreme.apply(point)))
  }

  Mark { x, y, bound: Tenths.units(ceiling_sqrt(farthest)) }
}

fn nanometers(length: Tenths) -> Integer {
  Integer.from_int(length.units).mul_int(nanometers_per_tenth)
}

fn nearest_tenth(coordinate: Integer, weight: Integer) -> Tenths {
  spec limit = 100_000 * max(weight.value(), -weight.value())
  claim weight.value() != 0
  claim -limit <= 2 * (coordinate.value() - result.units * 100_000 * weight.value()) <= limit

  tenths = coordinate.div_rounded(weight.mul_int(nanometers_per_tenth), :half_even)
    else panic("a convex outline gives every point of the sketch a weight")
  Tenths.units(tenths.to_int() else panic("a mark lies between the corners"))
}

// The square of the distance in tenths of a millimeter, rounded up.
fn squared_tenths_between(vertex: Vertex, image: Image) -> i128 {
  offset = Vertex {
    x: image.x.sub(vertex.x.mul(image.weight)),
    y: image.y.sub(vertex.y.mul(image.weight)),
  }

  tenth = image.weight.mul_int(nanometers_per_tenth)
  square = offset.squared_length().div_rounded(tenth.mul(tenth), :ceiling)
    else panic("a convex outline gives every point of the sketch a weight")
  square.to_i128() else panic("two marks are less than 2^50 tenths apart")
}

// The least number whose square is at least `square`.
fn ceiling_sqrt(square: i128) -> Int {
  var low = -1, high = 1
  while i128(high) * high < square { high *= 2 }
  while high - low > 1 {
    middle = low + (high - low) / 2
    if i128(middle) * middle < square { low = middle } else { high = middle }
  }

  high
}
