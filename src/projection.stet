// Works out where to put each mark, and how far off it can be.
import big { Integer }
import ./arithmetic { ceiling_quotient }
import ./geometry { Point, Sketch, Tenths, Vertex, nanometers_per_tenth }
import ./homography { Homography, Image }
import ./ideal { Ray, Spot, is_even_if_halfway, shape_of, spot_of }
import ./outline { Outline }
import ./proofs/bounds
import ./proofs/perspective { formula }
import ./proofs/ranges
import ./roots { ceiling_sqrt }

// The true mark is no farther than `bound` from (x, y), in a straight line.
pub data Mark { x: Tenths, y: Tenths, bound: Tenths }

// The printed position, in nanometers.
pub spec fn Mark.spot(self) -> Spot { Spot { x: @x.units * 100_000, y: @y.units * 100_000 } }

// The printed bound, in nanometers.
pub spec fn Mark.radius(self) -> Int { @bound.units * 100_000 }

pub type Projection {
  pub readonly sketch: Sketch,
  pub readonly outline: Outline,
  measured: Homography,
  extremes: List<Homography>,
}
  claim @measured.matrix() == formula(@sketch, shape_of(@outline.corners))
  claim @extremes.size == 256
  claim every index in 0..256 {
    @extremes[index].matrix()
      == formula(@sketch, shape_of(@outline.corners).extreme(@outline.tolerance.units, index))
  }

pub fn Projection.new(sketch: Sketch, outline: Outline) -> Projection {
  claim never panics except ["deep recursion"]
  claim terminates
  claim result.sketch == sketch, result.outline == outline

  Projection {
    sketch,
    outline,
    measured: Homography(sketch, outline.corners),
    extremes: outline.extremes.map(extreme => Homography(sketch, extreme)),
  }
}

// src/guarantees.stet builds on these claims, to cover every outline within the tolerance.
pub fn Projection.mark(self, point: Point) -> Mark {
  require @sketch.contains(point)

  // The only recursion is in `big`, which splits long numbers in half.
  claim never panics except ["deep recursion"]
  claim terminates

  claim bounds.image(@sketch, shape_of(@outline.corners), point).rounds_to(result.spot(), 100_000)
  claim bounds.image(@sketch, shape_of(@outline.corners), point)
    .ties_to_even(result.spot(), 100_000)
  claim result.bound >= 0
  claim every index in 0..256 {
    @extreme_image(index, point).is_within(result.spot(), result.radius())
  } by {
    bounds.squared_tenths_decide(@extreme_image(index, point), result.spot(), result.bound.units)
  }

  // A bound that was 0.1 mm smaller wouldn't hold.
  claim result.bound == 0 or any index in 0..256 {
    not @extreme_image(index, point).is_within(result.spot(), result.radius() - 100_000)
  }

  spec corners = shape_of(@outline.corners)
  proof ranges.image_is_in_reach(@sketch, point, corners, @outline.winding, 1 << 63)
  image = @measured.apply(point)
  x = nearest_tenth(image.x, image.weight)
  y = nearest_tenth(image.y, image.weight)

  // Distances are taken from the position that's printed, so the bound includes its rounding.
  printed = Vertex { x: nanometers(x), y: nanometers(y) }
  var farthest: i128 = 0
  spec var worst = 0
  for at, extreme in @extremes {
    invariant every index in 0..at {
      @extreme_image(index, point).weight != 0
        and bounds.squared_tenths(@extreme_image(index, point), spot_of(printed)) <= farthest
    }

    invariant farthest == 0
      or (0 <= worst < at
        and bounds.squared_tenths(@extreme_image(worst, point), spot_of(printed)) == farthest)

    invariant farthest <= 1 << 100  // So its square root fits in an Int.

    spec pushed = corners.extreme(@outline.tolerance.units, at)
    proof ranges.image_is_in_reach(@sketch, point, pushed, @outline.winding, 1 << 64)
    square = squared_tenths_between(printed, extreme.apply(point))
    if square > farthest {
      farthest = square
      spec worst = at
    }
  }

  tenths = ceiling_sqrt(farthest)
  proof if tenths > 0 {
    bounds.squared_tenths_decide(@extreme_image(worst, point), spot_of(printed), tenths - 1)
  }

  Mark { x, y, bound: Tenths.units(tenths) }
}

// Where the point goes if the true corners are one of the extremes.
pub spec fn Projection.extreme_image(self, index: Int, point: Point) -> Ray {
  bounds.image(@sketch, shape_of(@outline.corners).extreme(@outline.tolerance.units, index), point)
}

fn nanometers(length: Tenths) -> Integer {
  Integer.from_int(length.units).mul_int(nanometers_per_tenth)
}

fn nearest_tenth(coordinate: Integer, weight: Integer) -> Tenths {
  spec limit = 100_000 * max(weight.value(), -weight.value())
  proved require weight.value() != 0,
    ranges.is_in_reach(coordinate.value(), weight.value(), 1 << 63)
  claim never panics except ["deep recursion"]
  claim -(1 << 47) <= result.units <= 1 << 47
  claim -limit <= 2 * (coordinate.value() - result.units * 100_000 * weight.value()) <= limit
  claim is_even_if_halfway(result.units * 100_000, coordinate.value(), weight.value(), 100_000)

  tenths = coordinate.div_rounded(weight.mul_int(nanometers_per_tenth), :half_even)
    else panic("a convex outline gives every point of the sketch a weight")
  Tenths.units(tenths.to_int() else panic("a mark lies between the corners"))
}

// The square of the distance in tenths of a millimeter, rounded up.
fn squared_tenths_between(vertex: Vertex, image: Image) -> i128 {
  proved require ranges.ray_is_in_reach(image.ray(), 1 << 64), spot_of(vertex).is_in_reach(1 << 64)
  claim never panics except ["deep recursion"]
  claim result <= 1 << 100
  claim result == bounds.squared_tenths(image.ray(), spot_of(vertex))

  proof ranges.distance_is_limited(image.ray(), spot_of(vertex))
  offset = Vertex {
    x: image.x.sub(vertex.x.mul(image.weight)),
    y: image.y.sub(vertex.y.mul(image.weight)),
  }

  tenth = image.weight.mul_int(nanometers_per_tenth)
  ceiling_quotient(offset.squared_length(), tenth.mul(tenth))
}
