// Works out where to put each mark.
import big { Integer }
import ./geometry { Point, Sketch }
import ./homography { Homography }
import ./outline { Outline }

// Millimeters as they're printed.
pub type Tenths = Decimal(1)

const nanometers_per_tenth = 100_000

pub data Mark { x: Tenths, y: Tenths }

pub type Projection { pub readonly sketch: Sketch, measured: Homography }

pub fn Projection.new(sketch: Sketch, outline: Outline) -> Projection {
  Projection { sketch, measured: Homography(sketch, outline.corners) }
}

pub fn Projection.mark(self, point: Point) -> Mark {
  require @sketch.contains(point)

  image = @measured.apply(point)
  Mark { x: nearest_tenth(image.x, image.weight), y: nearest_tenth(image.y, image.weight) }
}

fn nearest_tenth(coordinate: Integer, weight: Integer) -> Tenths {
  tenths = coordinate.div_rounded(weight.mul_int(nanometers_per_tenth), :half_even)
    else panic("a convex outline gives every point of the sketch a weight")
  Tenths.units(tenths.to_int() else panic("a mark lies between the corners"))
}
