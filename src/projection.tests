import ./geometry { Positive, Quad, Tolerance }
import ./helpers { quad }

fn projection(coordinates: [Int; 8], tolerance: Tolerance = 0) -> Projection {
  Projection(Sketch { width: 400, height: 300 }, Outline(quad(coordinates), tolerance))
}

test "the sketch's corners go to the wall's" {
  skewed = projection([10, 2800, 4000, 3000, 3900, 100, -50, 0])
  expect skewed.mark(Point { x: 0, y: 0 }) == Mark { x: 10, y: 2800, bound: 0 }
  expect skewed.mark(Point { x: 400, y: 0 }) == Mark { x: 4000, y: 3000, bound: 0 }
  expect skewed.mark(Point { x: 400, y: 300 }) == Mark { x: 3900, y: 100, bound: 0 }
  expect skewed.mark(Point { x: 0, y: 300 }) == Mark { x: -50, y: 0, bound: 0 }
}

test "a rectangular wall only scales the sketch, and marks round to the nearest tenth" {
  scaled = projection([0, 0, 4000, 0, 4000, -1000, 0, -1000])
  expect scaled.mark(Point { x: 12.344, y: 200 }) == Mark { x: 123.4, y: -666.7, bound: 0.1 }
}

test "a mark that's halfway between two tenths goes to the even one" {
  scaled = projection([0, 0, 400, 0, 400, -300, 0, -300])
  expect scaled.mark(Point { x: 0.25, y: 0.35 }) == Mark { x: 0.2, y: -0.4, bound: 0.1 }
  expect scaled.mark(Point { x: 0.35, y: 0.25 }) == Mark { x: 0.4, y: -0.2, bound: 0.1 }
  expect scaled.mark(Point { x: 0.250001, y: 0.349999 }) == Mark { x: 0.3, y: -0.3, bound: 0.1 }
}

// Blending the corners without perspective would put it at y = 1500.
test "the sketch's center goes to where the wall's diagonals cross" {
  trapezoid = projection([1000, 0, 3000, 0, 4000, 3000, 0, 3000])
  expect trapezoid.mark(Point { x: 200, y: 150 }) == Mark { x: 2000, y: 1000, bound: 0 }
}

test "a corner's bound is the diagonal of its tolerance, rounded up" {
  skewed = projection([10, 2800, 4000, 3000, 3900, 100, -50, 0], 10)
  expect skewed.mark(Point { x: 400, y: 0 }) == Mark { x: 4000, y: 3000, bound: 14.2 }
}

// The diagonals meet at a shallow angle, so a small error slides their crossing a long way.
test "a long, low wall magnifies errors along its length" {
  frieze = projection([0, 0, 20_000, 0, 20_000, 1000, 0, 1000], 5)
  expect frieze.mark(Point { x: 200, y: 150 }).bound > 100
}

// Each corner is in its own quadrant, so that many of these outlines are accepted.
test "no accepted outline makes a mark panic" (
  sketch: Sketch,
  reaches: [Positive; 8],
  tolerance: Tolerance,
  across: u8,
  down: u8,
) {
  corners = Quad {
    top_left: Point { x: -reaches[0], y: reaches[1] }.vertex(),
    top_right: Point { x: reaches[2], y: reaches[3] }.vertex(),
    bottom_right: Point { x: reaches[4], y: -reaches[5] }.vertex(),
    bottom_left: Point { x: -reaches[6], y: -reaches[7] }.vertex(),
  }

  wall = Outline(corners, tolerance) catch _ { return }
  point = Point {
    x: sketch.width.mul_div(across, 255, :down) else panic("it's at most the width"),
    y: sketch.height.mul_div(down, 255, :down) else panic("it's at most the height"),
  }

  // The whole wall could be off by the tolerance, so no bound can be less.
  expect F64(Projection(sketch, wall).mark(point).bound) >= F64(tolerance)
}
