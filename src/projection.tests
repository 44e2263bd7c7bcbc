import ./helpers { quad }

fn projection(coordinates: [Int; 8]) -> Projection {
  Projection(Sketch { width: 400, height: 300 }, Outline(quad(coordinates), 0))
}

test "the sketch's corners go to the wall's" {
  skewed = projection([10, 2800, 4000, 3000, 3900, 100, -50, 0])
  expect skewed.mark(Point { x: 0, y: 0 }) == Mark { x: 10, y: 2800 }
  expect skewed.mark(Point { x: 400, y: 0 }) == Mark { x: 4000, y: 3000 }
  expect skewed.mark(Point { x: 400, y: 300 }) == Mark { x: 3900, y: 100 }
  expect skewed.mark(Point { x: 0, y: 300 }) == Mark { x: -50, y: 0 }
}

test "a rectangular wall only scales the sketch, and marks round to the nearest tenth" {
  scaled = projection([0, 0, 4000, 0, 4000, -1000, 0, -1000])
  expect scaled.mark(Point { x: 12.344, y: 200 }) == Mark { x: 123.4, y: -666.7 }
}

// Blending the corners without perspective would put it at y = 1500.
test "the sketch's center goes to where the wall's diagonals cross" {
  trapezoid = projection([1000, 0, 3000, 0, 4000, 3000, 0, 3000])
  expect trapezoid.mark(Point { x: 200, y: 150 }) == Mark { x: 2000, y: 1000 }
}
