import big { Integer }
import ./geometry { Length, Positive, Tolerance }
import ./helpers { quad, six }
import ./ruler { Distance }

fn cornered(coordinates: [Int; 8], tolerance: Tolerance = 0) -> Edges {
  from_corners(Outline(quad(coordinates), tolerance))
}

test "lines crowd toward a trapezoid's short edge, whichever way y points" {
  height = each(2400, -2400)
  trapezoid = cornered([1000, height, 3200, height, 4200, 0, 0, 0])
  expect trapezoid.top.distance_from(:start, 100, 400) == Distance { length: 550, bound: 0 }
  expect trapezoid.bottom.distance_from(:start, 100, 400) == Distance { length: 1050, bound: 0 }
  expect trapezoid.left.distance_from(:start, 100, 300) == Distance { length: 539.6, bound: 0.1 }
  expect trapezoid.right.distance_from(:start, 100, 300) == Distance { length: 539.6, bound: 0.1 }
}

test "a distance is from the true corner, so the first is exact and the last has both corners' errors" {
  rectangle = cornered([0, 3000, 4000, 3000, 4000, 0, 0, 0], 3)
  expect rectangle.top.distance_from(:start, 0, 400) == Distance { length: 0, bound: 0 }
  expect rectangle.top.distance_from(:start, 400, 400) == Distance { length: 4000, bound: 6.1 }
}

// Every extreme has this edge at least 100 mm off level, but it's shortest when it's level.
test "an edge may be shortest between the extremes" {
  least = cornered([0, 0, 4000, 100, 4000, 3000, 0, 3000], 100).top.least
  expect least.squared_length == Integer.from_int(3_800_000_000).pow(2)
}

fn taped(lengths: [Positive], tolerance: Tolerance = 0) -> Edges {
  from_lengths(TapedOutline(six(lengths), tolerance))
}

test "corners and exact lengths for one outline give the same distances" (position: u8) {
  tolerance: Tolerance = each(0, 3)
  by_corners = cornered([1000, 2400, 3200, 2400, 4200, 0, 0, 0], tolerance)
  by_lengths = taped([2200, 2600, 4200, 2600, 4000, 4000], tolerance)
  for edge in Edge.all {
    expect by_lengths.at(edge).distance_from(:start, Length(position), 255).length
      == by_corners.at(edge).distance_from(:start, Length(position), 255).length
  }
}

// This trapezoid's height is 1000 times the root of 3.75, so no corners can be typed for it.
test "a distance can be exact though no triangle's area is" {
  trapezoid = taped([3000, 2000, 4000, 2000, 4000, 4000])
  expect trapezoid.top.distance_from(:start, 100, 400) == Distance { length: 750, bound: 0 }
  expect trapezoid.left.distance_from(:start, 400, 700) == Distance { length: 1000, bound: 0 }
  expect trapezoid.left.distance_from(:start, 0.025, 100.025)
    == Distance { length: 0.4, bound: 0.1 }
}

test "an edge runs from 0 to its measured length, even if the lengths only just agree" {
  bottom = taped([4000, 3000, 4000.25, 3000, 5000, 5014], 3).bottom
  expect bottom.distance_from(:start, 0, 400) == Distance { length: 0, bound: 0 }
  expect bottom.distance_from(:start, 400, 400) == Distance { length: 4000.2, bound: 3.1 }
}
