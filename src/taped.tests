import ./geometry { Positive }
import ./helpers { six }

fn problem(lengths: [Positive], tolerance: Tolerance = 0) -> Problem? {
  _ = TapedOutline(six(lengths), tolerance) catch found { return found }
  none
}

test "sound lengths are accepted" {
  expect problem([4000, 3000, 4000, 3000, 5000, 5000]) is none
  expect problem([2200, 2600, 4200, 2600, 4000, 4000]) is none
  expect problem([20_000, 2000, 20_000, 2000, 20_100, 20_100], 5) is none
}

test "the first corner whose lengths make no triangle is named" {
  expect problem([4000, 3000, 4000, 3000, 7000, 7000]) == :no_triangle(:top_left)
  expect problem([4000, 3000, 4000, 3000, 5000, 1000]) == :no_triangle(:top_right)
  expect problem([4000, 3000, 1000, 3000, 5000, 5000]) == :no_triangle(:bottom_right)
  expect problem([4000, 3000, 4000, 1000, 4100, 5000]) == :no_triangle(:bottom_left)
}

test "a triangle needs more than three times the tolerance to spare" {
  expect problem([400, 300, 400, 300, 500, 500], 66.666666) is none
  expect problem([1200, 900, 1200, 900, 1500, 1500], 200) == :no_triangle(:top_left)
  expect problem([400, 300, 400, 300, 500, 500], 9_000_000_000_000) == :no_triangle(:top_left)
}

test "every corner's triangle is checked before any corner's angle" {
  expect problem([4000, 3000, 4000, 3000, 6999.9, 5000]) == :nearly_in_line(:top_left)
  expect problem([4000, 3000, 4000, 3000, 6999.9, 7000]) == :no_triangle(:top_right)
}

// In a trapezoid, the triangles' areas are as the two parallel edges are.
test "a corner's triangle needs 2% of the area" {
  diagonal: Positive = 3534.999307
  expect problem([100, 3465, 4900, 3465, 3535, 3535]) is none
  expect problem([99.999, 3465, 4900, 3465, diagonal, diagonal], 1) == :nearly_in_line(:top_left)
  expect problem([4900, 3465, 99.999, 3465, diagonal, diagonal], 1)
    == :nearly_in_line(:bottom_right)
}

// Both are rhombuses, whose sines are just over and just under 1/60.
test "a corner within a degree of a straight line is refused, however the area is shared" {
  expect problem([6000, 6000, 6000, 6000, 11_999.583, 100.004], 0.01) is none
  expect problem([6000, 6000, 6000, 6000, 11_999.584, 100], 0.01) == :nearly_in_line(:top_left)
  expect problem([6000, 6000, 6000, 6000, 11_999.583, 100], 0.01) == :nearly_in_line(:top_right)
}
