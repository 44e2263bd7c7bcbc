import ./geometry { Positive }
import ./helpers { six, turned }

fn problem(lengths: [Positive], tolerance: Tolerance = 0) -> Problem? {
  _ = TapedOutline(six(lengths), tolerance) catch found { return found }
  none
}

test "sound lengths are accepted" {
  expect problem([4000, 3000, 4000, 3000, 5000, 5000]) is none
  expect problem([2200, 2600, 4200, 2600, 4000, 4000]) is none
  expect problem([20_000, 2000, 20_000, 2000, 20_100, 20_100], 5) is none
}

test "the first corner whose lengths make no triangle is named" {
  expect problem([4000, 3000, 4000, 3000, 7000, 7000]) == :no_triangle(:top_left)
  expect problem([4000, 3000, 4000, 3000, 5000, 1000]) == :no_triangle(:top_right)
  expect problem([4000, 3000, 1000, 3000, 5000, 5000]) == :no_triangle(:bottom_right)
  expect problem([4000, 3000, 4000, 1000, 4100, 5000]) == :no_triangle(:bottom_left)
}

test "a triangle needs more than three times the tolerance to spare" {
  expect problem([400, 300, 400, 300, 500, 500], 66.666666) is none
  expect problem([1200, 900, 1200, 900, 1500, 1500], 200) == :no_triangle(:top_left)
  expect problem([400, 300, 400, 300, 500, 500], 9_000_000_000_000) == :no_triangle(:top_left)
}

test "every corner's triangle is checked before any corner's angle" {
  expect problem([4000, 3000, 4000, 3000, 6999.9, 5000]) == :nearly_in_line(:top_left)
  expect problem([4000, 3000, 4000, 3000, 6999.9, 7000]) == :no_triangle(:top_right)
}

// In a trapezoid, the triangles' areas are as the two parallel edges are.
test "a corner's triangle needs 2% of the area" {
  diagonal: Positive = 3534.999307
  expect problem([100, 3465, 4900, 3465, 3535, 3535]) is none
  expect problem([99.999, 3465, 4900, 3465, diagonal, diagonal], 1) == :nearly_in_line(:top_left)
  expect problem([4900, 3465, 99.999, 3465, diagonal, diagonal], 1)
    == :nearly_in_line(:bottom_right)
}

// Both are rhombuses, whose sines are just over and just under 1/60.
test "a corner within a degree of a straight line is refused, however the area is shared" {
  expect problem([6000, 6000, 6000, 6000, 11_999.583, 100.004], 0.01) is none
  expect problem([6000, 6000, 6000, 6000, 11_999.584, 100], 0.01) == :nearly_in_line(:top_left)
  expect problem([6000, 6000, 6000, 6000, 11_999.583, 100], 0.01) == :nearly_in_line(:top_right)
}

test "lengths that no flat outline has disagree" {
  expect problem([4000, 3000, 4000, 3000, 5000, 5014], 3) is none
  expect problem([4000, 3000, 4000, 3000, 5000, 5015], 3) == :disagree
  expect problem([4000, 3000, 4000, 3000, 5000, 4986], 3) is none
  expect problem([4000, 3000, 4000, 3000, 5000, 4985], 3) == :disagree
}

// Only one outline fits each of these: the rectangle of 4000 by 3000.
test "the ends of the tolerance are included, to the nanometer" {
  expect problem([3997, 2997, 3997, 2997, 5003, 5003], 3) is none
  expect problem([3997, 2997, 3997, 2997, 5003, 5003], 2.999999) == :disagree
  expect problem([4003, 3003, 4003, 3003, 4997, 4997], 3) is none
  expect problem([4003, 3003, 4003, 3003, 4997, 4997], 2.999999) == :disagree
  expect problem([4000, 3000, 4000, 3000, 5000, each(4999.999999, 5000.000001)]) == :disagree
}

test "the exact lengths of a flat outline disagree if it crosses itself or caves in" {
  crossed: List<Positive> = [5000, 3000, 5000, 3000, 4000, 4000]
  dented: List<Positive> = [2000, 1300, 1300, 2000, 2400, 1100]
  var lengths = each(crossed, dented)
  for _ in 0..4 {
    expect problem(lengths, each(0, 3)) == :disagree
    lengths = turned(lengths)
  }
}

// That side gets a warning.
test "a misread short side of a long wall can still agree" {
  expect problem([20_000, 2100, 20_000, 2000, 20_100, 20_100], 5) is none
}
