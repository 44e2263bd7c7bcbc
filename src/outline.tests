import ./helpers { quad }

fn problem(coordinates: [Int], tolerance: Tolerance = 0) -> Problem? {
  _ = Outline(quad(coordinates), tolerance) catch found { return found }
  none
}

test "sound outlines are accepted, with y pointing down or up" {
  expect problem([0, 0, 4000, 100, 3900, 3000, -50, 2800]) is none
  expect problem([0, 2800, 4000, 3000, 3900, 100, -50, 0]) is none
  expect problem([0, 0, 200_000, 0, 200_000, 300, 0, 300]) is none  // a long frieze
}

test "an outline that crosses itself is refused" {
  expect problem([0, 0, 100, 0, 0, 100, 100, 100]) == :sides_cross
  expect problem([0, 0, 100, 100, 100, 0, 0, 100]) == :top_and_bottom_cross
}

test "the corner that caves in is named" {
  expect problem([70, 70, 100, 0, 100, 100, 0, 100]) == :caves_in(:top_left)
  expect problem([0, 0, 30, 70, 100, 100, 0, 100]) == :caves_in(:top_right)
  expect problem([0, 0, 100, 0, 30, 30, 0, 100]) == :caves_in(:bottom_right)
  expect problem([0, 0, 100, 0, 100, 100, 70, 30]) == :caves_in(:bottom_left)
}

test "corners that are in line, or at one point, are refused" {
  expect problem([0, 0, 100, 0, 50, 50, 0, 100]) == :in_line(:bottom_right)
  expect problem([0, 0, 0, 0, 100, 100, 0, 100]) == :in_line(:top_left)
  expect problem([0; 8]) == :in_line(:top_left)
}

test "a corner's triangle needs 2% of the area" {
  expect problem([0, 0, 100, 0, 2500, 3000, -2400, 3000]) is none
  expect problem([0, 0, 99, 0, 2500, 3000, -2400, 3000]) == :nearly_in_line(:top_left)
}

test "a corner within a degree of a straight line is refused, however the area is shared" {
  expect problem([0, 0, 6000, 0, 12_000, 101, 6000, 101]) is none
  expect problem([0, 0, 6000, 0, 12_000, 100, 6000, 100]) == :nearly_in_line(:top_left)
}

test "a tolerance that could bring three corners into line is refused" {
  kite = [0, 0, 3000, 0, 1600, 1600, 0, 3000]
  expect problem(kite, 20) is none
  expect problem(kite, 40) == :may_be_in_line(:bottom_right)
}

test "a tolerance that's larger than the wall is refused" {
  expect problem([0, 0, 10, 0, 10, 10, 0, 10], each(6, 1000, 9_000_000_000_000))
    is some(:may_be_in_line(_))
}

// With so few positions, corners often coincide or line up.
type Small = Int where -4 <= it <= 4

// Whether r and s are on opposite sides of the line through p and q. Each is the index of an x.
fn separates(points: [Small; 8], p: Int, q: Int, r: Int, s: Int) -> Bool {
  sides = [r, s].map(other => {
    (points[q] - points[p]) * (points[other + 1] - points[p + 1])
      - (points[q + 1] - points[p + 1]) * (points[other] - points[p])
  })

  sides[0] * sides[1] < 0
}

fn segments_cross(points: [Small; 8], p: Int, q: Int, r: Int, s: Int) -> Bool {
  separates(points, p, q, r, s) and separates(points, r, s, p, q)
}

test "the verdict agrees with which segments cross" (points: [Small; 8]) {
  found = problem(points.map(n => Int(n)))

  // An outline is convex exactly when its diagonals cross.
  expect (found is none | some(:nearly_in_line(_))) == segments_cross(points, 0, 4, 2, 6)
  expect (found == :sides_cross) == segments_cross(points, 2, 4, 6, 0)
  expect (found == :top_and_bottom_cross) == segments_cross(points, 0, 2, 4, 6)
}
