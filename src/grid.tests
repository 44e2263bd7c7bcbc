fn positions(length: Positive, spacing: Positive) -> List<Length> {
  lines = Lines { length, spacing }
  List.filled_by(lines.last() + 1, line => lines.position(line))
}

test "lines run from edge to edge" {
  expect positions(100, 50) == [0, 50, 100]
  expect positions(0.3, 0.1) == [0, 0.1, 0.2, 0.3]
}

test "the far edge is a line even if the spacing doesn't reach it evenly" {
  expect positions(110, 50) == [0, 50, 100, 110]
  expect positions(30, 50) == [0, 30]
  expect positions(9_000_000_000_000, 8_000_000_000_000)
    == [0, 8_000_000_000_000, 9_000_000_000_000]
}
