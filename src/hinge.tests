// Compares the verdict with a search in floating point, which shares no formula with the program:
// six lengths are those of a flat, convex outline exactly when its four angles add up to a full
// turn.
import math { tau }
import ./geometry { Corner, Length }
import ./helpers { six }
import ./taped { triangle_at }

// This covers the search's own rounding, in millimeters.
const float_error = 0.0000001

fn angle(a: F64, b: F64, opposite: F64) -> F64 {
  ((a * a + b * b - opposite * opposite) / (2.0 * a * b)).acos()
}

// The angles from the top left around to the bottom left.
fn angles(lengths: [F64]) -> List<F64> {
  List.filled_by(4, at => angle(lengths[(at + 3) % 4], lengths[at], lengths[4 + at % 2]))
}

fn excess_angle(lengths: [F64]) -> F64 { angles(lengths).sum() - tau }

fn with_longer_diagonals(lengths: [F64], change: F64) -> List<F64> {
  List.filled_by(6, at => if at < 4 { lengths[at] - change } else { lengths[at] + change })
}

// The top, right, bottom, left, rising and falling lengths between four corners' x and y.
fn tape(corners: [F64]) -> List<F64> {
  [(0, 2), (2, 4), (4, 6), (6, 0), (6, 2), (0, 4)].map(((a, b)) => {
    (corners[a] - corners[b]).hypot(corners[a + 1] - corners[b + 1])
  })
}

fn is_convex(corners: [F64]) -> Bool {
  turns = [0, 2, 4, 6].map(a => {
    (b, c) = ((a + 2) % 8, (a + 4) % 8)
    (corners[b] - corners[a]) * (corners[c + 1] - corners[b + 1])
      - (corners[b + 1] - corners[a + 1]) * (corners[c] - corners[b])
  })

  turns.all(turn => turn > 0.0) or turns.all(turn => turn < 0.0)
}

// Finds lengths within the tolerance whose angles come closest to a full turn, and walks around
// them.
fn best_outline(lengths: [F64], tolerance: F64) -> List<F64> {
  var low = -tolerance, high = tolerance
  for _ in 0..60 {
    middle = (low + high) / 2.0
    if excess_angle(with_longer_diagonals(lengths, middle)) < 0.0 {
      low = middle
    } else {
      high = middle
    }
  }

  found = with_longer_diagonals(lengths, low)
  var corners: List<F64> = [0.0, 0.0], heading = 0.0
  for side in 0..3 {
    corners.push(corners[2 * side] + found[side] * heading.cos())
    corners.push(corners[2 * side + 1] + found[side] * heading.sin())
    heading += tau / 2.0 - angles(found)[side + 1]
  }

  corners
}

type Coordinate = Int where -20 <= it <= 20
type Millimeters = Int where 0 <= it <= 40

// Any four corners, whether they're convex, dented or crossed, taped with errors that may be up to
// twice the tolerance.
data Taping { corners: [Coordinate; 8], tolerance: Millimeters, errors: [Coordinate; 6] }

test "lengths agree exactly when a flat, convex outline fits them" (tapings: [Taping; 50]) {
  for taping in tapings { expect_right_verdict(taping) }
}

fn expect_right_verdict(taping: Taping) {
  corners = taping.corners.map(n => F64(n) * 100.0)
  tolerance = F64(taping.tolerance)
  exact = tape(corners)
  measured =
    List.filled_by(6, at => (exact[at] + F64(taping.errors[at]) * tolerance / 10.0).round())
  if measured.any(length => length <= 0.0) { return }

  lengths = six(measured.map(length => Length(length.to_int() else panic("it's small"))))
  slack = Length(taping.tolerance)
  if not Corner.all.all(corner => triangle_at(lengths, corner).is_firm(slack)) { return }

  found = best_outline(measured, tolerance)
  if lengths_agree(lengths, slack) {
    expect fits(found, measured, tolerance + float_error)
  } else {
    expect not fits(found, measured, tolerance - float_error)
    expect not fits(corners, measured, tolerance - float_error)
  }
}

fn fits(corners: [F64], measured: [F64], tolerance: F64) -> Bool {
  exact = tape(corners)
  errors = List.filled_by(6, at => (exact[at] - measured[at]).abs())
  is_convex(corners) and errors.all(error => error <= tolerance)
}
