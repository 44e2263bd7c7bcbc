// A triangle that's known only by its three lengths.
import big { Integer }
import ./arithmetic { smaller, square }
import ./edge_ideal { Trio, heron }
import ./geometry { Positive, Tolerance, squared }
import ./proofs/algebra { square_of }
import ./proofs/areas { limits_of }

// A corner's two sides, and the diagonal across them.
pub data Triangle { arriving: Positive, leaving: Positive, diagonal: Positive }

pub spec fn Triangle.trio(self) -> Trio {
  Trio { a: @arriving.units, b: @leaving.units, c: @diagonal.units }
}

// Whether it's still a triangle, and not a line, however its lengths are off within the tolerance.
pub fn Triangle.is_firm(self, tolerance: Tolerance) -> Bool {
  claim result == @trio().is_firm(tolerance.units)

  longest = max(@arriving.units, max(@leaving.units, @diagonal.units))
  perimeter = i128(@arriving.units) + @leaving.units + @diagonal.units
  perimeter - 2 * i128(longest) > 3 * i128(tolerance.units)
}

// The square of four times the area.
pub fn Triangle.heron(self) -> Integer {
  claim result.value() == @trio().heron()

  heron_of(squared(@arriving), squared(@leaving), squared(@diagonal))
}

// The area rises and then falls as any one length grows, so it's least with each at an end.
pub fn Triangle.least_heron(self, tolerance: Tolerance) -> Integer {
  claim result.value() == limits_of(@trio(), tolerance.units).least()

  [low, high] = squared_ends(@arriving, tolerance)
  ys = squared_ends(@leaving, tolerance)
  zs = squared_ends(@diagonal, tolerance)
  smaller(least_heron_with(low, ys, zs), least_heron_with(high, ys, zs))
}

fn least_heron_with(x: Integer, ys: [Integer; 2], zs: [Integer; 2]) -> Integer {
  smaller(
    smaller(heron_of(x, ys[0], zs[0]), heron_of(x, ys[0], zs[1])),
    smaller(heron_of(x, ys[1], zs[0]), heron_of(x, ys[1], zs[1])),
  )
}

// The area grows with each length, until the angle across from it is a right angle.
pub fn Triangle.most_heron(self, tolerance: Tolerance) -> Integer {
  claim result.value() == limits_of(@trio(), tolerance.units).most()

  heron_of(
    best_square(@arriving, @leaving, @diagonal, tolerance),
    best_square(@leaving, @diagonal, @arriving, tolerance),
    best_square(@diagonal, @arriving, @leaving, tolerance),
  )
}

// The square of `length` that gives the most area, if the other two are as long as they can be.
fn best_square(length: Positive, a: Positive, b: Positive, tolerance: Tolerance) -> Integer {
  spec t = tolerance.units
  claim result.value() == max(
    square_of(length.units - t),
    min(square_of(length.units + t), square_of(a.units + t) + square_of(b.units + t)),
  )

  [least, most] = squared_ends(length, tolerance)
  hypotenuse = squared(a, tolerance.units).add(squared(b, tolerance.units))
  if hypotenuse.compare(least) < 0 { least } else { smaller(hypotenuse, most) }
}

fn squared_ends(length: Positive, tolerance: Tolerance) -> [Integer; 2] {
  [squared(length, -tolerance.units), squared(length, tolerance.units)]
}

// Heron's formula, from the squares of the three lengths.
pub fn heron_of(x: Integer, y: Integer, z: Integer) -> Integer {
  claim result.value() == heron(x.value(), y.value(), z.value())

  x.mul(y).mul_int(4).sub(square(x.add(y).sub(z)))
}
