// A triangle that's known only by its three lengths.
import big { Integer }
import ./geometry { Positive, Tolerance }

// A corner's two sides, and the diagonal across them.
pub data Triangle { arriving: Positive, leaving: Positive, diagonal: Positive }

// Whether it's still a triangle, and not a line, however its lengths are off within the tolerance.
pub fn Triangle.is_firm(self, tolerance: Tolerance) -> Bool {
  longest = max(@arriving.units, max(@leaving.units, @diagonal.units))
  perimeter = i128(@arriving.units) + @leaving.units + @diagonal.units
  perimeter - 2 * i128(longest) > 3 * i128(tolerance.units)
}

// The square of four times the area.
pub fn Triangle.heron(self) -> Integer {
  heron_of(squared(@arriving), squared(@leaving), squared(@diagonal))
}

// Heron's formula, from the squares of the three lengths.
pub fn heron_of(x: Integer, y: Integer, z: Integer) -> Integer {
  x.mul(y).mul_int(4).sub(square(x.add(y).sub(z)))
}

// In nanometers, after the length has changed by that many.
pub fn changed(length: Positive, change: Int) -> Integer {
  Integer.from_int(length.units).add_int(change)
}

pub fn squared(length: Positive, change: Int = 0) -> Integer { square(changed(length, change)) }

pub fn square(n: Integer) -> Integer { n.mul(n) }
