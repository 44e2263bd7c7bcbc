// Decides whether any flat, convex outline has six lengths within the tolerance.
//
// Five lengths fix a flat outline, as two triangles hinged on the rising diagonal, so the falling
// one is too short, exact or too long. In a convex outline, lengthening a side lengthens the
// falling diagonal, and lengthening the rising one shortens it. So two cases settle it: long sides
// with short diagonals, and short sides with long diagonals. If the falling diagonal is too short
// in the first and too long in the second, it's exact somewhere on the way from one to the other.
import big { Integer }
import ./geometry { Lengths, Tolerance }
import ./triangle { changed, heron_of, square }

// Each corner's triangle has to be firm, so that none goes flat on that way.
pub fn lengths_agree(lengths: Lengths, tolerance: Tolerance) -> Bool {
  stretched(lengths, tolerance.units).falling_fit() != :too_long
    and stretched(lengths, -tolerance.units).falling_fit() != :too_short
}

// Six lengths in nanometers.
data Frame {
  top: Integer,
  right: Integer,
  bottom: Integer,
  left: Integer,
  rising: Integer,
  falling: Integer,
}

// Adds `change` to the sides, and takes it from the diagonals.
fn stretched(lengths: Lengths, change: Int) -> Frame {
  Frame {
    top: changed(lengths.top, change),
    right: changed(lengths.right, change),
    bottom: changed(lengths.bottom, change),
    left: changed(lengths.left, change),
    rising: changed(lengths.rising, -change),
    falling: changed(lengths.falling, -change),
  }
}

type Fit = too_short | exact | too_long

// Compares the falling diagonal with the shortest way between its corners that crosses the rising
// one. If the hinged outline caves in, that way runs along two sides, which are longer than it.
fn Frame.falling_fit(self) -> Fit {
  if not is_convex_at(@top, @right, @left, @bottom, @rising) { return :too_short }
  if not is_convex_at(@left, @bottom, @top, @right, @rising) { return :too_short }

  // In a flat outline, this is the product of four times each triangle's area.
  product = cosine_term(@top, @rising, @left)
    .mul(cosine_term(@right, @rising, @bottom))
    .sub(cosine_term(@top, @right, @falling).mul(square(@rising)).mul_int(2))
  if product.sign() < 0 { return :too_short }

  upper = heron_of(square(@top), square(@rising), square(@left))
  lower = heron_of(square(@right), square(@rising), square(@bottom))
  order = square(product).compare(upper.mul(lower))
  if order < 0 { :too_short } else if order == 0 { :exact } else { :too_long }
}

// Whether the two triangles' angles at one end of the hinge add up to less than 180 degrees, which
// is when their cosines add up to more than 0. The near sides meet at that end.
fn is_convex_at(
  upper_near: Integer,
  lower_near: Integer,
  upper_far: Integer,
  lower_far: Integer,
  hinge: Integer,
) -> Bool {
  upper = cosine_term(upper_near, hinge, upper_far).mul(lower_near)
  lower = cosine_term(lower_near, hinge, lower_far).mul(upper_near)
  upper.add(lower).sign() > 0
}

// Twice the product of two sides of a triangle and the cosine of the angle between them.
fn cosine_term(a: Integer, b: Integer, opposite: Integer) -> Integer {
  square(a).add(square(b)).sub(square(opposite))
}
