// Decides whether any flat, convex outline has six lengths within the tolerance.
//
// Five lengths fix a flat outline, as two triangles hinged on the rising diagonal, so the falling
// one is too short, exact or too long. In a convex outline, lengthening a side lengthens the
// falling diagonal, and lengthening the rising one shortens it. So two cases settle it: long sides
// with short diagonals, and short sides with long diagonals. If the falling diagonal is too short
// in the first and too long in the second, it's exact somewhere on the way from one to the other.
import big { Integer }
import ./arithmetic { square }
import ./edge_ideal { Tapes, tapes_of }
import ./geometry { Lengths, Tolerance, changed }
import ./proofs/agreement { agree, cosine, overshoots, reaches, stretch }
import ./triangle { heron_of }

// Each corner's triangle has to be firm, so that none goes flat on that way.
pub fn lengths_agree(lengths: Lengths, tolerance: Tolerance) -> Bool {
  claim result == agree(tapes_of(lengths), tolerance.units)

  stretched(lengths, tolerance.units).falling_fit() != :too_long
    and stretched(lengths, -tolerance.units).falling_fit() != :too_short
}

// Six lengths in nanometers.
data Frame {
  top: Integer,
  right: Integer,
  bottom: Integer,
  left: Integer,
  rising: Integer,
  falling: Integer,
}

spec fn Frame.tapes(self) -> Tapes {
  Tapes {
    top: @top.value(),
    right: @right.value(),
    bottom: @bottom.value(),
    left: @left.value(),
    rising: @rising.value(),
    falling: @falling.value(),
  }
}

// Adds `change` to the sides, and takes it from the diagonals.
fn stretched(lengths: Lengths, change: Int) -> Frame {
  proved require change > Int.min_value()
  claim result.tapes() == stretch(tapes_of(lengths), change)

  Frame {
    top: changed(lengths.top, change),
    right: changed(lengths.right, change),
    bottom: changed(lengths.bottom, change),
    left: changed(lengths.left, change),
    rising: changed(lengths.rising, -change),
    falling: changed(lengths.falling, -change),
  }
}

type Fit = too_short | exact | too_long

// Compares the falling diagonal with the shortest way between its corners that crosses the rising
// one. If the hinged outline caves in, that way runs along two sides, which are longer than it.
fn Frame.falling_fit(self) -> Fit {
  claim (result != :too_short) == reaches(@tapes())
  claim (result == :too_long) == overshoots(@tapes())

  if not (@bulges() and @flipped().bulges()) { return :too_short }

  product = @area_product()
  if product.sign() < 0 { return :too_short }

  upper = heron_of(square(@top), square(@rising), square(@left))
  lower = heron_of(square(@right), square(@rising), square(@bottom))
  order = square(product).compare(upper.mul(lower))
  if order < 0 { :too_short } else if order == 0 { :exact } else { :too_long }
}

// Whether the two triangles' angles at the top right add up to less than 180 degrees, which is when
// their cosines add up to more than 0.
fn Frame.bulges(self) -> Bool {
  claim result == agreement.bulges(@tapes())

  upper = cosine_term(@top, @rising, @left).mul(@right)
  lower = cosine_term(@right, @rising, @bottom).mul(@top)
  upper.add(lower).sign() > 0
}

// Swaps the top-right and bottom-left corners.
fn Frame.flipped(self) -> Frame {
  claim result.tapes() == agreement.flipped(@tapes())

  Frame { ..self, top: @left, right: @bottom, bottom: @right, left: @top }
}

// In a flat outline, this is 16 times the product of the two triangles' areas. It grows with the
// falling diagonal.
fn Frame.area_product(self) -> Integer {
  claim result.value() == agreement.area_product(@tapes())

  cosine_term(@top, @rising, @left)
    .mul(cosine_term(@right, @rising, @bottom))
    .sub(cosine_term(@top, @right, @falling).mul(square(@rising)).mul_int(2))
}

// Twice the product of two sides of a triangle and the cosine of the angle between them.
fn cosine_term(a: Integer, b: Integer, opposite: Integer) -> Integer {
  claim result.value() == cosine(a.value(), b.value(), opposite.value())

  square(a).add(square(b)).sub(square(opposite))
}
