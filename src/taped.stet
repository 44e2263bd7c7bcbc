// Decides whether six taped lengths can be used, and if not, says why.
import ./edge_ideal { Tapes, tapes_of }
import ./geometry { Corner, Lengths, Tolerance, squared }
import ./hinge { lengths_agree }
import ./outline { area_limit, straightness_limit }
import ./proofs/agreement { agree }
import ./triangle { Triangle }

pub type Problem =
  | no_triangle(Corner)  // As measured or within the tolerance, its sides don't span the diagonal.
  | nearly_in_line(Corner)
  | disagree

// A wall area whose lengths have passed the checks.
pub type TapedOutline { pub readonly lengths: Lengths, pub readonly tolerance: Tolerance }
  claim is_usable(tapes_of(@lengths), @tolerance.units)

// The rule for which lengths are accepted.
pub spec fn is_usable(tapes: Tapes, tolerance: Int) -> Bool {
  tapes.are_firm(tolerance) and tapes.are_stable() and agree(tapes, tolerance)
}

pub fn TapedOutline.new(lengths: Lengths, tolerance: Tolerance) -> TapedOutline {
  spec tapes = tapes_of(lengths)
  claim never panics except ["deep recursion"]
  claim terminates
  claim succeeds == is_usable(tapes, tolerance.units)
  claim if succeeds { result.lengths == lengths and result.tolerance == tolerance }
  claim (fails Problem.disagree)
    == (tapes.are_firm(tolerance.units)
      and tapes.are_stable()
      and not agree(tapes, tolerance.units))

  if loose_corner(lengths, tolerance) is some(corner) { fail Problem.no_triangle(corner) }
  if unstable_corner(lengths) is some(corner) { fail Problem.nearly_in_line(corner) }
  if not lengths_agree(lengths, tolerance) { fail Problem.disagree }

  TapedOutline { lengths, tolerance }
}

pub fn triangle_at(lengths: Lengths, corner: Corner) -> Triangle {
  claim result.trio() == tapes_of(lengths).trio(corner)

  Lengths { top, right, bottom, left, rising, falling } = lengths
  match corner {
    :top_left => Triangle { arriving: left, leaving: top, diagonal: rising }
    :top_right => Triangle { arriving: top, leaving: right, diagonal: falling }
    :bottom_right => Triangle { arriving: right, leaving: bottom, diagonal: rising }
    :bottom_left => Triangle { arriving: bottom, leaving: left, diagonal: falling }
  }
}

fn loose_corner(lengths: Lengths, tolerance: Tolerance) -> Corner? {
  claim (result is none) == tapes_of(lengths).are_firm(tolerance.units)

  Corner.all.first_where(corner => not triangle_at(lengths, corner).is_firm(tolerance))
}

fn unstable_corner(lengths: Lengths) -> Corner? {
  claim (result is none) == tapes_of(lengths).are_stable()

  Corner.all.first_where(corner => not is_stable(lengths, corner))
}

// These are the limits that corners have, with both sides squared.
fn is_stable(lengths: Lengths, corner: Corner) -> Bool {
  claim result == tapes_of(lengths).are_stable_at(corner)

  own = triangle_at(lengths, corner)
  opposite = triangle_at(lengths, corner.opposite)

  // Four times the area is twice the product of the two sides and the sine of their angle.
  squared_sides = squared(own.arriving).mul(squared(own.leaving)).mul_int(4)

  own.heron().mul_int((area_limit - 1) * (area_limit - 1)).compare(opposite.heron()) >= 0
    and own.heron().mul_int(straightness_limit * straightness_limit).compare(squared_sides) >= 0
}
