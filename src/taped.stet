// Decides whether six taped lengths can be used, and if not, says why.
import ./geometry { Corner, Lengths, Tolerance }
import ./hinge { lengths_agree }
import ./outline { area_limit, straightness_limit }
import ./triangle { Triangle, squared }

pub type Problem =
  | no_triangle(Corner)  // As measured or within the tolerance, its sides don't span the diagonal.
  | nearly_in_line(Corner)
  | disagree

// A wall area whose lengths have passed the checks.
pub type TapedOutline { pub readonly lengths: Lengths, pub readonly tolerance: Tolerance }

pub fn TapedOutline.new(lengths: Lengths, tolerance: Tolerance) -> TapedOutline {
  if loose_corner(lengths, tolerance) is some(corner) { fail Problem.no_triangle(corner) }
  if unstable_corner(lengths) is some(corner) { fail Problem.nearly_in_line(corner) }
  if not lengths_agree(lengths, tolerance) { fail Problem.disagree }

  TapedOutline { lengths, tolerance }
}

pub fn triangle_at(lengths: Lengths, corner: Corner) -> Triangle {
  Lengths { top, right, bottom, left, rising, falling } = lengths
  match corner {
    :top_left => Triangle { arriving: left, leaving: top, diagonal: rising }
    :top_right => Triangle { arriving: top, leaving: right, diagonal: falling }
    :bottom_right => Triangle { arriving: right, leaving: bottom, diagonal: rising }
    :bottom_left => Triangle { arriving: bottom, leaving: left, diagonal: falling }
  }
}

fn loose_corner(lengths: Lengths, tolerance: Tolerance) -> Corner? {
  Corner.all.first_where(corner => not triangle_at(lengths, corner).is_firm(tolerance))
}

fn unstable_corner(lengths: Lengths) -> Corner? {
  Corner.all.first_where(corner => not is_stable(lengths, corner))
}

// These are the limits that corners have, with both sides squared.
fn is_stable(lengths: Lengths, corner: Corner) -> Bool {
  own = triangle_at(lengths, corner)
  opposite = triangle_at(lengths, corner.opposite)

  // Four times the area is twice the product of the two sides and the sine of their angle.
  squared_sides = squared(own.arriving).mul(squared(own.leaving)).mul_int(4)

  own.heron().mul_int((area_limit - 1) * (area_limit - 1)).compare(opposite.heron()) >= 0
    and own.heron().mul_int(straightness_limit * straightness_limit).compare(squared_sides) >= 0
}
