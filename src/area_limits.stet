// Limits the area of a corner's triangle by all six lengths.
//
// Near a straight corner, the triangle's own three lengths say little about its area. But either
// diagonal cuts a convex outline in two, so the triangles at a corner and its opposite add up to
// those at its neighbors. The other three triangles then say much more.
import big { Integer }
import ./arithmetic { larger, smaller }
import ./edge_ideal { tapes_of }
import ./geometry { Corner }
import ./proofs/areas
import ./proofs/tapes
import ./roots { floor_sqrt }
import ./taped { TapedOutline, triangle_at }

// Each is four times an area, in square nanometers.
pub data AreaLimits { least: Integer, most: Integer }

pub spec fn AreaLimits.hold(self, outline: TapedOutline, corner: Corner) -> Bool {
  (taped, tolerance) = (tapes_of(outline.lengths), outline.tolerance.units)
  @least.value() > 0
    and @most.value() > 0
    and tapes.area_is_at_least(@least.value(), taped, tolerance, corner)
    and tapes.area_is_at_most(@most.value(), taped, tolerance, corner)
}

pub fn limits_at(outline: TapedOutline, corner: Corner) -> AreaLimits {
  claim never panics except ["deep recursion"]
  claim terminates
  claim result.hold(outline, corner)

  own = own_limits(outline, corner)
  previous = own_limits(outline, corner.previous)
  next = own_limits(outline, corner.next)
  opposite = own_limits(outline, corner.opposite)
  left_over = AreaLimits {
    least: previous.least.add(next.least).sub(opposite.most),
    most: previous.most.add(next.most).sub(opposite.least),
  }

  // The others are too vague to help if they can't even show that this triangle has an area.
  if left_over.least.sign() <= 0 { return own }

  proof tapes.opposite_areas_add_up(corner)
  prove left_over.hold(outline, corner)
  AreaLimits { least: larger(own.least, left_over.least), most: smaller(own.most, left_over.most) }
}

// From the triangle's own three lengths, rounded outward.
fn own_limits(outline: TapedOutline, corner: Corner) -> AreaLimits {
  claim never panics except ["deep recursion"]
  claim terminates
  claim result.hold(outline, corner), result.least.value() <= result.most.value()

  triangle = triangle_at(outline.lengths, corner)
  proof areas.areas_are_positive(triangle.trio(), outline.tolerance.units)
  least = floor_sqrt(triangle.least_heron(outline.tolerance))
  most = floor_sqrt(triangle.most_heron(outline.tolerance)).add_int(1)
  proof tapes.roots_limit_the_area(
    least.value(),
    most.value(),
    tapes_of(outline.lengths),
    outline.tolerance.units,
    corner,
  )
  AreaLimits { least, most }
}
