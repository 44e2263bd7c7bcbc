// Makes an edge's ruler from six taped lengths.
import big { Integer }
import ./area_limits
import ./edge_ideal { tapes_of }
import ./geometry { Corner, Edge, squared }
import ./proofs/areas
import ./proofs/tapes
import ./roots { floor_sqrt, is_floor_sqrt }
import ./ruler { Ruler, Span }
import ./taped { TapedOutline, triangle_at }

// The area of one corner's triangle, as a multiple of another's.
data Ratio { numerator: Integer, denominator: Integer }

// It's no more than the area at `corner` over the area at `other`, in any outline that fits.
spec fn Ratio.is_lower_limit(self, outline: TapedOutline, corner: Corner, other: Corner) -> Bool {
  (light, heavy) = (@numerator.value(), @denominator.value())
  (taped, tolerance) = (tapes_of(outline.lengths), outline.tolerance.units)
  light > 0 and heavy > 0 and tapes.are_limits(heavy, light, taped, tolerance, other, corner)
}

// No length is adjusted to agree with the others. The edge has its own, and the two triangles that
// weigh its corners have the other five.
pub fn taped_ruler(outline: TapedOutline, edge: Edge) -> Ruler {
  claim tapes.is_ruler_for(result, tapes_of(outline.lengths), outline.tolerance.units, edge)

  length = outline.lengths.at(edge.tape)
  tolerance = outline.tolerance.units
  (start, end) = (edge.start.opposite, edge.end.opposite)

  // A distance is least when the end is lightest against the start, and most when the start is
  // lightest against the end. Each of those ratios is rounded down, which moves its limit outward.
  Ruler(
    measured: span(squared(length), measured_ratio(outline, end, start)),
    least: span(squared(length, -tolerance), least_ratio(outline, end, start)),
    most: span(squared(length, tolerance), least_ratio(outline, start, end).inverse()),
  )
}

fn span(squared_length: Integer, end_to_start: Ratio) -> Span {
  Ratio { numerator, denominator } = end_to_start
  Span { squared_length, start_weight: denominator, end_weight: numerator }
}

fn measured_ratio(outline: TapedOutline, corner: Corner, other: Corner) -> Ratio {
  spec taped = tapes_of(outline.lengths)
  claim result.numerator.value() > 0, result.denominator.value() > 0
  claim tapes.are_weights(
    result.denominator.value(),
    result.numerator.value(),
    taped.trio(other).heron(),
    taped.trio(corner).heron(),
  )

  root_ratio(
    triangle_at(outline.lengths, corner).heron(),
    triangle_at(outline.lengths, other).heron(),
  )
}

// The closer of two limits. The one from all four triangles is far closer near a straight corner.
// But its areas are rounded, so only the one from two can give a bound of 0.
fn least_ratio(outline: TapedOutline, corner: Corner, other: Corner) -> Ratio {
  claim result.is_lower_limit(outline, corner, other)

  by_two = least_ratio_by_two_triangles(outline, corner, other)
  by_four = least_ratio_by_four_triangles(outline, corner, other)
  if by_two.is_less_than(by_four) { by_four } else { by_two }
}

fn least_ratio_by_two_triangles(outline: TapedOutline, corner: Corner, other: Corner) -> Ratio {
  claim result.is_lower_limit(outline, corner, other)

  proof areas.areas_are_positive(tapes_of(outline.lengths).trio(corner), outline.tolerance.units)
  proof areas.areas_are_positive(tapes_of(outline.lengths).trio(other), outline.tolerance.units)
  root_ratio(
    triangle_at(outline.lengths, corner).least_heron(outline.tolerance),
    triangle_at(outline.lengths, other).most_heron(outline.tolerance),
  )
}

fn least_ratio_by_four_triangles(outline: TapedOutline, corner: Corner, other: Corner) -> Ratio {
  claim result.is_lower_limit(outline, corner, other)

  Ratio {
    numerator: area_limits.limits_at(outline, corner).least,
    denominator: area_limits.limits_at(outline, other).most,
  }
}

// The square root of `dividend / divisor`, rounded down. Multiplying both by the divisor leaves one
// root to round, and that's a whole number if the lengths are exactly those of a flat outline.
fn root_ratio(dividend: Integer, divisor: Integer) -> Ratio {
  proved require dividend.value() > 0, divisor.value() > 0
  claim result.denominator == divisor
  claim is_floor_sqrt(result.numerator.value(), divisor.value() * dividend.value())
  claim result.numerator.value() > 0

  Ratio { numerator: floor_sqrt(divisor.mul(dividend)), denominator: divisor }
}

fn Ratio.inverse(self) -> Ratio { Ratio { numerator: @denominator, denominator: @numerator } }

fn Ratio.is_less_than(self, other: Ratio) -> Bool {
  @numerator.mul(other.denominator).compare(other.numerator.mul(@denominator)) < 0
}
