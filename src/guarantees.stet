// What the user can rely on, whatever the true corners are.
//
// A true corner needn't be at a whole nanometer. So `truth` is counted in units of 1/scale of a
// nanometer, for any scale at all.
import ./geometry { Point, Positive, Sketch }
import ./ideal { Matrix, Shape, shape_of }
import ./listing
import ./outline { Outline }
import ./projection { Mark, Projection }
import ./proofs/between
import ./proofs/bounds
import ./proofs/perspective

pub spec fn is_within_tolerance(truth: Shape, scale: Int, outline: Outline) -> Bool {
  scale > 0
    and truth.is_near(shape_of(outline.corners).scaled(scale), outline.tolerance.units * scale)
}

// If an outline is accepted, the true one doesn't cross itself, cave in or have three corners in
// line.
pub proof fn true_outline_is_convex(outline: Outline, truth: Shape, scale: Int) {
  require is_within_tolerance(truth, scale, outline)
  claim truth.winds(outline.winding)

  center = shape_of(outline.corners)
  tolerance = outline.tolerance.units
  between.turn_keeps_its_sign(truth, center, tolerance, scale, outline.winding, :top_left)
  between.turn_keeps_its_sign(truth, center, tolerance, scale, outline.winding, :top_right)
  between.turn_keeps_its_sign(truth, center, tolerance, scale, outline.winding, :bottom_right)
  between.turn_keeps_its_sign(truth, center, tolerance, scale, outline.winding, :bottom_left)
}

// The claims below are about any matrix that fits. This shows that one always does.
pub proof fn true_mapping_exists(sketch: Sketch, outline: Outline, truth: Shape, scale: Int) {
  require is_within_tolerance(truth, scale, outline)
  claim perspective.formula(sketch, truth).fits(sketch, truth)

  true_outline_is_convex(outline, truth, scale)
  perspective.formula_fits(sketch, truth, outline.winding)
}

// A mark is where the homography through the measured corners puts it, to the nearest 0.1 mm.
// One that's halfway between two tenths goes to the even one.
pub proof fn mark_is_the_nearest_tenth(
  projection: Projection,
  point: Point,
  mark: Mark,
  matrix: Matrix,
) {
  spec measured = shape_of(projection.outline.corners)

  require projection.sketch.contains(point), projection.mark(point) == mark
  require matrix.fits(projection.sketch, measured)

  claim matrix.apply(point.x.units, point.y.units).rounds_to(mark.spot(), 100_000)
  claim matrix.apply(point.x.units, point.y.units).ties_to_even(mark.spot(), 100_000)

  perspective.any_fit_rounds_alike(matrix, projection.sketch, measured, point, mark.spot(), 100_000)
}

// If the true corners are within the tolerance, the true mark is within the bound of the printed
// one.
pub proof fn true_mark_is_within_the_bound(
  projection: Projection,
  point: Point,
  mark: Mark,
  truth: Shape,
  scale: Int,
  matrix: Matrix,
) {
  require projection.sketch.contains(point), projection.mark(point) == mark
  require is_within_tolerance(truth, scale, projection.outline),
    matrix.fits(projection.sketch, truth)
  claim matrix.apply(point.x.units, point.y.units)
    .is_within(mark.spot().scaled(scale), mark.radius() * scale)

  outline = projection.outline
  true_outline_is_convex(outline, truth, scale)
  bounds.extremes_bound_the_truth(
    projection.sketch,
    point,
    shape_of(outline.corners),
    outline.tolerance.units,
    outline.winding,
    mark.spot(),
    mark.radius(),
    truth,
    scale,
    matrix,
  )
}

// `Projection.mark` claims that a smaller bound fails for one of the extremes. This shows that each
// of them could be the true outline.
pub proof fn extremes_are_within_tolerance(outline: Outline, index: Int) {
  require 0 <= index < 256
  claim is_within_tolerance(
    shape_of(outline.corners).extreme(outline.tolerance.units, index),
    1,
    outline,
  )
}

// The table has a line for each row and column. This shows that those reach from edge to edge of
// the sketch, that no two are at one position, and that none is missing between them.
pub proof fn grid_covers_the_sketch(length: Positive, spacing: Positive, line: Int) {
  spec last = listing.line_count(length, spacing) - 1
  spec gap = listing.position(length, spacing, line + 1) - listing.position(length, spacing, line)

  require 0 <= line

  claim last >= 1
  claim listing.position(length, spacing, 0) == 0,
    listing.position(length, spacing, last) == length.units
  claim if line < last { 0 < gap <= spacing.units }
  claim if line + 1 < last { gap == spacing.units }
}
