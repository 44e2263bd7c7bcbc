// What the user can rely on, whatever the true corners are.
//
// A true corner needn't be at a whole nanometer. So `truth` is counted in units of 1/scale of a
// nanometer, for any scale at all.
import ./ideal { Shape, shape_of }
import ./outline { Outline }
import ./proofs/between

pub spec fn is_within_tolerance(truth: Shape, scale: Int, outline: Outline) -> Bool {
  scale > 0
    and truth.is_near(shape_of(outline.corners).scaled(scale), outline.tolerance.units * scale)
}

// If an outline is accepted, the true one doesn't cross itself, cave in or have three corners in
// line.
pub proof fn true_outline_is_convex(outline: Outline, truth: Shape, scale: Int) {
  require is_within_tolerance(truth, scale, outline)
  claim truth.winds(outline.winding)

  center = shape_of(outline.corners)
  tolerance = outline.tolerance.units
  between.turn_keeps_its_sign(truth, center, tolerance, scale, outline.winding, :top_left)
  between.turn_keeps_its_sign(truth, center, tolerance, scale, outline.winding, :top_right)
  between.turn_keeps_its_sign(truth, center, tolerance, scale, outline.winding, :bottom_right)
  between.turn_keeps_its_sign(truth, center, tolerance, scale, outline.winding, :bottom_left)
}
