// Decides whether a measured outline can be used, and if not, says why.
import ./extremes { all_extremes }
import ./geometry { Corner, Quad, Tolerance }

// A corner is nearly straight if the sine of its angle is under 1/60, which is about 1 degree.
const straightness_limit = 60

// A corner's triangle has to hold 1/50 of the outline's area. The mapping weighs each corner by
// such an area, so a smaller one would crowd the grid to one side, and magnify every error.
const area_limit = 50

// A corner that's "in line" is in line with its two neighbors.
pub type Problem =
  | sides_cross
  | top_and_bottom_cross
  | caves_in(Corner)
  | in_line(Corner)
  | nearly_in_line(Corner)
  | may_be_in_line(Corner)  // The measured outline is sound, but one within the tolerance isn't.

// A wall area that has passed the checks.
pub type Outline { pub readonly corners: Quad, pub readonly extremes: List<Quad> }

pub fn Outline.new(corners: Quad, tolerance: Tolerance) -> Outline {
  if shape_problem(corners) is some(problem) { fail problem }
  winding = corners.turn(:top_left).sign()
  if unstable_corner(corners, winding) is some(corner) { fail Problem.nearly_in_line(corner) }

  extremes = all_extremes(corners, tolerance)
  for extreme in extremes {
    if unstable_corner(extreme, winding) is some(corner) { fail Problem.may_be_in_line(corner) }
  }

  Outline { corners, extremes }
}

// A convex outline turns the same way at every corner. Either way will do, since y may point up or
// down. One that caves in has one odd turn, and one that crosses itself has two.
fn shape_problem(quad: Quad) -> Problem? {
  if Corner.all.first_where(corner => quad.turn(corner).is_zero()) is some(corner) {
    return :in_line(corner)
  }

  winding = quad.turn(:top_left).sign()
  problem_with_turns(
    quad.turn(:top_right).sign() == winding,
    quad.turn(:bottom_right).sign() == winding,
    quad.turn(:bottom_left).sign() == winding,
  )
}

// Each column says whether that corner turns the same way as the top-left one.
table problem_with_turns(top_right: Bool, bottom_right: Bool, bottom_left: Bool) -> Problem? {
  true  | true  | true  => none
  false | false | false => :caves_in(:top_left)
  false | true  | true  => :caves_in(:top_right)
  true  | false | true  => :caves_in(:bottom_right)
  true  | true  | false => :caves_in(:bottom_left)
  true  | false | false => :sides_cross
  false | _     | _     => :top_and_bottom_cross
}

fn unstable_corner(quad: Quad, winding: Int) -> Corner? {
  Corner.all.first_where(corner => not is_stable(quad, corner, winding))
}

// `winding` is the sign that every turn should have.
fn is_stable(quad: Quad, corner: Corner, winding: Int) -> Bool {
  turn = quad.turn(corner)
  area = turn.add(quad.turn(corner.opposite))

  // A turn is the product of its two edges' lengths and the sine of its angle.
  squared_edges =
    quad.edge(corner.previous).squared_length().mul(quad.edge(corner).squared_length())

  turn.sign() == winding
    and turn.mul_int(area_limit).abs().compare(area.abs()) >= 0
    and turn.mul_int(straightness_limit).pow(2).compare(squared_edges) >= 0
}
