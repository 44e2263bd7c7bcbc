// Decides whether a measured outline can be used, and if not, says why.
import ./extremes { all_extremes }
import ./geometry { Corner, Quad, Tolerance }
import ./ideal { has_sign, shape_of }

// A corner is nearly straight if the sine of its angle is under 1/60, which is about 1 degree.
pub const straightness_limit = 60

// A corner's triangle has to hold 1/50 of the outline's area. The mapping weighs each corner by
// such an area, so a smaller one would crowd the grid to one side, and magnify every error.
pub const area_limit = 50

// A corner that's "in line" is in line with its two neighbors.
pub type Problem =
  | sides_cross
  | top_and_bottom_cross
  | caves_in(Corner)
  | in_line(Corner)
  | nearly_in_line(Corner)
  | may_be_in_line(Corner)  // The measured outline is sound, but one within the tolerance isn't.

// A wall area that has passed the checks.
pub type Outline {
  pub readonly corners: Quad,
  pub readonly tolerance: Tolerance,
  pub readonly winding: Int,  // the sign of every turn
  pub readonly extremes: List<Quad>,
}
  claim shape_of(@corners).is_usable(@tolerance.units, @winding)
  claim shape_of(@corners).is_in_reach(1 << 63)
  claim @extremes.size == 256
  claim every index in 0..256 {
    shape_of(@extremes[index]) == shape_of(@corners).extreme(@tolerance.units, index)
  }

pub fn Outline.new(corners: Quad, tolerance: Tolerance) -> Outline {
  proved require shape_of(corners).is_in_reach(1 << 63)  // Any corners that come from Points are.
  claim never panics except ["deep recursion"]
  claim terminates
  claim succeeds
    == (shape_of(corners).is_usable(tolerance.units, 1)
      or shape_of(corners).is_usable(tolerance.units, -1))
  claim if succeeds { result.corners == corners and result.tolerance == tolerance }

  if shape_problem(corners) is some(problem) { fail problem }
  winding = corners.turn(:top_left).sign()
  if unstable_corner(corners, winding) is some(corner) { fail Problem.nearly_in_line(corner) }

  extremes = all_extremes(corners, tolerance)
  for extreme in extremes {
    if unstable_corner(extreme, winding) is some(corner) { fail Problem.may_be_in_line(corner) }
  }

  Outline { corners, tolerance, winding, extremes }
}

// A convex outline turns the same way at every corner. Either way will do, since y may point up or
// down. One that caves in has one odd turn, and one that crosses itself has two.
fn shape_problem(quad: Quad) -> Problem? {
  claim (result is none) == (shape_of(quad).winds(1) or shape_of(quad).winds(-1))

  if Corner.all.first_where(corner => quad.turn(corner).is_zero()) is some(corner) {
    return :in_line(corner)
  }

  winding = quad.turn(:top_left).sign()
  problem_with_turns(
    quad.turn(:top_right).sign() == winding,
    quad.turn(:bottom_right).sign() == winding,
    quad.turn(:bottom_left).sign() == winding,
  )
}

// Each column says whether that corner turns the same way as the top-left one.
table problem_with_turns(top_right: Bool, bottom_right: Bool, bottom_left: Bool) -> Problem? {
  true  | true  | true  => none
  false | false | false => :caves_in(:top_left)
  false | true  | true  => :caves_in(:top_right)
  true  | false | true  => :caves_in(:bottom_right)
  true  | true  | false => :caves_in(:bottom_left)
  true  | false | false => :sides_cross
  false | _     | _     => :top_and_bottom_cross
}

fn unstable_corner(quad: Quad, winding: Int) -> Corner? {
  require winding is -1 | 1
  claim (result is none) == shape_of(quad).is_stable(winding)

  Corner.all.first_where(corner => not is_stable(quad, corner, winding))
}

// `winding` is the sign that every turn should have.
fn is_stable(quad: Quad, corner: Corner, winding: Int) -> Bool {
  require winding is -1 | 1
  claim result == shape_of(quad).is_stable_at(corner, winding)

  turn = quad.turn(corner)
  area = turn.add(quad.turn(corner.opposite))

  // A turn is the product of its two edges' lengths and the sine of its angle.
  squared_edges = quad.squared_edge(corner.previous).mul(quad.squared_edge(corner))
  scaled_turn = turn.mul_int(straightness_limit)

  prove area.value() == shape_of(quad).turn(:top_left) + shape_of(quad).turn(:bottom_right)
  prove (turn.sign() == winding) == has_sign(turn.value(), winding)

  turn.sign() == winding
    and turn.mul_int(area_limit).abs().compare(area.abs()) >= 0
    and scaled_turn.mul(scaled_turn).compare(squared_edges) >= 0
}
