// What the user can rely on in the edge list, whatever the true outline is.
//
// As in src/guarantees.stet, `truth` is counted in units of 1/scale of a nanometer, for any scale
// at all, and `matrix` is any perspective mapping that takes the sketch's corners to its corners.
import ./edge_ideal { Surd, mapped_distance, position_from, segment_of, side_of, tapes_of }
import ./edges { Edges, from_corners, from_lengths }
import ./geometry { Edge, Length, Lengths, Origin, Positive, Sketch, Tolerance }
import ./guarantees { is_within_tolerance, true_outline_is_convex }
import ./ideal { Matrix, Shape, shape_of }
import ./outline { Outline }
import ./proofs/agreement
import ./proofs/along
import ./proofs/corners
import ./proofs/ends
import ./proofs/segments
import ./proofs/tapes { Truth }
import ./proofs/tension
import ./ruler { Distance, Ruler }
import ./taped { TapedOutline }

// One end of a grid line, and what the list says of it. With `--from-bottom`, the origin of
// the left and right edges is their end.
pub spec data End { sketch: Sketch, edge: Edge, origin: Origin, position: Length, listed: Distance }

pub spec fn End.side(self) -> Positive { side_of(@sketch, @edge) }

pub spec fn End.distance(self, matrix: Matrix, shape: Shape, scale: Int) -> Surd {
  mapped_distance(matrix, @sketch, shape, scale, @edge, @origin, @position.units)
}

pub spec fn End.covers(self, distance: Surd) -> Bool {
  distance.is_at_least(@listed.length.units - @listed.bound.units)
    and distance.is_at_most(@listed.length.units + @listed.bound.units)
}

// If the true corners are within the tolerance, the true distance is within the bound.
pub proof fn bound_holds_for_corners(
  outline: Outline,
  edges: Edges,
  end: End,
  truth: Shape,
  scale: Int,
  matrix: Matrix,
) {
  require from_corners(outline) == edges, 0 <= end.position <= end.side()
  require edges.at(end.edge).distance_from(end.origin, end.position, end.side()) == end.listed
  require is_within_tolerance(truth, scale, outline), matrix.fits(end.sketch, truth)
  claim end.covers(end.distance(matrix, truth, scale))

  true_outline_is_convex(outline, truth, scale)
  corners.ruler_covers_the_truth(
    edges.at(end.edge),
    shape_of(outline.corners),
    outline.tolerance.units,
    outline.winding,
    end.edge,
    truth,
    scale,
  )
  bound_holds_between_the_limits(edges, end, truth, outline.winding, scale, matrix)
}

// If a flat, convex outline has all six lengths within the tolerance, its distance is within the
// bound.
pub proof fn bound_holds_for_lengths(
  outline: TapedOutline,
  edges: Edges,
  end: End,
  truth: Shape,
  winding: Int,
  scale: Int,
  matrix: Matrix,
) {
  require from_lengths(outline) == edges, 0 <= end.position <= end.side()
  require edges.at(end.edge).distance_from(end.origin, end.position, end.side()) == end.listed
  require truth.winds(winding), tapes_of(outline.lengths).fit(truth, scale, outline.tolerance.units)
  require matrix.fits(end.sketch, truth)
  claim end.covers(end.distance(matrix, truth, scale))

  tapes.ruler_covers_the_truth(
    edges.at(end.edge),
    tapes_of(outline.lengths),
    outline.tolerance.units,
    end.edge,
    Truth { shape: truth, winding, scale },
  )
  bound_holds_between_the_limits(edges, end, truth, winding, scale, matrix)
}

proof fn bound_holds_between_the_limits(
  edges: Edges,
  end: End,
  truth: Shape,
  winding: Int,
  scale: Int,
  matrix: Matrix,
) {
  spec least = edges.at(end.edge).least.segment()
  spec most = edges.at(end.edge).most.segment()
  spec segment = segment_of(truth, end.edge)

  require 0 <= end.position <= end.side()
  require edges.at(end.edge).distance_from(end.origin, end.position, end.side()) == end.listed
  require scale > 0, truth.winds(winding), matrix.fits(end.sketch, truth)
  require segments.is_inside(segments.scaled(least, scale), segment)
  require segments.is_inside(segment, segments.scaled(most, scale))

  claim end.covers(end.distance(matrix, truth, scale))

  End { sketch, edge, origin, position, listed } = end
  low = listed.length.units - listed.bound.units
  high = listed.length.units + listed.bound.units
  segments.limits_hold_from(origin, least, most, segment, scale)
  segments.distance_is_between(
    segments.limit_from(origin, least, most).seen_from(origin),
    segments.limit_from(origin, most, least).seen_from(origin),
    segment.seen_from(origin),
    scale,
    position_from(origin, position.units, end.side().units),
    end.side().units,
    low,
    high,
  )
  along.any_fit_follows_the_segment(
    matrix, sketch, truth, winding, scale, edge, origin, position.units, low,
  )
  along.any_fit_follows_the_segment(
    matrix, sketch, truth, winding, scale, edge, origin, position.units, high,
  )
}

// A distance is where the mapping through the measured corners puts it, to the nearest 0.1 mm. One
// that's halfway between two tenths goes to the even one.
pub proof fn distance_is_the_nearest_tenth(
  outline: Outline,
  edges: Edges,
  end: End,
  matrix: Matrix,
) {
  spec shape = shape_of(outline.corners)

  require from_corners(outline) == edges, 0 <= end.position <= end.side()
  require edges.at(end.edge).distance_from(end.origin, end.position, end.side()) == end.listed
  require matrix.fits(end.sketch, shape)

  claim end.distance(matrix, shape, 1).rounds_to(end.listed.length.units)

  End { sketch, edge, origin, position, listed } = end
  prove corners.is_ruler_for(edges.at(edge), shape, outline.tolerance.units, edge)
  twice = 2 * listed.length.units
  along.any_fit_follows_the_segment(
    matrix,
    sketch,
    shape,
    outline.winding,
    1,
    edge,
    origin,
    position.units,
    twice - 1,
  )
  along.any_fit_follows_the_segment(
    matrix,
    sketch,
    shape,
    outline.winding,
    1,
    edge,
    origin,
    position.units,
    twice + 1,
  )
}

// `TapedOutline.new` claims that lengths are said to disagree just when their triangles are firm
// and stable but they fail `agree`. This shows that no flat, convex outline fits any that are.
pub proof fn lengths_that_fit_never_disagree(
  lengths: Lengths,
  tolerance: Tolerance,
  truth: Shape,
  winding: Int,
  scale: Int,
) {
  spec taped = tapes_of(lengths)

  require taped.are_firm(tolerance.units),
    truth.winds(winding),
    taped.fit(truth, scale, tolerance.units)

  claim agreement.agree(taped, tolerance.units)

  tension.fitted_lengths_agree(taped, tolerance.units, Truth { shape: truth, winding, scale })
}

// Corners and exact lengths for one outline give the same distances, whatever their tolerances.
pub proof fn corners_and_lengths_give_the_same_distance(
  cornered: Outline,
  taped: TapedOutline,
  edge: Edge,
  origin: Origin,
  position: Length,
  side: Positive,
  by_corners: Distance,
  by_lengths: Distance,
) {
  require tapes_of(taped.lengths).fit(shape_of(cornered.corners), 1, 0), 0 <= position <= side
  require from_corners(cornered).at(edge).distance_from(origin, position, side) == by_corners
  require from_lengths(taped).at(edge).distance_from(origin, position, side) == by_lengths
  claim by_corners.length == by_lengths.length

  shape = shape_of(cornered.corners)
  ruler = from_lengths(taped).at(edge)
  prove corners.is_ruler_for(from_corners(cornered).at(edge), shape, cornered.tolerance.units, edge)
  tapes.exact_lengths_give_the_segment(
    ruler,
    tapes_of(taped.lengths),
    taped.tolerance.units,
    edge,
    Truth { shape, winding: cornered.winding, scale: 1 },
  )
  (a, b) = (segment_of(shape, edge).seen_from(origin), ruler.measured.segment().seen_from(origin))
  at = position_from(origin, position.units, side.units)
  (first, second) = (by_corners.length.units, by_lengths.length.units)
  segments.listed_distance_grows(a, b, at, at, side.units, first, second)
  segments.listed_distance_grows(b, a, at, at, side.units, second, first)
}

// Along an edge, the distances never decrease as the lines get farther from the origin.
pub proof fn distances_never_decrease(
  ruler: Ruler,
  origin: Origin,
  side: Positive,
  from: Length,
  to: Length,
  near: Distance,
  far: Distance,
) {
  require if origin is :start { 0 <= from <= to <= side } else { 0 <= to <= from <= side }
  require ruler.distance_from(origin, from, side) == near
  require ruler.distance_from(origin, to, side) == far
  claim near.length <= far.length

  segment = ruler.measured.segment().seen_from(origin)
  segments.listed_distance_grows(
    segment,
    segment,
    position_from(origin, from.units, side.units),
    position_from(origin, to.units, side.units),
    side.units,
    near.length.units,
    far.length.units,
  )
}

// They run from 0 to the edge's taped length, rounded. For corners, `distance_is_the_nearest_tenth`
// says as much.
pub proof fn distances_span_the_taped_edge(
  outline: TapedOutline,
  edge: Edge,
  origin: Origin,
  side: Positive,
  first: Distance,
  last: Distance,
) {
  spec length = tapes_of(outline.lengths).along(edge)
  spec near = if origin is :start { Length(0) } else { side }
  spec far = if origin is :start { side } else { Length(0) }

  require from_lengths(outline).at(edge).distance_from(origin, near, side) == first
  require from_lengths(outline).at(edge).distance_from(origin, far, side) == last

  claim first.length == 0
  claim Surd { square: length * length, divisor: 100_000 * 100_000 }.rounds_to(last.length.units)

  ruler = from_lengths(outline).at(edge)
  segment = ruler.measured.segment().seen_from(origin)
  prove tapes.is_ruler_for(ruler, tapes_of(outline.lengths), outline.tolerance.units, edge)
  segments.first_distance_is_zero(segment, side.units, first.length.units)
  segments.last_distance_is_the_length(segment, side.units, last.length.units)
}

// A line is at the same place whichever end it's measured from: its two distances add up to the
// edge's measured length, to within 0.1 mm. That holds even if six lengths don't quite agree.
pub proof fn both_ends_give_the_same_place(
  ruler: Ruler,
  position: Length,
  side: Positive,
  down: Distance,
  up: Distance,
) {
  spec length = Surd { square: ruler.measured.squared_length.value(), divisor: 100_000 * 100_000 }
  spec sum = down.length.units + up.length.units

  require 0 <= position <= side
  require ruler.distance_from(:start, position, side) == down
  require ruler.distance_from(:end, position, side) == up

  claim length.is_at_least(sum - 1), length.is_at_most(sum + 1)

  ends.listed_distances_add_up(
    ruler.measured.segment(),
    position.units,
    side.units,
    down.length.units,
    up.length.units,
  )
}
