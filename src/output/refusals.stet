// Words the explanations for corners and lengths that are refused.
import /src/geometry { Corner }
import /src/outline
import /src/taped

pub fn explain_corners(problem: outline.Problem) -> Text {
  match problem {
    :sides_cross => "the outline crosses itself: its left and right edges meet. "
      + "Check whether a left corner and a right corner are swapped."
    :top_and_bottom_cross => "the outline crosses itself: its top and bottom edges meet. "
      + "Check whether a top corner and a bottom corner are swapped."
    :caves_in(corner) => "the outline caves inward at the {corner.label} corner. "
      + "No perspective view of a rectangle does that, so check that corner's position."
    :in_line(corner) =>
      "{three_corners(corner)} are in line, or two of them are at the same point. "
        + "No perspective view of a rectangle does that, so check their positions."
    :nearly_in_line(corner) =>
      "{three_corners(corner)} are so nearly in line that the mapping is unstable. "
        + "Choose an area that's closer to a rectangle."
    :may_be_in_line(corner) =>
      "within the tolerance, {three_corners(corner)} could be in line, or so nearly that the "
        + "mapping is unstable. Measure more closely, or choose an area that's closer to a rectangle."
  }
}

fn three_corners(middle: Corner) -> Text {
  "the {middle.previous.label}, {middle.label} and {middle.next.label} corners"
}

pub fn explain_lengths(problem: taped.Problem) -> Text {
  match problem {
    :no_triangle(corner) =>
      "the {corner.label} corner is unstable or impossible: of {triangle_options(corner)}, the two "
        + "shorter together have to exceed the longest by more than three times the tolerance. "
        + "Check those lengths, or measure more closely."
    :nearly_in_line(corner) =>
      "the {corner.label} corner is so nearly in line with its neighbors that the mapping is "
        + "unstable. Check {triangle_options(corner)}, or choose an area that's closer to a rectangle."
    :disagree =>
      "the lengths disagree: no flat, convex outline has all six within the tolerance. One was "
        + "misread, or the wall isn't flat, or the outline caves inward or crosses itself."
  }
}

table triangle_options(corner: Corner) -> Str {
  :top_left     => "--left, --top and --rising"
  :top_right    => "--top, --right and --falling"
  :bottom_right => "--right, --bottom and --rising"
  :bottom_left  => "--bottom, --left and --falling"
}
