import ./geometry { Length, Origin }
import ./helpers { six }

fn ruler_from_two_triangles(outline: TapedOutline, edge: Edge) -> Ruler {
  length = outline.lengths.at(edge.tape)
  tolerance = outline.tolerance.units
  (start, end) = (edge.start.opposite, edge.end.opposite)
  Ruler(
    span(squared(length), measured_ratio(outline, end, start)),
    span(squared(length, -tolerance), least_ratio_by_two_triangles(outline, end, start)),
    span(squared(length, tolerance), least_ratio_by_two_triangles(outline, start, end).inverse()),
  )
}

test "all four triangles never move a distance, or give a larger bound than two do" (position: u8) {
  lengths = each(
    six([2005, 2005, 2828, 2828, 2142, 4000]),
    six([4082, 3023, 3985, 2950, 5144, 4890]),
    six([3997, 2997, 3997, 2997, 5003, 5003]),
  )
  outline = TapedOutline(lengths, 3)
  for edge in Edge.all {
    for origin in Origin.all {
      by_two = ruler_from_two_triangles(outline, edge).distance_from(origin, Length(position), 255)
      by_four = taped_ruler(outline, edge).distance_from(origin, Length(position), 255)
      expect by_four.length == by_two.length and by_four.bound <= by_two.bound
    }
  }
}
