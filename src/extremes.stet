// The outlines that lie at the limits of the tolerance.
//
// While one coordinate of one corner moves, a turn changes linearly, and every mark slides one way
// along a straight line. So the worst case for either has all eight coordinates at an end of their
// range, and trying those 256 outlines covers every outline in between.
import ./geometry { Quad, Tolerance, Vertex }
import ./ideal { shape_of, spot_of }

pub const extreme_count = 256

pub fn all_extremes(quad: Quad, tolerance: Tolerance) -> List<Quad> {
  claim result.size == 256
  claim every index in 0..256 {
    shape_of(result[index]) == shape_of(quad).extreme(tolerance.units, index)
  }

  List.filled_by(extreme_count, index => extreme(quad, tolerance, index))
}

// Each of the index's four digits in base 4 says where to push one corner.
fn extreme(quad: Quad, tolerance: Tolerance, index: Int) -> Quad {
  require 0 <= index < extreme_count
  claim shape_of(result) == shape_of(quad).extreme(tolerance.units, index)

  Quad {
    top_left: pushed(quad.top_left, tolerance, index % 4),
    top_right: pushed(quad.top_right, tolerance, index / 4 % 4),
    bottom_right: pushed(quad.bottom_right, tolerance, index / 16 % 4),
    bottom_left: pushed(quad.bottom_left, tolerance, index / 64),
  }
}

fn pushed(vertex: Vertex, tolerance: Tolerance, digit: Int) -> Vertex {
  require 0 <= digit < 4
  claim spot_of(result) == spot_of(vertex).pushed(tolerance.units, digit)

  Vertex {
    x: vertex.x.add_int(if digit % 2 == 0 { -tolerance.units } else { tolerance.units }),
    y: vertex.y.add_int(if digit < 2 { -tolerance.units } else { tolerance.units }),
  }
}
