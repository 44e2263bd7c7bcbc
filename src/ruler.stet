// Works out how far along an edge a grid line ends, and how far off that can be.
import big { Integer }
import ./geometry { Length, Positive }
import ./projection { Tenths, nanometers_per_tenth }
import ./roots { Root }

// All that the perspective mapping depends on along one edge: the edge's length in nanometers, and
// the ratio of its two corners' weights. A heavier corner draws the grid's lines toward it.
pub data Span { squared_length: Integer, start_weight: Integer, end_weight: Integer }

// One edge. A distance grows with the length and with the end's weight, so the true one is between
// those for `least` and `most`, which have both at a limit of the tolerance.
pub data Ruler { measured: Span, least: Span, most: Span }

// The true distance is no more than `bound` from `length`.
pub data Distance { length: Tenths, bound: Tenths }

// For the line that's `position` along a side of the sketch.
pub fn Ruler.distance(self, position: Length, side: Positive) -> Distance {
  require 0 <= position <= side

  listed = tenths(@measured.tenths_to(position, side).nearest())
  least = tenths(@least.tenths_to(position, side).floor())
  most = tenths(@most.tenths_to(position, side).ceiling())
  Distance { length: listed, bound: max(most - listed, listed - least) }
}

// Compares the two ends' weights, each as a multiple of its start's.
pub fn Span.has_lighter_end_than(self, other: Span) -> Bool {
  @end_weight.mul(other.start_weight).compare(other.end_weight.mul(@start_weight)) < 0
}

fn Span.tenths_to(self, position: Length, side: Positive) -> Root {
  part = @end_weight.mul_int(position.units)
  whole = part.add(@start_weight.mul_int(side.units - position.units)).mul_int(nanometers_per_tenth)
  Root { square: @squared_length.mul(part).mul(part), divisor: whole.mul(whole) }
}

fn tenths(count: Integer) -> Tenths {
  Tenths.units(count.to_int() else panic("an edge is less than 2^50 tenths long"))
}
