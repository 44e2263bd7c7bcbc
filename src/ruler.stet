// Works out how far along an edge a grid line ends, and how far off that can be.
import big { Integer }
import ./edge_ideal { Segment, position_from }
import ./geometry { Length, Origin, Positive, Tenths, nanometers_per_tenth }
import ./proofs/segments
import ./roots { Root }

// All that the perspective mapping depends on along one edge: the edge's length in nanometers, and
// the ratio of its two corners' weights. A heavier corner draws the grid's lines toward it.
pub data Span { squared_length: Integer, start_weight: Integer, end_weight: Integer }

pub spec fn Span.segment(self) -> Segment {
  Segment {
    squared_length: @squared_length.value(),
    start_weight: @start_weight.value(),
    end_weight: @end_weight.value(),
  }
}

// Any span that comes from the options is short enough for its tenths to fit in an Int.
pub spec fn Span.is_sound(self) -> Bool {
  @segment().is_sound() and @squared_length.value() <= 1 << 132
}

// One edge. A distance grows with the length and with the end's weight, so the true one is between
// those for `least` and `most`, which have both at a limit of the tolerance.
pub type Ruler { pub readonly measured: Span, pub readonly least: Span, pub readonly most: Span }
  claim @measured.is_sound(), @least.is_sound(), @most.is_sound()

pub fn Ruler.new(measured: Span, least: Span, most: Span) -> Ruler {
  proved require measured.is_sound(), least.is_sound(), most.is_sound()
  claim result.measured == measured, result.least == least, result.most == most

  Ruler { measured, least, most }
}

// The true distance is no more than `bound` from `length`.
pub data Distance { length: Tenths, bound: Tenths }

// For the line that's `position` along a side of the sketch. That counts from the side's start,
// whichever the origin is.
pub fn Ruler.distance_from(self, origin: Origin, position: Length, side: Positive) -> Distance {
  require 0 <= position <= side
  claim never panics except ["deep recursion"]
  claim terminates
  claim @measured.segment()
    .distance_from(origin, position.units, side.units, 100_000)
    .rounds_to(result.length.units)
  claim segments.limit_from(origin, @least.segment(), @most.segment())
    .distance_from(origin, position.units, side.units, 100_000)
    .is_at_least(result.length.units - result.bound.units)
  claim segments.limit_from(origin, @most.segment(), @least.segment())
    .distance_from(origin, position.units, side.units, 100_000)
    .is_at_most(result.length.units + result.bound.units)

  lowest = limit_from(origin, @least, @most).tenths_from(origin, position, side)
  highest = limit_from(origin, @most, @least).tenths_from(origin, position, side)
  listed = tenths(@measured.tenths_from(origin, position, side).nearest())
  least = tenths(lowest.floor())
  most = tenths(highest.ceiling())
  bound = max(most - listed, listed - least)
  proof segments.limits_can_widen(lowest.surd(), listed.units - bound.units, least.units)
  proof segments.limits_can_widen(highest.surd(), most.units, listed.units + bound.units)
  Distance { length: listed, bound }
}

// The weights that put a line farthest from one corner put it nearest to the other. So from the
// end, a limit keeps its own length, and takes the other limit's weights.
fn limit_from(origin: Origin, own: Span, other: Span) -> Span {
  proved require own.is_sound(), other.is_sound()
  claim result.is_sound()
  claim result.segment() == segments.limit_from(origin, own.segment(), other.segment())

  match origin {
    :start => own
    :end => Span { ..other, squared_length: own.squared_length }
  }
}

// Compares the two ends' weights, each as a multiple of its start's.
pub fn Span.has_lighter_end_than(self, other: Span) -> Bool {
  claim result == not segments.leans_no_more(other.segment(), @segment())

  @end_weight.mul(other.start_weight).compare(other.end_weight.mul(@start_weight)) < 0
}

fn Span.tenths_from(self, origin: Origin, position: Length, side: Positive) -> Root {
  proved require @is_sound(), 0 <= position <= side
  claim result.surd() == @segment().distance_from(origin, position.units, side.units, 100_000)
  claim result.surd().is_sound(), result.surd().is_at_most(1 << 50)

  proof segments.distance_is_limited(
    @segment().seen_from(origin),
    position_from(origin, position.units, side.units),
    side.units,
  )

  // The line divides the edge in the ratio of these two parts.
  from_start = @end_weight.mul_int(position.units)
  from_end = @start_weight.mul_int(side.units - position.units)
  whole = from_start.add(from_end).mul_int(nanometers_per_tenth)
  part = match origin {
    :start => from_start
    :end => from_end
  }

  Root { square: @squared_length.mul(part).mul(part), divisor: whole.mul(whole) }
}

fn tenths(count: Integer) -> Tenths {
  proved require 0 <= count.value() <= 1 << 50
  claim result.units == count.value()

  Tenths.units(count.to_int() else panic("an edge is less than 2^50 tenths long"))
}
