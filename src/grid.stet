// Where the grid's lines are on the sketch.
import ./geometry { Length, Positive }

// The lines that cross one side of the sketch. Line 0 is on the near edge. The last is on the far
// edge, even if that leaves a narrower cell.
pub data Lines { length: Positive, spacing: Positive }

pub fn Lines.last(self) -> Int { @length.units.ceil_div(@spacing.units) }

pub fn Lines.position(self, line: Int) -> Length {
  require 0 <= line <= @last()
  claim 0 <= result <= @length
  claim result.units == min(line * @spacing.units, @length.units)

  // Only the last line is on the far edge, so none is missed or repeated.
  claim (result == @length) == (line == @last())

  if line == @last() { @length } else { @spacing * line }
}
