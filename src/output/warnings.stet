// Warns of slips that can pass the checks.
import io
import /src/edge_ideal { Tapes, tapes_of }
import /src/geometry { Length, Positive, Quad, Tape }
import /src/outline { Outline }
import /src/taped { TapedOutline }

// The other lengths should notice if one is off by this many times the tolerance.
const slip = 20

// The rule for which lengths get a warning.
pub spec fn is_unchecked(tapes: Tapes, tolerance: Int, tape: Tape) -> Bool {
  opaque
  tolerance > 0
    and (gets_a_list(tapes, tolerance, tape, 20 * tolerance)
      or gets_a_list(tapes, tolerance, tape, -20 * tolerance))
}

// With that change to one length, it can still be given as an option, and the six are accepted.
spec fn gets_a_list(tapes: Tapes, tolerance: Int, tape: Tape, change: Int) -> Bool {
  length = tapes.at(tape) + change
  0 < length < 1 << 63 and taped.is_usable(tapes.replacing(tape, length), tolerance)
}

pub fn warn_of_lengths(outline: TapedOutline) {
  claim never panics except ["deep recursion"]
  claim every tape: Tape {
    (warn_of_unchecked(tape) called)
      == is_unchecked(tapes_of(outline.lengths), outline.tolerance.units, tape)
  }

  for tape in Tape.all {
    if could_slip(outline, tape) { warn_of_unchecked(tape) }
  }
}

fn could_slip(outline: TapedOutline, tape: Tape) -> Bool {
  claim never panics except ["deep recursion"]
  claim terminates
  claim result == is_unchecked(tapes_of(outline.lengths), outline.tolerance.units, tape)

  outline.tolerance > 0
    and (passes_if_off(outline, tape, slip) or passes_if_off(outline, tape, -slip))
}

fn passes_if_off(outline: TapedOutline, tape: Tape, tolerances: Int) -> Bool {
  spec tolerance = outline.tolerance.units
  claim result == gets_a_list(tapes_of(outline.lengths), tolerance, tape, tolerances * tolerance)

  // A length that's too large to read, or isn't above 0, would be refused as an option.
  change = i128(tolerances) * outline.tolerance.units
  units = Int.of(change + outline.lengths.at(tape).units) else return false
  length = Positive.of(Length.units(units)) else return false
  _ = TapedOutline(outline.lengths.replacing(tape, length), outline.tolerance) catch _ {
    return false
  }

  true
}

pub fn warn_of_unchecked(tape: Tape) {
  io.print_error("mural: tape --{tape.name} twice: the other lengths hardly check it")
}

pub fn warn_of_corners(outline: Outline) {
  if looks_mirrored(outline.corners) { warn_of_mirror() }
}

fn looks_mirrored(corners: Quad) -> Bool {
  corners.top_left.x.compare(corners.top_right.x) > 0
    and corners.bottom_left.x.compare(corners.bottom_right.x) > 0
}

pub fn warn_of_mirror() {
  io.print_error(
    "mural: the left corners have the larger x: if x runs to the right, the mural will be "
      + "mirrored or upside down"
  )
}
