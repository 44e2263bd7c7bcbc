// Warns of slips that can pass the checks.
import io
import ./edge_ideal { Tapes }
import ./geometry { Tape }
import ./taped

// The rule for which lengths get a warning.
pub spec fn is_unchecked(tapes: Tapes, tolerance: Int, tape: Tape) -> Bool {
  opaque
  tolerance > 0
    and (gets_a_list(tapes, tolerance, tape, 20 * tolerance)
      or gets_a_list(tapes, tolerance, tape, -20 * tolerance))
}

// With that change to one length, it can still be given as an option, and the six are accepted.
spec fn gets_a_list(tapes: Tapes, tolerance: Int, tape: Tape, change: Int) -> Bool {
  length = tapes.at(tape) + change
  0 < length < 1 << 63 and taped.is_usable(tapes.replacing(tape, length), tolerance)
}

pub fn warn_of_unchecked(tape: Tape) {
  io.print_error("mural: tape --{tape.name} twice: the other lengths hardly check it")
}
