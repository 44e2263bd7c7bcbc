import cli
import io
import tasks
import ./edge_report
import ./edges { Edges }
import ./geometry { Lengths, Point, Positive, Quad, Sketch, Tolerance }
import ./ideal { shape_of }
import ./listing
import ./outline { Outline }
import ./projection { Projection }
import ./report
import ./taped { TapedOutline }

// Prints where to mark a sketch's grid on a skewed wall. All lengths are in millimeters.
// Give either the four corners, measured from any one origin along a level x and a plumb y,
// or the six lengths. Corners give each crossing. Lengths give the edge list, which says how
// far along the edges to snap each line.
data Options {
  sketch: Sketch,        // the sketch's size, such as 420x297
  spacing: Positive,     // the distance between the sketch's grid lines
  tolerance: Tolerance,  // how far off each corner's x and y, or each length, may be
  top_left: Point?,      // where the sketch's top-left corner goes on the wall
  top_right: Point?,     // where its top-right corner goes
  bottom_right: Point?,  // where its bottom-right corner goes
  bottom_left: Point?,   // where its bottom-left corner goes
  edges: Bool,           // print the edge list for corners too
  top: Positive?,        // the length of the top edge on the wall
  right: Positive?,      // the length of the right edge
  bottom: Positive?,     // the length of the bottom edge
  left: Positive?,       // the length of the left edge
  rising: Positive?,     // the diagonal from bottom left to top right
  falling: Positive?,    // the diagonal from top left to bottom right
}

Options is cli.Cli {
  sketch as "--sketch WIDTHxHEIGHT",
  spacing as "--spacing MM",
  tolerance as "--tolerance MM",
  top_left as "--top-left X,Y",
  top_right as "--top-right X,Y",
  bottom_right as "--bottom-right X,Y",
  bottom_left as "--bottom-left X,Y",
  top as "--top MM",
  right as "--right MM",
  bottom as "--bottom MM",
  left as "--left MM",
  rising as "--rising MM",
  falling as "--falling MM"
}

type Measurements = corners(Quad) | lengths(Lengths)

fn Options.measurements(self) -> Measurements {
  has_corner = [@top_left, @top_right, @bottom_right, @bottom_left].any(given => given is not none)
  has_length = [@top, @right, @bottom, @left, @rising, @falling].any(given => given is not none)
  if has_corner and has_length {
    fail cli.invalid("mural", "give corners or lengths, not both")
  }

  if has_length { :lengths(@lengths()) } else { :corners(@corners()) }
}

fn Options.corners(self) -> Quad {
  Quad {
    top_left: needed(@top_left, "--top-left").vertex(),
    top_right: needed(@top_right, "--top-right").vertex(),
    bottom_right: needed(@bottom_right, "--bottom-right").vertex(),
    bottom_left: needed(@bottom_left, "--bottom-left").vertex(),
  }
}

fn Options.lengths(self) -> Lengths {
  Lengths {
    top: needed(@top, "--top"),
    right: needed(@right, "--right"),
    bottom: needed(@bottom, "--bottom"),
    left: needed(@left, "--left"),
    rising: needed(@rising, "--rising"),
    falling: needed(@falling, "--falling"),
  }
}

fn needed<T: Plain>(given: T?, name: Literal) -> T {
  given else fail cli.invalid("mural", "{name} is needed")
}

fn main() -> u8 {
  // `run` gets the options just as they were read, and decides the output and the exit code.
  claim cli.read<Options>(_, _, _, _, _) called
  claim after cli.read<Options>(_, _, _, _, _) returned given { run(given) returned _ }
  claim every run(_) returned code { result == code }
  claim run.calls.size + print_help.calls.size <= 1
  claim never uses Stdout except [cli.read, cli.report, print_help, run]

  // Whatever is printed, the exit code says whether it was lost. `Console` can't tell its caller.
  claim Console.print never called and Console.line never called
  claim (result is 3 | 141) == (io.write_stdout failed _)

  // The claims about the exit code only cover a call that returns, so nothing else may end it.
  claim tasks.Exit.quit never called
  claim never panics except ["deep recursion"]

  options = cli.read<Options>("mural", reject_repeats: true, prints_help: false) catch e {
    return if e.reason is :help { print_help(e.help) } else { cli.report(e) }
  }

  run(options)
}

fn print_help(lines: [LogLine]) -> u8 {
  for line in lines {
    io.write_stdout("{line.unquoted()}\n") catch e { return report_lost_output(e) }
  }

  0
}

fn report_lost_output(e: io.Error) -> u8 {
  if e.reason is :closed { return 141 }  // The reader has seen enough, as `head` does.
  io.report(3, "mural: the output is incomplete: {e}")
}

fn run(options: Options) -> u8 {
  measurements = options.measurements() catch e { return cli.report(e) }
  match measurements {
    :corners(corners) => run_with_corners(options, corners)
    :lengths(lengths) => run_with_lengths(options, lengths)
  }
}

fn run_with_corners(options: Options, corners: Quad) -> u8 {
  spec shape = shape_of(corners)
  spec tolerance = options.tolerance.units

  proved require shape.is_in_reach(1 << 63)
  claim never panics except ["deep recursion"]

  // A bad outline gets an explanation and no marks, and a sound one isn't refused.
  claim (result == 1) == not (shape.is_usable(tolerance, 1) or shape.is_usable(tolerance, -1))
  claim if result == 1 { io.print_error called and io.printed() == [] }

  // The exit code says whether all of the output was written.
  claim (result is 3 | 141) == (io.write_stdout failed _)
  claim result is 0 | 1 | 3 | 141

  // The table is for the very sketch, spacing, corners and tolerance that were given.
  claim if result == 0 and not options.edges {
    any Projection.new(_, _) returned marks {
      marks.sketch == options.sketch
        and shape_of(marks.outline.corners) == shape
        and marks.outline.tolerance == options.tolerance
        and io.printed() == listing.whole_text(
          marks,
          options.spacing,
          report.column_widths(marks, options.spacing),
        )
    }
  }

  wall = Outline(corners, options.tolerance) catch problem {
    return refuse(report.explanation(problem))
  }

  if options.edges { return list_edges(options, edges.from_corners(wall)) }

  marks = Projection(options.sketch, wall)
  report.print_marks(marks, options.spacing) catch e { return report_lost_output(e) }

  0
}

fn run_with_lengths(options: Options, lengths: Lengths) -> u8 {
  wall = TapedOutline(lengths, options.tolerance) catch problem {
    return refuse(edge_report.explanation(problem))
  }

  list_edges(options, edges.from_lengths(wall))
}

fn list_edges(options: Options, rulers: Edges) -> u8 {
  edge_report.print_edges(rulers, options.sketch, options.spacing) catch e {
    return report_lost_output(e)
  }

  0
}

fn refuse(explanation: Str) -> u8 {
  io.print_error("mural: {explanation}")
  1
}
