import cli
import io
import tasks
import ./edge_ideal { Tapes, tapes_of }
import ./edges
import ./geometry { Lengths, Point, Positive, Quad, Sketch, Tape, Tolerance }
import ./ideal { Shape, Spot, shape_of }
import ./listing
import ./outline { Outline }
import ./output/edge_list
import ./output/mark_table
import ./output/refusals
import ./output/warnings
import ./projection { Projection }
import ./taped { TapedOutline }

// Prints where to mark a sketch's grid on a skewed wall. All lengths are in millimeters.
// Give either the four corners, measured from any one origin along a level x and a plumb y,
// or the six lengths. Corners give each crossing. Lengths give the edge list, which says how
// far along the edges to snap each line.
data Options {
  sketch: Sketch,        // the sketch's size, such as 420x297
  spacing: Positive,     // the distance between the sketch's grid lines
  tolerance: Tolerance,  // how far off each corner's x and y, or each length, may be
  top_left: Point?,      // where the sketch's top-left corner goes on the wall
  top_right: Point?,     // where its top-right corner goes
  bottom_right: Point?,  // where its bottom-right corner goes
  bottom_left: Point?,   // where its bottom-left corner goes
  edges: Bool,           // print the edge list for corners too
  top: Positive?,        // the length of the top edge on the wall
  right: Positive?,      // the length of the right edge
  bottom: Positive?,     // the length of the bottom edge
  left: Positive?,       // the length of the left edge
  rising: Positive?,     // the diagonal from bottom left to top right
  falling: Positive?,    // the diagonal from top left to bottom right
  from_bottom: Bool,     // in the edge list, measure rows up from the bottom (corners need --edges)
}

Options is cli.Cli {
  sketch as "--sketch WIDTHxHEIGHT",
  spacing as "--spacing MM",
  tolerance as "--tolerance MM",
  top_left as "--top-left X,Y",
  top_right as "--top-right X,Y",
  bottom_right as "--bottom-right X,Y",
  bottom_left as "--bottom-left X,Y",
  top as "--top MM",
  right as "--right MM",
  bottom as "--bottom MM",
  left as "--left MM",
  rising as "--rising MM",
  falling as "--falling MM"
}

// The corners in nanometers, if all four were given and no length was.
spec fn Options.shape(self) -> Shape? {
  if (@top else @right else @bottom else @left else @rising else @falling) is not none {
    return none
  }

  Shape {
    top_left: spot_at(try @top_left),
    top_right: spot_at(try @top_right),
    bottom_right: spot_at(try @bottom_right),
    bottom_left: spot_at(try @bottom_left),
  }
}

spec fn spot_at(point: Point) -> Spot { Spot { x: point.x.units, y: point.y.units } }

// The lengths in nanometers, if all six were given and no corner was.
spec fn Options.tapes(self) -> Tapes? {
  if (@top_left else @top_right else @bottom_right else @bottom_left) is not none { return none }
  Tapes {
    top: (try @top).units,
    right: (try @right).units,
    bottom: (try @bottom).units,
    left: (try @left).units,
    rising: (try @rising).units,
    falling: (try @falling).units,
  }
}

spec fn Options.lacks_edges(self) -> Bool { @shape() is not none and @from_bottom and not @edges }

type Measurements = corners(Quad) | lengths(Lengths)

// Fails if the options don't go together.
fn Options.measurements(self) -> Measurements {
  claim succeeds == ((@shape() is not none or @tapes() is not none) and not @lacks_edges())
  claim if succeeds {
    match result {
      :corners(corners) => @shape() == shape_of(corners) and shape_of(corners).is_in_reach(1 << 63)
      :lengths(lengths) => @tapes() == tapes_of(lengths)
    }
  }

  has_corner = [@top_left, @top_right, @bottom_right, @bottom_left].any(given => given is not none)
  has_length = [@top, @right, @bottom, @left, @rising, @falling].any(given => given is not none)
  if has_corner and has_length {
    fail cli.invalid("mural", "give corners or lengths, not both")
  }

  if has_length { return :lengths(@lengths()) }

  corners = @corners()  // A missing corner is reported first.
  if @from_bottom and not @edges {
    fail cli.invalid("mural", "with corners, --from-bottom needs --edges")
  }

  :corners(corners)
}

fn Options.corners(self) -> Quad {
  Quad {
    top_left: needed(@top_left, "--top-left").vertex(),
    top_right: needed(@top_right, "--top-right").vertex(),
    bottom_right: needed(@bottom_right, "--bottom-right").vertex(),
    bottom_left: needed(@bottom_left, "--bottom-left").vertex(),
  }
}

fn Options.lengths(self) -> Lengths {
  Lengths {
    top: needed(@top, "--top"),
    right: needed(@right, "--right"),
    bottom: needed(@bottom, "--bottom"),
    left: needed(@left, "--left"),
    rising: needed(@rising, "--rising"),
    falling: needed(@falling, "--falling"),
  }
}

fn needed<T: Plain>(given: T?, name: Literal) -> T {
  given else fail cli.invalid("mural", "{name} is needed")
}

fn main() -> u8 {
  // `run` gets the options just as they were read, and decides the output and the exit code.
  claim cli.read<Options>(_, _, _, _, _) called
  claim after cli.read<Options>(_, _, _, _, _) returned given { run(given) returned _ }
  claim every run(_) returned code { result == code }
  claim run.calls.size + print_help.calls.size <= 1
  claim never uses Stdout except [cli.read, cli.report, print_help, run]
  claim never uses Stderr except [cli.report, run]

  // Whatever is printed, the exit code says whether it was lost. `Console` can't tell its caller.
  claim Console.print never called and Console.line never called
  claim (result is 3 | 141) == (io.write_stdout failed _)

  // The claims about the exit code only cover a call that returns, so nothing else may end it.
  claim tasks.Exit.quit never called
  claim never panics except ["deep recursion"]

  options = cli.read<Options>("mural", reject_repeats: true, prints_help: false) catch e {
    return if e.reason is :help { print_help(e.help) } else { cli.report(e) }
  }

  run(options)
}

fn print_help(lines: [LogLine]) -> u8 {
  for line in lines {
    io.write_stdout("{line.unquoted()}\n") catch e { return report_lost_output(e) }
  }

  0
}

fn report_lost_output(e: io.Error) -> u8 {
  if e.reason is :closed { return 141 }  // The reader has seen enough, as `head` does.
  io.report(3, "mural: the output is incomplete: {e}")
}

fn run(options: Options) -> u8 {
  claim never panics except ["deep recursion"]

  // Anything but four corners alone or six lengths alone is a wrong option. So is --from-bottom
  // with corners and no --edges, whatever their outline is.
  claim (result == 2)
    == ((options.shape() is none and options.tapes() is none) or options.lacks_edges())
  claim if result == 2 { io.write_stdout never called }

  // Otherwise they're passed on just as they were given, to decide the output and the exit code.
  claim if options.shape() is some(shape) and not options.lacks_edges() {
    any run_with_corners(given, corners) returned code {
      given == options and shape_of(corners) == shape and result == code
    }
  }

  claim if options.tapes() is some(tapes) {
    any run_with_lengths(given, lengths) returned code {
      given == options and tapes_of(lengths) == tapes and result == code
    }
  }

  claim run_with_corners.calls.size + run_with_lengths.calls.size <= 1
  claim never uses Stdout except [cli.report, run_with_corners, run_with_lengths]
  claim never uses Stderr except [cli.report, run_with_corners, run_with_lengths]

  // The exit code says whether all of the output was written.
  claim (result is 3 | 141) == (io.write_stdout failed _)
  claim result is 0 | 1 | 2 | 3 | 141

  measurements = options.measurements() catch e { return cli.report(e) }
  match measurements {
    :corners(corners) => run_with_corners(options, corners)
    :lengths(lengths) => run_with_lengths(options, lengths)
  }
}

fn run_with_corners(options: Options, corners: Quad) -> u8 {
  spec shape = shape_of(corners)
  spec tolerance = options.tolerance.units

  proved require shape.is_in_reach(1 << 63)
  claim never panics except ["deep recursion"]

  // A bad outline gets an explanation and no marks, and a sound one isn't refused.
  claim (result == 1) == not (shape.is_usable(tolerance, 1) or shape.is_usable(tolerance, -1))
  claim if result == 1 { io.print_error called and io.printed() == [] }

  // The exit code says whether all of the output was written.
  claim (result is 3 | 141) == (io.write_stdout failed _)
  claim result is 0 | 1 | 3 | 141

  // The table is for the very sketch, spacing, corners and tolerance that were given.
  claim if result == 0 and not options.edges {
    any Projection.new(_, _) returned marks {
      marks.sketch == options.sketch
        and shape_of(marks.outline.corners) == shape
        and marks.outline.tolerance == options.tolerance
        and io.printed() == listing.whole_text(
          marks,
          options.spacing,
          mark_table.column_widths(marks, options.spacing),
        )
    }
  }

  // So is the edge list.
  claim if result == 0 and options.edges {
    any edges.from_corners(wall) returned rulers {
      wall.corners == corners
        and wall.tolerance == options.tolerance
        and io.printed()
          == edge_list.whole_list(rulers, options.sketch, options.spacing, options.from_bottom)
    }
  }

  // There's a warning just when both left corners have the larger x, and only once the whole table
  // or list has been written.
  claim (warnings.warn_of_mirror called)
    == (result == 0
      and shape.top_left.x > shape.top_right.x
      and shape.bottom_left.x > shape.bottom_right.x)
  claim warnings.warn_of_unchecked never called
  claim before io.write_stdout(_) { io.print_error never called }

  wall = Outline(corners, options.tolerance) catch problem {
    return refuse(refusals.explain_corners(problem))
  }

  if options.edges {
    rulers = edges.from_corners(wall)
    edge_list.print_edges(rulers, options.sketch, options.spacing, options.from_bottom) catch e {
      return report_lost_output(e)
    }
  } else {
    marks = Projection(options.sketch, wall)
    mark_table.print_marks(marks, options.spacing) catch e { return report_lost_output(e) }
  }

  warnings.warn_of_corners(wall)
  0
}

fn run_with_lengths(options: Options, lengths: Lengths) -> u8 {
  claim never panics except ["deep recursion"]

  // Bad lengths get an explanation and no list, and sound ones aren't refused.
  claim (result == 1) == not taped.is_usable(tapes_of(lengths), options.tolerance.units)
  claim if result == 1 { io.print_error called and io.printed() == [] }

  // The exit code says whether all of the output was written.
  claim (result is 3 | 141) == (io.write_stdout failed _)
  claim result is 0 | 1 | 3 | 141

  // The list is for the very sketch, spacing, lengths and tolerance that were given.
  claim if result == 0 {
    any edges.from_lengths(wall) returned rulers {
      wall.lengths == lengths
        and wall.tolerance == options.tolerance
        and io.printed()
          == edge_list.whole_list(rulers, options.sketch, options.spacing, options.from_bottom)
    }
  }

  // Just the unchecked lengths get a warning, and only once the whole list has been written.
  claim every tape: Tape {
    (warnings.warn_of_unchecked(tape) called)
      == (result == 0 and warnings.is_unchecked(tapes_of(lengths), options.tolerance.units, tape))
  }

  claim warnings.warn_of_mirror never called
  claim before io.write_stdout(_) { io.print_error never called }

  wall = TapedOutline(lengths, options.tolerance) catch problem {
    return refuse(refusals.explain_lengths(problem))
  }

  rulers = edges.from_lengths(wall)
  edge_list.print_edges(rulers, options.sketch, options.spacing, options.from_bottom) catch e {
    return report_lost_output(e)
  }

  warnings.warn_of_lengths(wall)
  0
}

fn refuse(explanation: Str) -> u8 {
  io.print_error("mural: {explanation}")
  1
}
