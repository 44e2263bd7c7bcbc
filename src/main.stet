import cli
import io
import tasks
import ./edge_report
import ./edges
import ./geometry { Point, Positive, Quad, Sketch, Tolerance }
import ./ideal { Shape, Spot, shape_of }
import ./listing
import ./outline { Outline }
import ./projection { Projection }
import ./report

// Prints where to mark each crossing of a sketch's grid on a skewed wall. All lengths are in
// millimeters. Measure the corners from any one origin, along a level x and a plumb y.
data Options {
  sketch: Sketch,        // the sketch's size, such as 420x297
  spacing: Positive,     // the distance between the sketch's grid lines
  tolerance: Tolerance,  // how far off each corner's x and y may be
  top_left: Point,       // where the sketch's top-left corner goes on the wall
  top_right: Point,      // where its top-right corner goes
  bottom_right: Point,   // where its bottom-right corner goes
  bottom_left: Point,    // where its bottom-left corner goes
  edges: Bool,           // list where the grid's lines meet the edges, in place of the marks
}

Options is cli.Cli {
  sketch as "--sketch WIDTHxHEIGHT",
  spacing as "--spacing MM",
  tolerance as "--tolerance MM",
  top_left as "--top-left X,Y",
  top_right as "--top-right X,Y",
  bottom_right as "--bottom-right X,Y",
  bottom_left as "--bottom-left X,Y"
}

// The corners that were given, in nanometers.
spec fn Options.shape(self) -> Shape {
  Shape {
    top_left: Spot { x: @top_left.x.units, y: @top_left.y.units },
    top_right: Spot { x: @top_right.x.units, y: @top_right.y.units },
    bottom_right: Spot { x: @bottom_right.x.units, y: @bottom_right.y.units },
    bottom_left: Spot { x: @bottom_left.x.units, y: @bottom_left.y.units },
  }
}

spec fn Options.is_usable(self) -> Bool {
  @shape().is_usable(@tolerance.units, 1) or @shape().is_usable(@tolerance.units, -1)
}

fn Options.corners(self) -> Quad {
  claim shape_of(result) == @shape()

  Quad {
    top_left: @top_left.vertex(),
    top_right: @top_right.vertex(),
    bottom_right: @bottom_right.vertex(),
    bottom_left: @bottom_left.vertex(),
  }
}

fn main() -> u8 {
  // `run` gets the options just as they were read, and decides the output and the exit code.
  claim cli.read<Options>(_, _, _, _, _) called
  claim after cli.read<Options>(_, _, _, _, _) returned given { run(given) returned _ }
  claim every run(_) returned code { result == code }
  claim run.calls.size + print_help.calls.size <= 1
  claim never uses Stdout except [cli.read, cli.report, print_help, run]

  // Whatever is printed, the exit code says whether it was lost. `Console` can't tell its caller.
  claim Console.print never called and Console.line never called
  claim (result is 3 | 141) == (io.write_stdout failed _)

  // The claims about the exit code only cover a call that returns, so nothing else may end it.
  claim tasks.Exit.quit never called
  claim never panics except ["deep recursion"]

  options = cli.read<Options>("mural", reject_repeats: true, prints_help: false) catch e {
    return if e.reason is :help { print_help(e.help) } else { cli.report(e) }
  }

  run(options)
}

fn print_help(lines: [LogLine]) -> u8 {
  for line in lines {
    io.write_stdout("{line.unquoted()}\n") catch e { return report_lost_output(e) }
  }

  0
}

fn report_lost_output(e: io.Error) -> u8 {
  if e.reason is :closed { return 141 }  // The reader has seen enough, as `head` does.
  io.report(3, "mural: the output is incomplete: {e}")
}

fn run(options: Options) -> u8 {
  claim never panics except ["deep recursion"]

  // A bad outline gets an explanation and no marks, and a sound one isn't refused.
  claim (result == 1) == (not options.is_usable())
  claim if result == 1 { io.print_error called and io.printed() == [] }

  // The exit code says whether all of the output was written.
  claim (result is 3 | 141) == (io.write_stdout failed _)
  claim result is 0 | 1 | 3 | 141

  // The table is for the very sketch, spacing, corners and tolerance that were given.
  claim if result == 0 and not options.edges {
    any Projection.new(_, _) returned marks {
      marks.sketch == options.sketch
        and shape_of(marks.outline.corners) == options.shape()
        and marks.outline.tolerance == options.tolerance
        and io.printed() == listing.whole_text(
          marks,
          options.spacing,
          report.column_widths(marks, options.spacing),
        )
    }
  }

  wall = Outline(options.corners(), options.tolerance) catch problem {
    io.print_error("mural: {report.explanation(problem)}")
    return 1
  }

  if options.edges {
    edge_report.print_edges(edges.from_corners(wall), options.sketch, options.spacing) catch e {
      return report_lost_output(e)
    }

    return 0
  }

  marks = Projection(options.sketch, wall)
  report.print_marks(marks, options.spacing) catch e { return report_lost_output(e) }

  0
}
