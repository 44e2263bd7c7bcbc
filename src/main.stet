import cli
import io
import ./geometry { Point, Positive, Quad, Sketch, Tolerance }
import ./outline { Outline }
import ./projection { Projection }
import ./report

// Prints where to mark each crossing of a sketch's grid on a skewed wall. All lengths are in
// millimeters. Measure the corners from any one origin, along a level x and a plumb y.
data Options {
  sketch: Sketch,        // the sketch's size, such as 420x297
  spacing: Positive,     // the distance between the sketch's grid lines
  tolerance: Tolerance,  // how far off each corner's x and y may be
  top_left: Point,       // where the sketch's top-left corner goes on the wall
  top_right: Point,      // where its top-right corner goes
  bottom_right: Point,   // where its bottom-right corner goes
  bottom_left: Point,    // where its bottom-left corner goes
}

Options is cli.Cli {
  sketch as "--sketch WIDTHxHEIGHT",
  spacing as "--spacing MM",
  tolerance as "--tolerance MM",
  top_left as "--top-left X,Y",
  top_right as "--top-right X,Y",
  bottom_right as "--bottom-right X,Y",
  bottom_left as "--bottom-left X,Y"
}

fn Options.corners(self) -> Quad {
  Quad {
    top_left: @top_left.vertex(),
    top_right: @top_right.vertex(),
    bottom_right: @bottom_right.vertex(),
    bottom_left: @bottom_left.vertex(),
  }
}

fn main() -> u8 {
  options = cli.read<Options>("mural", reject_repeats: true) catch e { return cli.report(e) }
  wall = Outline(options.corners(), options.tolerance) catch problem {
    io.print_error("mural: {report.explanation(problem)}")
    return 1
  }

  marks = Projection(options.sketch, wall)
  report.print_marks(marks, options.spacing) catch e {
    if e.reason is :closed { return 141 }  // The reader has seen enough, as `head` does.
    return io.report(3, "mural: the output is incomplete: {e}")
  }

  0
}
