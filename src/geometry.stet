// Lengths, points and quadrilaterals. All arithmetic is on whole nanometers, in integers of any
// size, so nothing here rounds or overflows.
import big { Integer }
import ./arithmetic { square }
import ./ideal { area, shape_of, spot_of, squared_distance }

// Millimeters. Six places hold a sixty-fourth of an inch exactly, and make a unit one nanometer.
pub type Length = Decimal(6)

pub type Positive = Length where it > 0, "has to be more than 0"

// How far off each corner's x and y, or each taped length, may be in either direction.
pub type Tolerance = Length where it >= 0, "can't be negative"

// Millimeters as they're printed.
pub type Tenths = Decimal(1)

pub const nanometers_per_tenth = 100_000

// A position as the user gives it.
pub data Point { x: Length, y: Length }

pub Point is Shown {
  fn text(self) -> Text { "{@x},{@y}" }
}

pub Point is FromText {
  misfit = "has to be X,Y in millimeters, such as 120.5,-30, with up to 6 decimal places"

  fn read(text: Str) -> Point? {
    (x, y) = text.cut(',')
    Point { x: try Length.read(x), y: try Length.read(try y) }
  }
}

// Positions on the sketch are measured right and down from its top-left corner.
pub data Sketch { width: Positive, height: Positive }

pub Sketch is Shown {
  fn text(self) -> Text { "{@width}x{@height}" }
}

pub Sketch is FromText {
  misfit = "has to be WIDTHxHEIGHT, such as 420x297, both above 0 with up to 6 decimal places"

  fn read(text: Str) -> Sketch? {
    (width, height) = text.cut('x')
    Sketch {
      width: try Positive.of(try Length.read(width)),
      height: try Positive.of(try Length.read(try height)),
    }
  }
}

// A position or an offset in nanometers.
pub data Vertex { x: Integer, y: Integer }

// The corners are named for the sketch's, and listed in order around it.
pub table Corner | label: Str     | previous: Corner | next: Corner  | opposite: Corner {
  top_left       | "top-left"     | :bottom_left     | :top_right    | :bottom_right
  top_right      | "top-right"    | :top_left        | :bottom_right | :bottom_left
  bottom_right   | "bottom-right" | :top_right       | :bottom_left  | :top_left
  bottom_left    | "bottom-left"  | :bottom_right    | :top_left     | :top_right
}

// An edge starts at its left or its top corner.
pub table Edge | start: Corner | end: Corner   | tape: Tape {
  top          | :top_left     | :top_right    | :top
  right        | :top_right    | :bottom_right | :right
  bottom       | :bottom_left  | :bottom_right | :bottom
  left         | :top_left     | :bottom_left  | :left
}

// The corner of an edge that distances along it are measured from.
pub type Origin = start | end

pub data Quad { top_left: Vertex, top_right: Vertex, bottom_right: Vertex, bottom_left: Vertex }

// An outline as a tape gives it. The rising diagonal runs from the bottom left to the top right.
pub data Lengths {
  top: Positive,
  right: Positive,
  bottom: Positive,
  left: Positive,
  rising: Positive,
  falling: Positive,
}

// One of the six lengths. Each has the name of its option.
pub type Tape = top | right | bottom | left | rising | falling

pub fn Lengths.at(self, tape: Tape) -> Positive {
  match tape {
    :top => @top
    :right => @right
    :bottom => @bottom
    :left => @left
    :rising => @rising
    :falling => @falling
  }
}

pub fn Lengths.replacing(self, tape: Tape, length: Positive) -> Lengths {
  match tape {
    :top => Lengths { ..self, top: length }
    :right => Lengths { ..self, right: length }
    :bottom => Lengths { ..self, bottom: length }
    :left => Lengths { ..self, left: length }
    :rising => Lengths { ..self, rising: length }
    :falling => Lengths { ..self, falling: length }
  }
}

// In nanometers, after the length has changed by that many.
pub fn changed(length: Positive, change: Int) -> Integer {
  Integer.from_int(length.units).add_int(change)
}

pub fn squared(length: Positive, change: Int = 0) -> Integer {
  claim result.value() == (length.units + change) * (length.units + change)
  claim 0 <= result.value() <= 1 << 128

  square(changed(length, change))
}

pub fn Sketch.contains(self, point: Point) -> Bool {
  0 <= point.x <= @width and 0 <= point.y <= @height
}

pub fn Point.vertex(self) -> Vertex {
  Vertex { x: Integer.from_int(@x.units), y: Integer.from_int(@y.units) }
}

pub fn Vertex.minus(self, other: Vertex) -> Vertex {
  Vertex { x: @x.sub(other.x), y: @y.sub(other.y) }
}

pub fn Vertex.squared_length(self) -> Integer {
  claim result.value() == spot_of(self).squared_length()

  @x.mul(@x).add(@y.mul(@y))
}

pub fn Quad.at(self, corner: Corner) -> read Vertex {
  match corner {
    :top_left => @top_left
    :top_right => @top_right
    :bottom_right => @bottom_right
    :bottom_left => @bottom_left
  }
}

// The square of the length of the edge that leads from this corner to the next.
pub fn Quad.squared_edge(self, corner: Corner) -> Integer {
  claim result.value()
    == squared_distance(shape_of(self).at(corner.next), shape_of(self).at(corner))

  @at(corner.next).squared_distance_to(@at(corner))
}

pub fn Vertex.squared_distance_to(self, other: Vertex) -> Integer {
  claim result.value() == squared_distance(spot_of(self), spot_of(other))

  @minus(other).squared_length()
}

// Twice the area of the triangle that a corner makes with its neighbors. The sign says which way
// the outline turns there.
pub fn Quad.turn(self, corner: Corner) -> Integer {
  claim result.value() == shape_of(self).turn(corner)

  twice_area(@at(corner.previous), @at(corner), @at(corner.next))
}

fn twice_area(a: Vertex, b: Vertex, c: Vertex) -> Integer {
  claim result.value() == area(spot_of(a), spot_of(b), spot_of(c))

  arriving = b.minus(a)
  leaving = c.minus(b)
  arriving.x.mul(leaving.y).sub(arriving.y.mul(leaving.x))
}
