import ./geometry { Length, Lengths, Point, Positive, Quad }

// Takes each corner's x and y in whole millimeters, from the top left around to the bottom left.
pub fn quad(coordinates: [Int]) -> Quad {
  require coordinates.size == 8

  corners = [0, 2, 4, 6].map(at => {
    Point { x: Length(coordinates[at]), y: Length(coordinates[at + 1]) }.vertex()
  })

  Quad {
    top_left: corners[0],
    top_right: corners[1],
    bottom_right: corners[2],
    bottom_left: corners[3],
  }
}

// Takes the top, right, bottom, left, rising and falling lengths, in millimeters.
pub fn six(lengths: [Positive]) -> Lengths {
  [top, right, bottom, left, rising, falling] = lengths else panic("there are six lengths")
  Lengths { top, right, bottom, left, rising, falling }
}

// The same outline's six lengths, with each corner named for the one before it.
pub fn turned<T: Copy>(lengths: [T]) -> List<T> {
  [lengths[1], lengths[2], lengths[3], lengths[0], lengths[5], lengths[4]]
}
