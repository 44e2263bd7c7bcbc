fn span(length: Length, start_weight: Int, end_weight: Int) -> Span {
  Span {
    squared_length: Integer.from_int(length.units).pow(2),
    start_weight: Integer.from_int(start_weight),
    end_weight: Integer.from_int(end_weight),
  }
}

fn exactly(edge: Span) -> Ruler { Ruler { measured: edge, least: edge, most: edge } }

test "a heavier corner draws the lines toward it" {
  expect exactly(span(1000, 1, 1)).distance_from(:start, 50, 100)
    == Distance { length: 500, bound: 0 }
  expect exactly(span(1000, 1, 3)).distance_from(:start, 50, 100)
    == Distance { length: 750, bound: 0 }
  expect exactly(span(1000, 2, 1)).distance_from(:start, 50, 100)
    == Distance { length: 333.3, bound: 0.1 }
}

test "a distance that's halfway between two tenths goes to the even one" {
  ruler = exactly(span(100, 1, 1))
  expect ruler.distance_from(:start, 0.25, 100) == Distance { length: 0.2, bound: 0.1 }
  expect ruler.distance_from(:start, 0.35, 100) == Distance { length: 0.4, bound: 0.1 }
  expect ruler.distance_from(:start, 0.250001, 100) == Distance { length: 0.3, bound: 0.1 }
}

test "the bound reaches whichever limit is farther" {
  ruler = Ruler { measured: span(1000, 1, 1), least: span(998, 1, 1), most: span(1001, 499, 501) }
  expect ruler.distance_from(:start, 0, 100) == Distance { length: 0, bound: 0 }
  expect ruler.distance_from(:start, 50, 100) == Distance { length: 500, bound: 1.6 }
  expect ruler.distance_from(:start, 100, 100) == Distance { length: 1000, bound: 2 }
}

test "a distance from the end is the rest of the edge" {
  ruler = exactly(span(1000, 1, 3))
  expect ruler.distance_from(:start, 25, 100) == Distance { length: 500, bound: 0 }
  expect ruler.distance_from(:end, 0, 100) == Distance { length: 1000, bound: 0 }
  expect ruler.distance_from(:end, 50, 100) == Distance { length: 250, bound: 0 }
  expect ruler.distance_from(:end, 100, 100) == Distance { length: 0, bound: 0 }
}

// Subtracting the rounded distances would give 50.1 and 50.2.
test "a distance from the end is only rounded after it's subtracted" {
  expect exactly(span(100.1, 1, 1)).distance_from(:end, 50, 100).length == 50.0
  expect exactly(span(100.26, 1, 1)).distance_from(:end, 50, 100).length == 50.1
}

test "a bound from the end is 0 there, and allows for a long edge with a light end" {
  ruler = Ruler { measured: span(1000, 1, 1), least: span(998, 51, 49), most: span(1001, 1, 1) }
  expect ruler.distance_from(:end, 100, 100) == Distance { length: 0, bound: 0 }
  expect ruler.distance_from(:end, 50, 100) == Distance { length: 500, bound: 10.6 }
  expect ruler.distance_from(:end, 0, 100) == Distance { length: 1000, bound: 2 }
}

test "a bound from the end allows for a short edge with a heavy end" {
  ruler = Ruler { measured: span(1000, 1, 1), least: span(998, 1, 1), most: span(1001, 49, 51) }
  expect ruler.distance_from(:end, 50, 100) == Distance { length: 500, bound: 11 }
}
