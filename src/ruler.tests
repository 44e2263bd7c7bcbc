fn span(length: Length, start_weight: Int, end_weight: Int) -> Span {
  Span {
    squared_length: Integer.from_int(length.units).pow(2),
    start_weight: Integer.from_int(start_weight),
    end_weight: Integer.from_int(end_weight),
  }
}

fn exactly(edge: Span) -> Ruler { Ruler { measured: edge, least: edge, most: edge } }

test "a heavier corner draws the lines toward it" {
  expect exactly(span(1000, 1, 1)).distance(50, 100) == Distance { length: 500, bound: 0 }
  expect exactly(span(1000, 1, 3)).distance(50, 100) == Distance { length: 750, bound: 0 }
  expect exactly(span(1000, 2, 1)).distance(50, 100) == Distance { length: 333.3, bound: 0.1 }
}

test "a distance that's halfway between two tenths goes to the even one" {
  ruler = exactly(span(100, 1, 1))
  expect ruler.distance(0.25, 100) == Distance { length: 0.2, bound: 0.1 }
  expect ruler.distance(0.35, 100) == Distance { length: 0.4, bound: 0.1 }
  expect ruler.distance(0.250001, 100) == Distance { length: 0.3, bound: 0.1 }
}

test "the bound reaches whichever limit is farther" {
  ruler = Ruler { measured: span(1000, 1, 1), least: span(998, 1, 1), most: span(1001, 499, 501) }
  expect ruler.distance(0, 100) == Distance { length: 0, bound: 0 }
  expect ruler.distance(50, 100) == Distance { length: 500, bound: 1.6 }
  expect ruler.distance(100, 100) == Distance { length: 1000, bound: 2 }
}
