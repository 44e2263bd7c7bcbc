// Returns the root rounded down, to the nearest and up.
fn rounded(square: Int, divisor: Int) -> Text {
  root = Root { square: Integer.from_int(square), divisor: Integer.from_int(divisor) }
  "{root.floor()} {root.nearest()} {root.ceiling()}"
}

test "a whole root isn't rounded" {
  expect rounded(0, 7) == "0 0 0"
  expect rounded(63, 7) == "3 3 3"
}

test "a root that's only just off a whole number is rounded" {
  expect rounded(9_000_001, 1_000_000) == "3 3 4"
  expect rounded(8_999_999, 1_000_000) == "2 3 3"
}

test "a root that's halfway goes to the even number" {
  expect rounded(1, 4) == "0 0 1"
  expect rounded(9, 4) == "1 2 2"
  expect rounded(25, 4) == "2 2 3"
  expect rounded(25_000_001, 4_000_000) == "2 3 3"
}

test "square roots agree with the library's" (base: u32, power: u8, extra: u8) {
  square = Integer.from_int(base).pow(power % 20).add_int(extra)
  expect floor_sqrt(square) == square.magnitude.sqrt().to_integer()
}

test "square roots round up" {
  expect [0, 1, 2, 4, 5, 9, 10].map(n => ceiling_sqrt(n)) == [0, 1, 2, 2, 3, 3, 4]
  expect ceiling_sqrt((i128(1) << 100) + 1) == (1 << 50) + 1
}
