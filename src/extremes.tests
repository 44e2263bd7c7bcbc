import ./helpers { quad }

test "every way to push the eight coordinates is an extreme" (pushed_up: [Bool; 8]) {
  expected = quad(pushed_up.map(is_up => if is_up { 13 } else { 7 }))
  expect all_extremes(quad([10; 8]), 3).has(expected)
}
