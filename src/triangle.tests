import ./geometry { Length }

type Side = Int where 1 <= it <= 40
type Slack = Int where 0 <= it <= 3

fn nanometers(a: Int, b: Int, c: Int) -> Triangle {
  Triangle { arriving: Length.units(a), leaving: Length.units(b), diagonal: Length.units(c) }
}

test "Heron's formula gives the square of four times the area" {
  expect nanometers(13, 14, 15).heron() == Integer.from_int(4 * 84).pow(2)
}

test "the most area may be at a right angle, with a length between its ends" {
  expect nanometers(29, 39, 50).most_heron(Length.units(1)) == nanometers(30, 40, 50).heron()
}

// Each length is the sum of two parts, so that the three always make a triangle.
test "every triangle within the tolerance is between the least area and the most" (
  parts: [Side; 3],
  slack: Slack,
) {
  [a, b, c] = [parts[0] + parts[1], parts[1] + parts[2], parts[2] + parts[0]]
  measured = nanometers(a, b, c)
  tolerance = Length.units(slack)
  if not measured.is_firm(tolerance) { return }

  for x in a - slack..=a + slack {
    for y in b - slack..=b + slack {
      for z in c - slack..=c + slack {
        heron = Integer.from_int((x + y + z) * (y + z - x) * (z + x - y) * (x + y - z))
        expect measured.least_heron(tolerance).compare(heron) <= 0
        expect measured.most_heron(tolerance).compare(heron) >= 0
      }
    }
  }
}
