// Square roots of whole numbers and of fractions, rounded exactly.
import big { Integer }
import ./arithmetic { floor_quotient, half, is_even }
import ./edge_ideal { Surd }

// The square root of `square / divisor`. A distance on a slant is seldom a fraction, but its square
// is.
pub data Root { square: Integer, divisor: Integer }

pub spec fn Root.surd(self) -> Surd { Surd { square: @square.value(), divisor: @divisor.value() } }

pub fn Root.floor(self) -> Integer {
  proved require @surd().is_sound()
  claim result.value() >= 0
  claim @surd().is_at_least(result.value()), not @surd().is_at_least(result.value() + 1)

  floor_sqrt(floor_quotient(@square, @divisor))
}

pub fn Root.ceiling(self) -> Integer {
  proved require @surd().is_sound()
  claim @surd().is_at_most(result.value()), not @surd().is_at_most(result.value() - 1)

  below = @floor()
  if below.mul(below).mul(@divisor).compare(@square) == 0 { below } else { below.add_int(1) }
}

// A root that's halfway between two whole numbers goes to the even one.
pub fn Root.nearest(self) -> Integer {
  proved require @surd().is_sound()
  claim @surd().rounds_to(result.value())

  below = @floor()
  twice_halfway = below.mul_int(2).add_int(1)
  order = @square.mul_int(4).compare(twice_halfway.mul(twice_halfway).mul(@divisor))
  if order < 0 or (order == 0 and is_even(below)) { below } else { below.add_int(1) }
}

// This is Newton's method. `big` has a square root too, but its result isn't proved.
pub fn floor_sqrt(square: Integer) -> Integer {
  proved require square.value() >= 0
  claim never panics except ["deep recursion"]
  claim terminates
  claim is_floor_sqrt(result.value(), square.value())

  var root = square
  while root.mul(root).compare(square) > 0 {
    invariant root.value() >= 0, square.value() < (root.value() + 1) * (root.value() + 1)
    decreases root.value()

    share = floor_quotient(square, root)
    next = half(root.add(share))
    root = next
  }

  root
}

pub spec fn is_floor_sqrt(root: Int, square: Int) -> Bool {
  root >= 0 and root * root <= square < (root + 1) * (root + 1)
}

// The least number whose square is at least `square`. `Root.ceiling` gives the same answer, but
// this needs no long division, so it's quicker where the square is known to fit in an i128.
pub fn ceiling_sqrt(square: i128) -> Int {
  proved require square <= 1 << 120
  claim never panics
  claim terminates
  claim result >= 0, result * result >= square
  claim result == 0 or (result - 1) * (result - 1) < square

  var low = -1, high = 1
  while i128(high) * high < square {
    decreases (1 << 61) - high

    high *= 2
  }

  while high - low > 1 {
    invariant -1 <= low < high, high * high >= square, low == -1 or low * low < square

    middle = low + (high - low) / 2
    if i128(middle) * middle < square { low = middle } else { high = middle }
  }

  high
}
