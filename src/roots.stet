// Square roots of whole numbers and of fractions, rounded exactly.
import big { Integer }
import ./edge_ideal { Surd }

// The square root of `square / divisor`. A distance on a slant is seldom a fraction, but its square
// is.
pub data Root { square: Integer, divisor: Integer }

pub spec fn Root.surd(self) -> Surd { Surd { square: @square.value(), divisor: @divisor.value() } }

pub fn Root.floor(self) -> Integer {
  proved require @surd().is_sound()
  claim result.value() >= 0
  claim @surd().is_at_least(result.value()), not @surd().is_at_least(result.value() + 1)

  floor_sqrt(quotient(@square, @divisor))
}

pub fn Root.ceiling(self) -> Integer {
  proved require @surd().is_sound()
  claim @surd().is_at_most(result.value()), not @surd().is_at_most(result.value() - 1)

  below = @floor()
  if below.mul(below).mul(@divisor).compare(@square) == 0 { below } else { below.add_int(1) }
}

// A root that's halfway between two whole numbers goes to the even one.
pub fn Root.nearest(self) -> Integer {
  proved require @surd().is_sound()
  claim @surd().rounds_to(result.value())

  below = @floor()
  twice_halfway = below.mul_int(2).add_int(1)
  order = @square.mul_int(4).compare(twice_halfway.mul(twice_halfway).mul(@divisor))
  if order < 0 or (order == 0 and is_even(below)) { below } else { below.add_int(1) }
}

// This is Newton's method. `big` has a square root too, but its result isn't proved.
pub fn floor_sqrt(square: Integer) -> Integer {
  proved require square.value() >= 0
  claim never panics except ["deep recursion"]
  claim terminates
  claim is_floor_sqrt(result.value(), square.value())

  var root = square
  while root.mul(root).compare(square) > 0 {
    invariant root.value() >= 0, square.value() < (root.value() + 1) * (root.value() + 1)
    decreases root.value()

    share = quotient(square, root)
    next = half(root.add(share))
    root = next
  }

  root
}

pub spec fn is_floor_sqrt(root: Int, square: Int) -> Bool {
  root >= 0 and root * root <= square < (root + 1) * (root + 1)
}

fn is_even(n: Integer) -> Bool {
  proved require n.value() >= 0
  claim result == (n.value() % 2 == 0)

  half(n).mul_int(2).compare(n) == 0
}

fn half(n: Integer) -> Integer {
  proved require n.value() >= 0
  claim result.value() == n.value() / 2

  quotient(n, Integer.from_int(2))
}

fn quotient(dividend: Integer, divisor: Integer) -> Integer {
  proved require dividend.value() >= 0, divisor.value() > 0
  claim never panics except ["deep recursion"]
  claim result.value() >= 0
  claim result.value() * divisor.value()
    <= dividend.value()
    < (result.value() + 1) * divisor.value()

  dividend.div_rounded(divisor, :floor) else panic("the divisor is more than 0")
}
