// Square roots of whole numbers and of fractions, rounded exactly.
import big { Integer }

// The square root of `square / divisor`. A distance on a slant is seldom a fraction, but its square
// is.
pub data Root { square: Integer, divisor: Integer }

pub fn Root.floor(self) -> Integer { floor_sqrt(quotient(@square, @divisor)) }

pub fn Root.ceiling(self) -> Integer {
  below = @floor()
  if below.mul(below).mul(@divisor).compare(@square) == 0 { below } else { below.add_int(1) }
}

// A root that's halfway between two whole numbers goes to the even one.
pub fn Root.nearest(self) -> Integer {
  below = @floor()
  twice_halfway = below.mul_int(2).add_int(1)
  order = @square.mul_int(4).compare(twice_halfway.mul(twice_halfway).mul(@divisor))
  if order < 0 or (order == 0 and is_even(below)) { below } else { below.add_int(1) }
}

// This is Newton's method. `big` has a square root too, but its result isn't proved.
pub fn floor_sqrt(square: Integer) -> Integer {
  var root = square
  while root.mul(root).compare(square) > 0 { root = half(root.add(quotient(square, root))) }

  root
}

fn is_even(n: Integer) -> Bool { half(n).mul_int(2).compare(n) == 0 }

fn half(n: Integer) -> Integer { quotient(n, Integer.from_int(2)) }

fn quotient(dividend: Integer, divisor: Integer) -> Integer {
  dividend.div_rounded(divisor, :floor) else panic("the divisor is more than 0")
}
