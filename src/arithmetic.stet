// General arithmetic on integers of any size. Square roots are in src/roots.stet.
import big { Integer }

pub fn larger(a: Integer, b: Integer) -> Integer {
  claim result.value() == max(a.value(), b.value())

  if a.compare(b) >= 0 { a } else { b }
}

pub fn smaller(a: Integer, b: Integer) -> Integer {
  claim result.value() == min(a.value(), b.value())

  if a.compare(b) <= 0 { a } else { b }
}

pub fn square(n: Integer) -> Integer {
  claim result.value() == n.value() * n.value()

  n.mul(n)
}

pub fn is_even(n: Integer) -> Bool {
  proved require n.value() >= 0
  claim result == (n.value() % 2 == 0)

  half(n).mul_int(2).compare(n) == 0
}

pub fn half(n: Integer) -> Integer {
  proved require n.value() >= 0
  claim result.value() == n.value() / 2

  floor_quotient(n, Integer.from_int(2))
}

pub fn floor_quotient(dividend: Integer, divisor: Integer) -> Integer {
  proved require dividend.value() >= 0, divisor.value() > 0
  claim never panics except ["deep recursion"]
  claim result.value() >= 0
  claim result.value() * divisor.value()
    <= dividend.value()
    < (result.value() + 1) * divisor.value()

  dividend.div_rounded(divisor, :floor) else panic("the divisor is more than 0")
}

// A mark's bound takes 256 of these. They're known to be small, so each is returned as an i128.
pub fn ceiling_quotient(dividend: Integer, divisor: Integer) -> i128 {
  proved require dividend.value() >= 0, divisor.value() > 0
  proved require (dividend.value() + divisor.value() - 1) / divisor.value() <= 1 << 100
  claim never panics except ["deep recursion"]
  claim result == (dividend.value() + divisor.value() - 1) / divisor.value()

  rounded = dividend.div_rounded(divisor, :ceiling) else panic("the divisor is more than 0")
  prove 0 <= rounded.value() <= 1 << 100
  rounded.to_i128() else panic("the quotient is at most 2^100")
}
