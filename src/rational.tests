// These tests call the real Go code.
import ./samples { fraction }

type Divisor = i16 where it != 0

test "fractions are kept in lowest terms" {
  expect "{fraction(4, -6)} {fraction(6, 3)} {fraction(0, -5)}" == "-2/3 2 0"
}

test "arithmetic follows the school rules" (a: i16, b: Divisor, c: i16, d: Divisor) {
  (x, y) = (fraction(a, b), fraction(c, d))
  expect x.numerator.mul_int(b) == x.denominator.to_integer().mul_int(a)
  expect MathBig.add(x, y) == fraction(a * d + c * b, b * d)
  expect MathBig.multiply(x, y) == fraction(a * c, b * d)
  if c != 0 { expect MathBig.divide(x, y) == fraction(a * d, b * c) }
}

// Printing and `exact_sqrt` rely on this.
test "every result is in lowest terms" (a: i16, b: Divisor, c: Divisor, d: Divisor) {
  (x, y) = (fraction(a, b), fraction(c, d))
  root = MathBig.exact_sqrt(MathBig.multiply(x, x)) else panic("a square has a root")
  for found in [MathBig.add(x, y), MathBig.multiply(x, y), MathBig.divide(x, y), root] {
    expect found.numerator.magnitude.gcd(found.denominator) == Nat.from_u64(1)
  }
}

test "only a square has an exact root" {
  expect MathBig.exact_sqrt(fraction(8, 18)) == fraction(2, 3)
  expect MathBig.exact_sqrt(fraction(0)) == fraction(0)
  expect MathBig.exact_sqrt(each(fraction(4, 3), fraction(3, 4), fraction(-4))) is none
}

test "numbers that are far too large for an Int stay exact" {
  huge = Rational { numerator: Integer.from_int(3).pow(200), denominator: Nat.from_u64(2).pow(300) }
  square = MathBig.multiply(huge, huge)
  expect MathBig.exact_sqrt(square) == huge
  expect MathBig.exact_sqrt(MathBig.add(square, fraction(1))) is none
}
