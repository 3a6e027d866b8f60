// Signed square roots of fractions. Every Clebsch-Gordan coefficient is one.
import ./rational { MathBig, Rational }

// As in printed tables, the sign is kept on the fraction, so -2/3 stands for -√(2/3). That gives
// each number just one form.
pub data Root { signed_square: Rational }

pub fn Root.sqrt(take square: Rational) -> Root {
  require square.sign() >= 0

  Root { signed_square: square }
}

pub fn Root.zero() -> Root { Root.sqrt(Rational.from_int(0)) }
pub fn Root.one() -> Root { Root.sqrt(Rational.from_int(1)) }

pub fn Root.from_rational(value: Rational) -> Root {
  Root { signed_square: MathBig.multiply(value, value.abs()) }
}

// Returns none if the number is irrational.
pub fn Root.to_rational(self) -> Rational? {
  size = try MathBig.exact_sqrt(@square())
  if @is_negative() { size.negated() } else { size }
}

pub fn Root.square(self) -> Rational { @signed_square.abs() }
pub fn Root.is_zero(self) -> Bool { @signed_square.sign() == 0 }
pub fn Root.is_negative(self) -> Bool { @signed_square.sign() < 0 }
pub fn Root.negated(self) -> Root { Root { signed_square: @signed_square.negated() } }
pub fn Root.abs(self) -> Root { Root { signed_square: @square() } }

pub fn Root.times(self, other: Root) -> Root {
  Root { signed_square: MathBig.multiply(@signed_square, other.signed_square) }
}

pub fn Root.over(self, other: Root) -> Root {
  require not other.is_zero()

  Root { signed_square: MathBig.divide(@signed_square, other.signed_square) }
}

// Returns none if the sum isn't a single root, as √2 + √3 isn't.
pub fn Root.plus(self, other: Root) -> Root? {
  if other.is_zero() { return self }

  // a + b = (a/b + 1)·b, which is a single root just when a/b is rational.
  ratio = try @over(other).to_rational()
  Root.from_rational(MathBig.add(ratio, Rational.from_int(1))).times(other)
}

// Writes -1/2, √3 or √(2/3). This calls Go, which a Shown type's `text` may not.
pub fn Root.format(self) -> Text {
  if @to_rational() is some(value) { return "{value}" }

  sign = if @is_negative() { "-" } else { "" }
  square = @square()
  if square.is_whole() { "{sign}√{square}" } else { "{sign}√({square})" }
}

// Writes the number as the coefficient of a symbol, leaving out a 1.
pub fn Root.format_times(self, symbol: Str) -> Text {
  if self == Root.one() { symbol } else { "{@format()} {symbol}" }
}
