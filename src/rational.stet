// Exact fractions of any size. The arithmetic is done by Go's math/big, in rational.go.
import big { Integer, Nat }

// math/big keeps every fraction in lowest terms, so `==` compares values.
pub data Rational { numerator: Integer, denominator: Nat } where not denominator.is_zero()

pub port MathBig {
  add(a: Rational, b: Rational) readonly -> Rational
  multiply(a: Rational, b: Rational) readonly -> Rational

  divide(a: Rational, b: Rational) readonly -> Rational
    require not b.numerator.is_zero()

  // Returns none unless `a` is the square of a fraction.
  exact_sqrt(a: Rational) readonly -> Rational?
}

pub fn Rational.from_int(number: Int) -> Rational {
  Rational { numerator: Integer.from_int(number), denominator: Nat.from_u64(1) }
}

pub fn Rational.sign(self) -> Int { @numerator.sign() }
pub fn Rational.negated(self) -> Rational { Rational { ..self, numerator: @numerator.neg() } }
pub fn Rational.abs(self) -> Rational { Rational { ..self, numerator: @numerator.abs() } }
pub fn Rational.is_whole(self) -> Bool { @denominator.to_u64() == 1 }

pub Rational is Shown {
  fn text(self) -> Text {
    if @is_whole() { "{@numerator}" } else { "{@numerator}/{@denominator}" }
  }
}
