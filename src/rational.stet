// Exact fractions of any size. The arithmetic is done by Go's math/big, in rational.go.
import big { Integer, Nat }

// math/big returns every fraction in lowest terms, but no proof can rely on that. So what decides a
// grade compares fractions with `has_same_value`, and not with `==`.
pub data Rational { numerator: Integer, denominator: Nat } where not denominator.is_zero()

pub port MathBig {
  add(a: Rational, b: Rational) readonly -> Rational
  multiply(a: Rational, b: Rational) readonly -> Rational

  divide(a: Rational, b: Rational) readonly -> Rational
    require not b.numerator.is_zero()

  // Returns none unless `a` is the square of a fraction.
  exact_sqrt(a: Rational) readonly -> Rational?

  // Returns the least common multiple of the denominators.
  common_denominator(fractions: [Rational]) readonly -> Nat

  // Rounds to that many decimal places, with halves away from zero.
  to_decimal(a: Rational, places: u8) readonly -> Text
}

pub fn Rational.from_integer(take number: Integer) -> Rational {
  Rational { numerator: number, denominator: Nat.from_u64(1) }
}

pub fn Rational.from_int(number: Int) -> Rational {
  Rational.from_integer(Integer.from_int(number))
}

pub fn Rational.sign(self) -> Int { @numerator.sign() }
pub fn Rational.negated(self) -> Rational { Rational { ..self, numerator: @numerator.neg() } }
pub fn Rational.abs(self) -> Rational { Rational { ..self, numerator: @numerator.abs() } }
pub fn Rational.is_whole(self) -> Bool { @denominator.to_u64() == 1 }

pub fn Rational.has_same_value(self, other: Rational) -> Bool {
  claim result
    == (@numerator.value() * other.denominator.value()
      == other.numerator.value() * @denominator.value())

  left = @numerator.mul(other.denominator.to_integer())
  left.compare(other.numerator.mul(@denominator.to_integer())) == 0
}

// Go reduces the fraction, and its answer is checked.
pub fn Rational.reduced(self) -> Rational {
  claim result.numerator.value() * @denominator.value()
    == @numerator.value() * result.denominator.value()

  lowest = MathBig.multiply(self, Rational.from_int(1))
  if not lowest.has_same_value(self) { panic("reducing a fraction doesn't change its value") }
  lowest
}

pub Rational is Shown {
  fn text(self) -> Text {
    if @is_whole() { "{@numerator}" } else { "{@numerator}/{@denominator}" }
  }
}

// Whether the fractions can all be written over `common`, with numerators that add up to it.
pub spec fn add_to_one(fractions: [Rational], common: Int) -> Bool {
  common > 0
    and fractions.all(fraction => fraction.fits_over(common))
    and fractions.sum(fraction => fraction.numerator_over(common)) == common
}

spec fn Rational.fits_over(self, common: Int) -> Bool { common % @denominator.value() == 0 }

pub spec fn Rational.numerator_over(self, common: Int) -> Int {
  @numerator.value() * (common / @denominator.value())
}

// This uses Stet's proved integers, so that Go's arithmetic isn't the judge of its own results.
pub fn is_sum_one(fractions: [Rational], common: Nat) -> Bool {
  claim result == add_to_one(fractions, common.value())

  var sum = Integer.from_int(0)
  for at, fraction in fractions {
    invariant sum.value() == fractions[..at].sum(done => done.numerator_over(common.value()))

    division = common.div_rem(fraction.denominator) else panic("a denominator is never zero")
    if not division.remainder.is_zero() { return false }
    sum = sum.add(fraction.numerator.mul(division.quotient.to_integer()))
  }

  not common.is_zero() and sum.compare(common.to_integer()) == 0
}
