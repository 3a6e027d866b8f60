// Sums of kets, such as √(1/3)|1,-1/2⟩ + √(2/3)|0,1/2⟩.
import ./ket { Ket }
import ./rational { MathBig, Rational }
import ./root { Root }

// A ket whose coefficient is zero is left out, so `==` compares vectors, whatever their order.
pub type Expansion { pub readonly terms: Map<Ket, Root> }
  claim every _, coefficient in @terms { not coefficient.is_zero() }

// Two coefficients of this ket didn't add to a single root.
pub data UnlikeRoots { ket: Ket }

pub fn Expansion.new() -> Expansion { Expansion { terms: Map() } }

pub fn Expansion.coefficient(self, ket: Ket) -> Root { @terms.get(ket) else Root.zero() }

pub fn Expansion.kets_not_in(self, other: Expansion) -> List<Ket> {
  claim result.is_empty() == every ket, _ in @terms { other.terms.has(ket) }
  claim every ket: Ket {
    result.has(ket) == (@terms.has(ket) and not other.terms.has(ket))
  }

  @terms.keys().filter(ket => not other.terms.has(ket))
}

// Adds a term, and collects it with any other of the same ket.
pub fn Expansion.add(edit self, ket: Ket, coefficient: Root) {
  sum = coefficient.plus(@coefficient(ket)) else fail UnlikeRoots { ket }
  @set(ket, sum)
}

pub fn Expansion.add_all(edit self, other: Expansion) {
  for ket, coefficient in other.terms { @add(ket, coefficient) }
}

pub fn Expansion.set(edit self, ket: Ket, take coefficient: Root) {
  claim if (old coefficient).is_zero() {
    not @terms.has(ket)
  } else {
    @terms.get(ket) == old coefficient
  }

  claim every other: Ket { other == ket or @terms.get(other) == (old @terms).get(other) }

  if not coefficient.is_zero() {
    @terms[ket] = coefficient
  } else if @terms.has(ket) {
    @terms.retain((other, _) => other != ket)
  }
}

pub fn Expansion.times(self, factor: Root) -> Expansion {
  var product = Expansion()
  for ket, coefficient in @terms { product.set(ket, coefficient.times(factor)) }
  product
}

pub fn Expansion.over(self, divisor: Root) -> Expansion { @times(Root.one().over(divisor)) }

pub fn Expansion.squares(self) -> List<Rational> {
  // The claims on normalization call this too, so they wouldn't notice a slip in it.
  claim result.size == @terms.size
  claim every at, coefficient in @terms.values() {
    result[at].numerator.value() == coefficient.signed_square.numerator.value().abs()
      and result[at].denominator == coefficient.signed_square.denominator
  }

  @terms.values().map(coefficient => coefficient.square())
}

pub fn Expansion.sum_of_squares(self) -> Rational {
  var sum = Rational.from_int(0)
  for _, coefficient in @terms { sum = MathBig.add(sum, coefficient.square()) }
  sum
}

pub fn Expansion.format(self) -> Text {
  if @terms.is_empty() { return "0" }

  var text = ""
  for ket, coefficient in @terms {
    text.add(sign_before(text.is_empty(), coefficient.is_negative()))
    text.add(coefficient.abs().format_times("{ket}"))
  }

  text
}

table sign_before(is_first: Bool, is_negative: Bool) -> Str {
  true  | false => ""
  true  | true  => "-"
  false | false => " + "
  false | true  => " - "
}
