// Makes up answers as a student might write them, and works out what each one means as it's built.
// This never reads text, and shares no arithmetic with the program.
import big { Integer }
import random { Rng }
import ./samples { pick }

// The number numerator/denominator × √radicand. No square but 1 divides the radicand.
pub data Surd { numerator: Integer, denominator: Integer, radicand: Int }

fn Surd.new(numerator: Int, denominator: Int = 1, radicand: Int = 1) -> Surd {
  var outside = Integer.from_int(numerator), inside = radicand
  for factor in 2..=radicand.isqrt() {
    while inside % (factor * factor) == 0 {
      inside /= factor * factor
      outside = outside.mul_int(factor)
    }
  }

  Surd { numerator: outside, denominator: Integer.from_int(denominator), radicand: inside }
}

fn Surd.times(self, other: Surd) -> Surd {
  shared = @radicand.gcd(other.radicand)
  Surd {
    numerator: @numerator.mul(other.numerator).mul_int(shared),
    denominator: @denominator.mul(other.denominator),
    radicand: (@radicand / shared) * (other.radicand / shared),
  }
}

fn Surd.inverse(self) -> Surd {
  Surd { ..self, numerator: @denominator, denominator: @numerator.mul_int(@radicand) }
}

fn Surd.plus(self, other: Surd) -> Surd? {
  if @numerator.is_zero() { return other }
  if other.numerator.is_zero() { return self }
  if @radicand != other.radicand { return none }

  numerator = @numerator.mul(other.denominator).add(other.numerator.mul(@denominator))
  Surd { ..self, numerator, denominator: @denominator.mul(other.denominator) }
}

// Each row has the ways to write one ket. The first is "m1 m2", for `samples.product_ket`.
pub const kets = [
  ["1 -1/2", "|1,-1/2>", "|+1, −0.5⟩"],
  ["-1/2 1", "|-1/2,1>", "| -0.50 , 2/2 >"],
  ["0 3/2", "|0,3/2>", "|-0,1.5⟩"],
]

// The outermost operation, which decides where the text needs parentheses.
type Shape = factor | product | quotient | sum

// A number has one value, and a sum of kets has one for each of `kets`. There are none if some
// ket's coefficients don't add to a single root.
pub type Written { pub text: Text, pub values: List<Surd>?, shape: Shape = :factor }

fn Written.is_signed(self) -> Bool { @text.starts_with("-") or @text.starts_with("−") }
fn Written.in_parentheses(self) -> Written { Written { text: "({@text})", values: @values } }

fn Written.as_factor(self) -> Text {
  if @shape is :factor { @text } else { "({@text})" }
}

fn Written.as_term(self) -> Text {
  if @shape is :sum { "({@text})" } else { @text }
}

fn Written.as_unsigned_term(self) -> Text {
  if @is_signed() { "({@text})" } else { @as_term() }
}

fn Written.scaled(self, factor: Surd) -> List<Surd>? {
  (try @values).map(value => value.times(factor))
}

fn Written.number(self) -> Surd { (@values else panic("a number has a value"))[0] }

// No number is zero, so any of them can be a divisor.
fn simple_number(edit rng: Rng) -> Written {
  (a, b, root) = (1 + rng.below(12), 1 + rng.below(9), pick(edit rng, ["√", "sqrt", "sqrt "]))
  (text, value) = match rng.below(7) {
    0 => ("{a}.{b}", Surd(10 * a + b, 10))
    1 => ("0.0{b}", Surd(b, 100))
    2 => ("{root}{a}", Surd(1, 1, a))
    3 => ("{root}({a}/{b})", Surd(1, b, a * b))
    4 => ("{root}0.{b}", Surd(1, 10, 10 * b))
    else => ("{a}", Surd(a))
  }

  Written { text, values: [value] }
}

fn simple_ket(edit rng: Rng) -> Written {
  chosen = rng.below(kets.size)
  values = List.filled_by(kets.size, at => Surd(if at == chosen { 1 } else { 0 }))
  Written { text: pick(edit rng, kets[chosen][1..]), values }
}

fn negated(edit rng: Rng, operand: Written) -> Written {
  text = pick(edit rng, ["-", "−", "- "]) + operand.as_unsigned_term()
  shape: Shape = if operand.shape is :quotient { :quotient } else { :product }
  Written { text, values: operand.scaled(Surd(-1)), shape }
}

// A `*` can be left out, except before digits, or between a divisor and another number.
fn product(edit rng: Rng, left: Written, right: Written, is_right_number: Bool) -> Written {
  factor = right.as_factor()
  needs_star = factor[0].is_digit() or (left.shape is :quotient and is_right_number)
  operator = pick(edit rng, if needs_star { ["*", " * ", "* "] } else { ["*", "", " "] })
  values = if is_right_number { left.scaled(right.number()) } else { right.scaled(left.number()) }
  Written { text: left.as_term() + operator + factor, values, shape: :product }
}

fn quotient(edit rng: Rng, left: Written, right: Written) -> Written {
  text = left.as_term() + pick(edit rng, ["/", " / "]) + right.as_factor()
  Written { text, values: left.scaled(right.number().inverse()), shape: :quotient }
}

fn added(left: List<Surd>?, right: List<Surd>?) -> List<Surd>? {
  var sums = List<Surd>()
  for at in 0..kets.size { sums.push(try (try left)[at].plus((try right)[at])) }
  sums
}

fn sum(edit rng: Rng, left: Written, right: Written) -> Written {
  if rng.below(2) == 0 {
    text = left.text + pick(edit rng, ["+", " + "]) + right.as_term()
    return Written { text, values: added(left.values, right.values), shape: :sum }
  }

  text = left.text + pick(edit rng, ["-", " - ", " − "]) + right.as_unsigned_term()
  Written { text, values: added(left.values, right.scaled(Surd(-1))), shape: :sum }
}

fn any_number(edit rng: Rng, depth: Int) -> Written {
  if depth <= 0 { return simple_number(edit rng) }

  (left, right) = (any_number(edit rng, depth - 1), any_number(edit rng, depth - 2))
  match rng.below(6) {
    0 => negated(edit rng, left)
    1 => left.in_parentheses()
    2 => product(edit rng, left, right, true)
    3 | 4 => quotient(edit rng, left, right)
    else => right
  }
}

pub fn any_answer(edit rng: Rng, depth: Int) -> Written {
  if depth <= 0 { return simple_ket(edit rng) }

  (inner, number) = (any_answer(edit rng, depth - 1), any_number(edit rng, depth / 2))
  match rng.below(10) {
    0 => negated(edit rng, inner)
    1 => inner.in_parentheses()
    2 | 3 => product(edit rng, number, inner, false)
    4 => product(edit rng, inner, number, true)
    5 => quotient(edit rng, inner, number)
    else => {
      more = any_answer(edit rng, depth - 1)
      sum(edit rng, inner, more)
    }
  }
}
