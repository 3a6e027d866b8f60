// Reads a student's expansion, such as (|1,-1/2> + sqrt(2) |0,1/2>) / sqrt(3).
//
//   sum     = one or more terms
//   term    = its signs, which term_sign.stet reads, and a product
//   product = factors joined by *, / or nothing
//   factor  = number | √ factor | ket | ( sum )
import big { Integer }
import scan { Scanner }
import ./expansion { Expansion }
import ./half { Half }
import ./ket { Basis, Ket }
import ./pasted
import ./rational { MathBig, Rational }
import ./root { Root }
import ./term_sign { Place }

const number_bytes = ascii_set("0123456789.")
const half_bytes = ascii_set("0123456789./+-")
const letters = ascii_set_where(byte => byte.is_letter())

type Value = number(Root) | kets(Expansion)
type Term { value: Value, start: Size }

table example_ket(basis: Basis) -> Str {
  :product  => "|1,-1/2>"
  :combined => "|J=3/2, M=1/2>"
}

// Every ket is read as one of `basis`, since |1,0> could be of either.
pub fn parse(text: Str, basis: Basis) -> Expansion {
  // This has no line breaks, so a column is enough to locate a mistake.
  plain = pasted.as_seen(text)
  var input = scan.new(plain)
  value = parse_sum(edit input, basis) catch TooDeep(_) {
    fail input.error("this is nested too deeply")
  }

  if input.skip_to_token() is not none {
    fail input.error("expected +, - or the end of the answer")
  }

  :kets(sum) = value else fail input.error("expected a ket, such as {example_ket(basis)}")
  sum
}

fn parse_sum(edit input: Scanner, basis: Basis) -> Value {
  first = parse_term(edit input, basis, :first)
  if not term_sign.is_next(edit input) { return first.value }

  :kets(first_kets) = first.value else fail input.error_at(first.start, "this term has no ket")
  var sum = first_kets
  while term_sign.is_next(edit input) {
    term = parse_term(edit input, basis, :later)
    :kets(more) = term.value else fail input.error_at(term.start, "this term has no ket")
    sum.add_all(more) catch e {
      fail input.error_at(term.start, "the coefficients of {e.ket} don't add to a single root")
    }
  }

  :kets(sum)
}

fn parse_term(edit input: Scanner, basis: Basis, place: Place) -> Term {
  sign = term_sign.parse(edit input, place)
  product = parse_product(edit input, basis)

  // The token that ends a term is met before the term is judged as a whole.
  term_sign.refuse_plus_minus(edit input)

  value = if sign.is_negative { product.times(Root.one().negated()) } else { product }
  Term { value, start: sign.start }
}

fn parse_product(edit input: Scanner, basis: Basis) -> Value {
  var product = parse_factor(edit input, basis), follows_division = false
  loop {
    at = next_offset(edit input)
    is_division = input.eat("/")
    has_operator = is_division or input.eat("*")
    if not has_operator and not starts_factor(input.rest) { break }

    var factor = parse_factor(edit input, basis)
    if follows_division and not has_operator and factor is :number(_) {
      fail input.error_at(at, "a/b c is ambiguous, so write a/(b c) or (a/b) c")
    }

    if is_division {
      :number(divisor) = factor else fail input.error_at(at, "can't divide by a ket")
      if divisor.is_zero() { fail input.error_at(at, "can't divide by zero") }
      factor = :number(Root.one().over(divisor))
    }

    product =
      multiply(product, factor) else fail input.error_at(at, "expected + or - between two kets")
    follows_division = is_division
  }

  product
}

// Whether what comes next can multiply with no `*`. Digits can't, or 1 1/2 would be read as 1/2.
fn starts_factor(rest: Str) -> Bool {
  ["(", "|", "√", "sqrt"].any(opening => rest.starts_with(opening))
}

fn parse_factor(edit input: Scanner, basis: Basis) -> Value {
  max_depth 200  // One student's answer mustn't overflow the stack while a class is being graded.

  at = next_offset(edit input)
  if input.eat("|") { return :kets(parse_ket(edit input, basis)) }

  if input.eat("(") {
    inner = parse_sum(edit input, basis)
    input.expect_token(")")
    return inner
  }

  if input.eat("√") or input.eat("sqrt") {
    if starts_one_over_digit(input.rest) {
      fail input.error_at(at, "√1/b is ambiguous, so write √(1/b)")
    }

    return square_root(parse_factor(edit input, basis))
      else fail input.error_at(at, "what's under a root must be a fraction that isn't negative")
  }

  term_sign.refuse_plus_minus(edit input)
  number = parse_decimal(input.eat_while(number_bytes))
    else fail input.error_at(at, "expected a number, a square root or a ket")
  :number(Root.from_rational(number))
}

// Nobody needs the root of 1, so one who writes √1/2 more likely means √(1/2).
fn starts_one_over_digit(rest: Str) -> Bool {
  var ahead = scan.new(rest)
  ahead.eat_token("1") and ahead.eat_token("/") and ahead.skip_to_token() is some('0'..='9')
}

// Reads what follows a ket's opening bar.
fn parse_ket(edit input: Scanner, basis: Basis) -> Expansion {
  (first, second) = match basis {
    :product => parse_projections(edit input)
    :combined => parse_total_and_projection(edit input)
  }

  if not input.eat_token("⟩") { input.expect_token(">") }

  var term = Expansion()
  term.set(Ket { first, second, basis }, Root.one())
  term
}

fn parse_projections(edit input: Scanner) -> (Half, Half) {
  first = parse_half(edit input, "m")
  input.expect_token(",")
  (first, parse_half(edit input, "m"))
}

// Reads `3/2,1/2` or `J=3/2, M=1/2`.
fn parse_total_and_projection(edit input: Scanner) -> (Half, Half) {
  is_named = input.skip_to_token() is some('J' | 'j')
  total = parse_quantum_number(edit input, "J", is_named)
  input.expect_token(",")
  (total, parse_quantum_number(edit input, "M", is_named))
}

fn parse_quantum_number(edit input: Scanner, name: Str, is_named: Bool) -> Half {
  at = next_offset(edit input)
  word = input.eat_while(letters)
  is_as_expected = if is_named {
    word.equals_no_case_ascii(name) and input.eat_token("=")
  } else {
    word.is_empty()
  }

  if not is_as_expected {
    fail input.error_at(at, "expected J and then M, as in |3/2,1/2> or |J=3/2, M=1/2>")
  }

  parse_half(edit input, name)
}

fn parse_half(edit input: Scanner, name: Str) -> Half {
  at = next_offset(edit input)
  half.parse(input.eat_while(half_bytes)) else fail input.error_at(at, "{name} {half.requirement}")
}

// A decimal is taken exactly as it's written, so 0.707 isn't √(1/2).
fn parse_decimal(text: Str) -> Rational? {
  (whole, decimals) = text.cut('.')
  places = decimals else ""
  digits = try Integer.parse_decimal("{whole}{places}", max_digits: text.size)
  scale = Integer.from_int(10).pow(places.size)
  MathBig.divide(Rational.from_integer(digits), Rational.from_integer(scale))
}

fn square_root(value: Value) -> Value? {
  :number(number) = value else return none
  square = try number.to_rational()
  if square.sign() < 0 { none } else { :number(Root.sqrt(square)) }
}

// Returns none if both have kets.
fn multiply(left: Value, right: Value) -> Value? {
  if right is :number(factor) { return left.times(factor) }
  if left is :number(factor) { return right.times(factor) }
  none
}

fn Value.times(self, factor: Root) -> Value {
  match self {
    :number(number) => :number(number.times(factor))
    :kets(sum) => :kets(sum.times(factor))
  }
}

// Skips any spaces, and returns where the next token starts.
fn next_offset(edit input: Scanner) -> Size {
  _ = input.skip_to_token()
  input.offset()
}
