// The signs before a term of an answer. They may be one sign, or `+ -`, which is a minus, or
// between terms `+ +`. With no space, `+-` could stand for ±, so it's refused anywhere outside a
// ket.
import scan { Scanner }

pub type Place = first | later  // in its sum

// `start` is where a mistake in the whole term is reported.
pub data Sign { is_negative: Bool, start: Size }

// A sign beyond those that are allowed is left unread, and is then blamed for not being a factor.
pub fn parse(edit input: Scanner, place: Place) -> Sign {
  // A plus that just joins the term to its sum isn't the term's own sign. It can't be the start of
  // `+-`, which was refused as the term before it ended.
  if place is :later or starts_plus_then_minus(input.rest) { _ = input.eat_token("+") }

  refuse_plus_minus(edit input)
  start = input.offset()
  Sign { is_negative: not input.eat("+") and input.eat("-"), start }
}

// Whether the signs that come next are just `+ -`.
fn starts_plus_then_minus(rest: Str) -> Bool {
  var ahead = scan.new(rest)
  ahead.eat_token("+ ") and ahead.eat_token("-") and not is_next(edit ahead)
}

// Skips any spaces, and returns whether a sign follows them.
pub fn is_next(edit input: Scanner) -> Bool { input.skip_to_token() is some('+' | '-') }

// Skips any spaces, and fails if `+-` follows them.
pub fn refuse_plus_minus(edit input: Scanner) {
  _ = input.skip_to_token()
  if input.rest.starts_with("+-") { fail input.error("+- is ambiguous, so write + or -") }
}
