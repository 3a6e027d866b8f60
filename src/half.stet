// Whole and half-whole numbers, which is what every spin and every projection of one is.
import ./pasted

// The ladder operators multiply two quantum numbers, and this keeps that product inside an Int.
pub const max_size = 1_000_000_000

// What to say of text that `parse` refuses.
pub const requirement = "must be a multiple of 1/2, such as 1, 3/2 or 1.5, and at most a billion"

pub type Twice = Int where -2 * max_size <= it <= 2 * max_size

// The number is kept doubled, so 3/2 is `Half { twice: 3 }`.
pub data Half { twice: Twice }

pub fn Half.is_whole(self) -> Bool { @twice % 2 == 0 }
pub fn Half.negated(self) -> Half { Half { twice: -@twice } }
pub fn Half.plus(self, steps: Int) -> Half { Half { twice: @twice + 2 * steps } }

pub Half is Shown {
  fn text(self) -> Text {
    if @is_whole() { "{@twice / 2}" } else { "{@twice}/2" }
  }
}

pub Half is FromText {
  misfit = requirement

  fn read(text: Str) -> Half? { parse(text) }
}

// Reads a number such as 2, -3/2, +1/2, 1.5 or .5.
pub fn parse(text: Str) -> Half? {
  seen = pasted.as_seen(text)
  if seen.strip_prefix("-") is some(size) { return parse_unsigned(size)?.negated() }
  parse_unsigned(seen.trim_prefix("+"))
}

fn parse_unsigned(text: Str) -> Half? {
  if text.strip_suffix("/2") is some(numerator) {
    return Half { twice: try Twice.of(try numerator.parse_digits(10)) }
  }

  (digits, decimals) = text.cut('.')
  whole = if text.starts_with(".") { 0 } else { try Twice.of(try digits.parse_digits(10)) }
  halves = if decimals is some(places) { try halves_in(places) } else { 0 }
  Half { twice: try Twice.of(2 * whole + halves) }
}

// Returns how many halves the digits after a decimal point stand for, if it's exactly 0 or 1.
fn halves_in(places: Str) -> u8? {
  if places.is_empty() or places.trim_prefix("5").bytes.any(digit => digit != '0') { return none }
  if places.starts_with("5") { 1 } else { 0 }
}
