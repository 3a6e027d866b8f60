// What measuring the z components of the two spins can give, and how likely each outcome is.
import unicode
import ./rational { MathBig, Rational }
import ./state { State }

pub fn format(state: State) -> Text {
  var rows: List<List<Text>> = [["m1", "m2", "probability"]]
  for ket, coefficient in state.expansion.terms {
    probability = coefficient.square()
    rows.push(["{ket.first}", "{ket.second}", "{probability}", percentage(probability)])
  }

  var text = "Measuring the z component of each spin gives:\n"
  for line in unicode.format_table(rows, [:right, :right]).lines() { text.add("  {line}\n") }
  text + "The probabilities add to exactly {state.expansion.sum_of_squares()}."
}

// This is the only number that's ever rounded, so it says when it has been.
fn percentage(probability: Rational) -> Text {
  hundred = Rational.from_int(100)
  percent = MathBig.multiply(probability, hundred)
  relation = if MathBig.multiply(percent, hundred).is_whole() { "=" } else { "≈" }
  "{relation} {MathBig.to_decimal(percent, 2)}%"
}
