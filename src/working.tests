// What `derive` and `product` should print, worked out backward from Racah's formula. No line here
// comes from the one before it, as the program's do, so the two agree only if the program's
// equations are true.
import big { Integer }
import ./half { Half }
import ./label { CombinedLabel, ProductLabel }
import ./plain { fraction_text, halved, root_text }
import ./samples

// The number √(above/below), with the sign of `above`.
type Square { above: Int, below: Int = 1 }

fn Square.times(self, other: Square) -> Square {
  Square { above: @above * other.above, below: @below * other.below }
}

fn Square.inverse(self) -> Square {
  Square { above: @below * @above.sign(), below: @above.abs() }
}

fn Square.size(self) -> Text { root_text(@above.abs(), @below) }

fn Square.signed(self) -> Text {
  if @above < 0 { "-{@size()}" } else { @size() }
}

fn Square.before(self, symbol: Str) -> Text {
  if @above.abs() == @below { symbol } else { "{@size()} {symbol}" }
}

fn Square.probability(self) -> Text {
  (above, below) = (@above.abs(), @below)
  rounded = (20_000 * above + below) / (2 * below)
  relation = if rounded * below == 10_000 * above { "=" } else { "≈" }
  "{fraction_text(above, below)} {relation} {rounded / 100}.{(rounded % 100).zero_pad(2)}%"
}

// m1 and m2 are doubled, as every quantum number here is.
type Term { m1: Int, m2: Int, coefficient: Square }

fn Term.ket(self) -> Text { "|{halved(@m1)},{halved(@m2)}⟩" }

// Returns √(j(j+1) - m(m±1)), as the derivation's introduction has it.
fn ladder_factor(j: Int, m: Int, direction: Int) -> Square {
  Square { above: j * (j + 2) - m * (m + 2 * direction), below: 4 }
}

fn small_quotient(number: Integer, divisor: Integer) -> Int {
  number.div_rem_floor(divisor)?.quotient.to_int() else panic("the spins are small")
}

// Returns every product state with the right sum, from the highest m1 down.
fn all_terms(label: CombinedLabel) -> List<Term> {
  var terms = List<Term>()
  for steps in 0..=label.spins.first.twice {
    m1 = label.spins.first.twice - 2 * steps
    m2 = label.projection.twice - m1
    if m2.abs() > label.spins.second.twice { continue }

    (above, below) = plain.racah(label, m1, m2)
    shared = above.magnitude.gcd(below.magnitude).to_integer()
    coefficient = Square {
      above: small_quotient(above, shared),
      below: small_quotient(below, shared),
    }

    terms.push(Term { m1, m2, coefficient })
  }

  terms
}

fn nonzero(terms: [Term]) -> List<Term> { terms.filter(term => term.coefficient.above != 0) }

fn sum_text(terms: [Term]) -> Text {
  signed = nonzero(terms).map(term => {
    (if term.coefficient.above < 0 { "- " } else { "+ " }) + term.coefficient.before(term.ket())
  })

  // The Condon-Shortley convention makes the first term positive.
  signed.join(" ").trim_prefix("+ ")
}

fn name(label: CombinedLabel) -> Text {
  "|J={halved(label.total.twice)}, M={halved(label.projection.twice)}⟩"
}

pub fn state_line(label: CombinedLabel) -> Text { "{name(label)} = {sum_text(all_terms(label))}" }

fn at_projection(label: CombinedLabel, m: Int) -> CombinedLabel {
  CombinedLabel(label.spins, label.total, Half { twice: m }) catch _ { panic("M is on the ladder") }
}

fn top_lines(top: CombinedLabel) -> List<Text> {
  terms = all_terms(top)
  if terms.size == 1 {
    return ["Only one product state has m1 + m2 = {halved(top.total.twice)}:", state_line(top)]
  }

  unknowns = List.filled_by(terms.size, at => "c{at + 1} {terms[at].ket()}")
  var lines: List<Text> = [
    "Write {name(top)} as {unknowns.join(" + ")}.",
    "By convention c1 is positive, so start from c1 = 1.",
    "The state can't be raised, so each ket that J+ makes has to cancel:",
  ]

  norm = terms[0].coefficient.inverse()
  for at in 1..terms.size {
    (known, next) = (terms[at - 1], terms[at])
    raised = Term { ..next, m1: next.m1 + 2 }
    from_known = ladder_factor(top.spins.second.twice, known.m2, 1).before("c{at}")
    from_next = ladder_factor(top.spins.first.twice, next.m1, 1).before("c{at + 1}")
    value = next.coefficient.times(norm).signed()
    lines.push("{raised.ket()}: {from_known} + {from_next} = 0, so c{at + 1} = {value}")
  }

  total = fraction_text(norm.above, norm.below)
  lines + ["The squares add to {total}, so divide by {norm.size()}:", state_line(top)]
}

fn lowering_lines(above: CombinedLabel, below: CombinedLabel) -> List<Text> {
  factor = ladder_factor(above.total.twice, above.projection.twice, -1)
  var lines: List<Text> = [
    "Apply J- to the combined state, and to each of its kets:",
    "J- {name(above)} = {factor.before(name(below))}",
  ]

  (j1, j2) = (above.spins.first.twice, above.spins.second.twice)
  for term in nonzero(all_terms(above)) {
    image = [
      Term { ..term, m2: term.m2 - 2, coefficient: ladder_factor(j2, term.m2, -1) },
      Term { ..term, m1: term.m1 - 2, coefficient: ladder_factor(j1, term.m1, -1) },
    ]

    lines.push("J- {term.ket()} = {sum_text(image)}")
  }

  scaled =
    all_terms(below).map(term => Term { ..term, coefficient: term.coefficient.times(factor) })
  lines.push("Multiply by those kets' coefficients, and collect like terms:")
  lines.push("{factor.before(name(below))} = {sum_text(scaled)}")
  if factor.size() == "1" {
    lines
  } else {
    lines + ["Divide by {factor.size()}:", state_line(below)]
  }
}

fn measurement_lines(label: CombinedLabel) -> List<Text> {
  rows = nonzero(all_terms(label)).map(term => {
    "{halved(term.m1)} {halved(term.m2)} {term.coefficient.probability()}"
  })

  heading: List<Text> = ["Measuring the z component of each spin gives:", "m1 m2 probability"]
  heading + rows + ["The probabilities add to exactly 1."]
}

// Returns the lines that aren't blank, with no indentation or padding.
pub fn expected_derive_lines(label: CombinedLabel) -> List<Text> {
  spins = "j1 = {halved(label.spins.first.twice)} and j2 = {halved(label.spins.second.twice)}"
  var lines: List<Text> = [
    "Deriving {name(label)} for {spins}, in terms of |m1,m2⟩.",
    "J± = J1± + J2±, and each acts by J± |j,m⟩ = √(j(j+1) - m(m±1)) |j,m±1⟩.",
    "Step 1: find the top of the ladder",
  ]

  lines.append(top_lines(at_projection(label, label.total.twice)))
  for steps in 1..=(label.total.twice - label.projection.twice) / 2 {
    m = label.total.twice - 2 * steps
    lines.push("Step {steps + 1}: lower to M = {halved(m)}")
    lines.append(lowering_lines(at_projection(label, m + 2), at_projection(label, m)))
  }

  lines + measurement_lines(label)
}

// Returns the lines of `product` in the same way.
pub fn expected_product_lines(product: ProductLabel) -> List<Text> {
  (j1, j2) = (product.spins.first.twice, product.spins.second.twice)
  (m1, m2) = (product.first.twice, product.second.twice)
  labels = samples.all_combined_labels(j1, j2)
    .reversed()
    .filter(label => label.projection.twice == m1 + m2)

  var sum = "", rows = List<Text>()
  for label in labels {
    term = nonzero(all_terms(label)).first_where(found => found.m1 == m1) else continue
    sum.add(if term.coefficient.above < 0 { " - " } else { " + " })
    sum.add(term.coefficient.before(name(label)))

    j = label.total.twice
    rows.push("{halved(j)} {fraction_text(j * (j + 2), 4)} {term.coefficient.probability()}")
  }

  (spins, ket) = ("j1 = {halved(j1)} and j2 = {halved(j2)}", "|{halved(m1)},{halved(m2)}⟩")
  var lines: List<Text> = ["The combined states of {spins} with M = {halved(m1 + m2)}:"]
  lines += labels.map(label => state_line(label))

  // Every coefficient of the highest J is positive.
  lines += ["Take the coefficient of {ket} in each:", "{ket} = {sum.trim_prefix(" + ")}"]
  lines += ["Measuring the total spin gives:", "J J(J+1) probability"]
  lines + rows + ["The probabilities add to exactly 1."]
}
