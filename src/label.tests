import ./plain { halved }
import ./samples

fn combined_refusal(numbers: Str) -> Text {
  _ = samples.combined_label(numbers) catch e { return e.reason() }
  "allowed"
}

test "each impossible combination has its own reason" {
  expect combined_refusal(each("-1 1 1 0", "1 -1 1 0"))
    == "a spin of -1 is impossible: a spin can't be negative"
  expect combined_refusal("1 1/2 5/2 1/2") == "J = 5/2 is impossible: it can't exceed j1 + j2 = 3/2"
  expect combined_refusal("1/2 2 1/2 1/2")
    == "J = 1/2 is impossible: it can't be less than |j1 - j2| = 3/2"
  expect combined_refusal("1 1 -1 0") == "J = -1 is impossible: it can't be less than |j1 - j2| = 0"
  expect combined_refusal("1 1/2 1 0")
    == "J = 1 is impossible: it must differ from j1 + j2 = 3/2 by a whole number"
  expect combined_refusal("1 1 1 -2") == "M = -2 is impossible: |M| can't exceed J = 1"
  expect combined_refusal("1 1 1 -1/2")
    == "M = -1/2 is impossible: it must differ from J = 1 by a whole number"
}

// Returns every reason that's true of j1, j2, J and M, which are given doubled.
fn true_reasons(j1: Int, j2: Int, j: Int, m: Int) -> List<Text> {
  (bad_j, bad_m) = ("J = {halved(j)} is impossible:", "M = {halved(m)} is impossible:")
  (sum, difference) = ("j1 + j2 = {halved(j1 + j2)}", "|j1 - j2| = {halved((j1 - j2).abs())}")
  rules = [
    (j1 < 0, "a spin of {halved(j1)} is impossible: a spin can't be negative"),
    (j2 < 0, "a spin of {halved(j2)} is impossible: a spin can't be negative"),
    (j > j1 + j2, "{bad_j} it can't exceed {sum}"),
    (j < (j1 - j2).abs(), "{bad_j} it can't be less than {difference}"),
    ((j1 + j2 - j) % 2 != 0, "{bad_j} it must differ from {sum} by a whole number"),
    (m.abs() > j, "{bad_m} |M| can't exceed J = {halved(j)}"),
    ((j - m) % 2 != 0, "{bad_m} it must differ from J = {halved(j)} by a whole number"),
  ]

  rules.filter(rule => rule.0).map(rule => rule.1)
}

test "the sentence that refuses a small combination is true, numbers and all" {
  (j1, j2) = (each(-2..=4), each(-2..=4))
  for j in -2..=10 {
    for m in -11..=11 {
      said = combined_refusal("{j1}/2 {j2}/2 {j}/2 {m}/2")
      reasons = true_reasons(j1, j2, j, m)
      expect if reasons.is_empty() { said == "allowed" } else { reasons.has(said) }
    }
  }
}

test "the smallest and the largest spins are allowed" {
  expect combined_refusal(each("0 0 0 0", "1000000000 0 1000000000 -1000000000")) == "allowed"
  expect combined_refusal("1000000000 1/2 0 0")
    == "spins that add to more than 1,000,000,000 aren't supported"
}

test "there are as many combined states as product states" {
  spins = Spins(Half { twice: each(0..8) }, Half { twice: each(0..8) })
  var count = 0
  for total in -20..=20 {
    for projection in -20..=20 {
      _ = CombinedLabel(spins, Half { twice: total }, Half { twice: projection }) catch _ {
        continue
      }

      count += 1
    }
  }

  expect count == (spins.first.twice + 1) * (spins.second.twice + 1)
}

fn product_refusal(numbers: Str) -> Text {
  _ = samples.product_label(numbers) catch e { return e.reason() }
  "allowed"
}

test "an impossible product state is refused for its spins, then m1, then m2" {
  expect product_refusal("1 -1 2 2") == "a spin of -1 is impossible: a spin can't be negative"
  expect product_refusal("1 1/2 3/2 0") == "m1 = 3/2 is impossible: |m1| can't exceed j1 = 1"
  expect product_refusal("1 1/2 1/2 5/2")
    == "m1 = 1/2 is impossible: it must differ from j1 = 1 by a whole number"
  expect product_refusal("1 1/2 -1 -1") == "m2 = -1 is impossible: |m2| can't exceed j2 = 1/2"
  expect product_refusal("1 1/2 1 0")
    == "m2 = 0 is impossible: it must differ from j2 = 1/2 by a whole number"
  expect product_refusal(each("0 0 0 0", "1 1/2 -1 1/2", "1000000000 0 -1000000000 0")) == "allowed"
}
