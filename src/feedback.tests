import ./ladder
import ./samples

// The right answer is (|1,-1> - |-1,1>) / √2.
fn reviewed(written: Str) -> Feedback { review(ladder.state_of(samples.label("2 1 2 0")), written) }

fn rejection(details: Str) -> Feedback {
  Feedback { outcome: :rejected, text: "rejected\n{details}".replace("\n", "\n  ") }
}

test "an overall sign is accepted, and pointed out" {
  expect reviewed("(|1,-1> - |-1,1>) / √2") == Feedback { outcome: :accepted, text: "accepted" }

  text = "accepted (every sign is reversed, which is the same state)"
  expect reviewed("(|-1,1> - |1,-1>) / √2") == Feedback { outcome: :accepted, text }
}

test "each forbidden term has its reason" {
  details = """
    Read as: √(1/2) |1,-1⟩ + |3,0⟩ + |2,-2⟩ + |1,1⟩ + |0,0⟩
    Forbidden term: |3,0⟩, because a spin of 2 has no m1 = 3.
    Forbidden term: |2,-2⟩, because a spin of 1 has no m2 = -2.
    Forbidden term: |1,1⟩, because m1 + m2 = 2, but M = 0.
    Forbidden term: |0,0⟩, because its coefficient cancels to zero in this state.
    Missing term: |-1,1⟩.
    """
  expect reviewed("|1,-1>/√2 + |3,0> + |2,-2> + |1,1> + |0,0>") == rejection(details)
}

test "a rounded decimal is scaled wrongly" {
  details = """
    Read as: 7/10 |1,-1⟩ - 7/10 |-1,1⟩
    Wrong scaling: the coefficients are √(49/50) times the size they should be.
      Their squares add to 49/50, and not to 1.
    """
  expect reviewed("0.7|1,-1> - 0.7|-1,1>") == rejection(details)
}

test "proportions and signs are explained separately" {
  details = """
    Read as: 3/5 |1,-1⟩ + 4/5 |-1,1⟩
    Wrong scaling: the terms are out of proportion.
      |1,-1⟩ should have size √(1/2), and not 3/5.
      |-1,1⟩ should have size √(1/2), and not 4/5.
    Wrong relative signs: the sign is reversed on |-1,1⟩, but not on |1,-1⟩.
    """
  expect reviewed("(3|1,-1> + 4|-1,1>) / 5") == rejection(details)
}

test "an answer that can't be read isn't called wrong" {
  text = "unreadable at character 7 of the answer: can't divide by zero"
  expect reviewed("|1,-1>/0") == Feedback { outcome: :unreadable, text }
  expect reviewed("\n|1,1>/0") == Feedback { outcome: :unreadable, text }
}
