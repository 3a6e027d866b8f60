// What `states`, `measure`, `derive` and `product` print.
import server/scenarios { run_command }
import /src/label { CombinedLabel }
import /src/samples
import /src/working
import ./tool { printed, with_tool }

fn plain_lines(text: Str) -> List<Text> {
  text.lines().filter(line => line != "").map(line => line.words().list().join(" "))
}

test "states lists the triplet and the singlet" with scenarios {
  expected = """
    The combined states of j1 = 1/2 and j2 = 1/2, in terms of |m1,m2⟩:

    |J=1, M=1⟩ = |1/2,1/2⟩
    |J=1, M=0⟩ = √(1/2) |1/2,-1/2⟩ + √(1/2) |-1/2,1/2⟩
    |J=1, M=-1⟩ = |-1/2,-1/2⟩

    |J=0, M=0⟩ = √(1/2) |1/2,-1/2⟩ - √(1/2) |-1/2,1/2⟩
    """
  with_tool(() => { expect run_command("states 1/2 0.5") == printed(expected) })
}

test "states lists both ladders of two unequal spins" with scenarios {
  expected = """
    The combined states of j1 = 1 and j2 = 1/2, in terms of |m1,m2⟩:

    |J=3/2, M=3/2⟩ = |1,1/2⟩
    |J=3/2, M=1/2⟩ = √(1/3) |1,-1/2⟩ + √(2/3) |0,1/2⟩
    |J=3/2, M=-1/2⟩ = √(2/3) |0,-1/2⟩ + √(1/3) |-1,1/2⟩
    |J=3/2, M=-3/2⟩ = |-1,-1/2⟩

    |J=1/2, M=1/2⟩ = √(2/3) |1,-1/2⟩ - √(1/3) |0,1/2⟩
    |J=1/2, M=-1/2⟩ = √(1/3) |0,-1/2⟩ - √(2/3) |-1,1/2⟩
    """
  with_tool(() => { expect run_command("states 1 1/2") == printed(expected) })
}

test "states lists every state once, from the highest J and M down" with scenarios {
  (j1, j2) = (each(0..6), each(0..6))
  expected = samples.all_combined_labels(j1, j2).reversed().map(label => working.state_line(label))
  with_tool(() => {
    expect plain_lines(run_command("states {j1}/2 {j2}/2").stdout)[1..] == expected
  })
}

test "measure gives exact probabilities, and marks a rounded percentage" with scenarios {
  expected = """
    |J=1/2, M=-1/2⟩ = √(1/3) |0,-1/2⟩ - √(2/3) |-1,1/2⟩

    Measuring the z component of each spin gives:
      m1    m2  probability
       0  -1/2  1/3          ≈ 33.33%
      -1   1/2  2/3          ≈ 66.67%
    The probabilities add to exactly 1.
    """
  with_tool(() => {
    expect run_command("measure 1 1/2 1/2 -1/2") == printed(expected)
    expect run_command("measure 1/2 1/2 0 0").stdout.contains("1/2          = 50.00%")
  })
}

test "measure gives a negative coefficient's probability, and marks an exact percentage"
    with scenarios {
  expected = """
    |J=1, M=0⟩ = √(3/10) |1,-1⟩ - √(2/5) |0,0⟩ + √(3/10) |-1,1⟩

    Measuring the z component of each spin gives:
      m1  m2  probability
       1  -1  3/10         = 30.00%
       0   0  2/5          = 40.00%
      -1   1  3/10         = 30.00%
    The probabilities add to exactly 1.
    """
  with_tool(() => { expect run_command("measure 2 1.0 1 0") == printed(expected) })
}

test "derive shows all of its working" with scenarios {
  expected = """
    Deriving |J=1, M=0⟩ for j1 = 3/2 and j2 = 1/2, in terms of |m1,m2⟩.
    J± = J1± + J2±, and each acts by J± |j,m⟩ = √(j(j+1) - m(m±1)) |j,m±1⟩.

    Step 1: find the top of the ladder
      Write |J=1, M=1⟩ as c1 |3/2,-1/2⟩ + c2 |1/2,1/2⟩.
      By convention c1 is positive, so start from c1 = 1.
      The state can't be raised, so each ket that J+ makes has to cancel:
        |3/2,1/2⟩: c1 + √3 c2 = 0, so c2 = -√(1/3)
      The squares add to 4/3, so divide by √(4/3):
        |J=1, M=1⟩ = √(3/4) |3/2,-1/2⟩ - 1/2 |1/2,1/2⟩

    Step 2: lower to M = 0
      Apply J- to the combined state, and to each of its kets:
        J- |J=1, M=1⟩ = √2 |J=1, M=0⟩
        J- |3/2,-1/2⟩ = √3 |1/2,-1/2⟩
        J- |1/2,1/2⟩ = |1/2,-1/2⟩ + 2 |-1/2,1/2⟩
      Multiply by those kets' coefficients, and collect like terms:
        √2 |J=1, M=0⟩ = |1/2,-1/2⟩ - |-1/2,1/2⟩
      Divide by √2:
        |J=1, M=0⟩ = √(1/2) |1/2,-1/2⟩ - √(1/2) |-1/2,1/2⟩

    Measuring the z component of each spin gives:
        m1    m2  probability
       1/2  -1/2  1/2          = 50.00%
      -1/2   1/2  1/2          = 50.00%
    The probabilities add to exactly 1.
    """
  with_tool(() => {
    expect run_command("derive 3/2 1/2 1 0") == printed(expected)
  })
}

test "derive leaves out a term that cancels as it's lowered" with scenarios {
  expected = """
    Deriving |J=1, M=0⟩ for j1 = 1 and j2 = 1, in terms of |m1,m2⟩.
    J± = J1± + J2±, and each acts by J± |j,m⟩ = √(j(j+1) - m(m±1)) |j,m±1⟩.

    Step 1: find the top of the ladder
      Write |J=1, M=1⟩ as c1 |1,0⟩ + c2 |0,1⟩.
      By convention c1 is positive, so start from c1 = 1.
      The state can't be raised, so each ket that J+ makes has to cancel:
        |1,1⟩: √2 c1 + √2 c2 = 0, so c2 = -1
      The squares add to 2, so divide by √2:
        |J=1, M=1⟩ = √(1/2) |1,0⟩ - √(1/2) |0,1⟩

    Step 2: lower to M = 0
      Apply J- to the combined state, and to each of its kets:
        J- |J=1, M=1⟩ = √2 |J=1, M=0⟩
        J- |1,0⟩ = √2 |1,-1⟩ + √2 |0,0⟩
        J- |0,1⟩ = √2 |0,0⟩ + √2 |-1,1⟩
      Multiply by those kets' coefficients, and collect like terms:
        √2 |J=1, M=0⟩ = |1,-1⟩ - |-1,1⟩
      Divide by √2:
        |J=1, M=0⟩ = √(1/2) |1,-1⟩ - √(1/2) |-1,1⟩

    Measuring the z component of each spin gives:
      m1  m2  probability
       1  -1  1/2          = 50.00%
      -1   1  1/2          = 50.00%
    The probabilities add to exactly 1.
    """
  with_tool(() => { expect run_command("derive 1 1 1 0") == printed(expected) })
}

test "derive skips the working that does nothing" with scenarios {
  with_tool(() => {
    working = run_command("derive 1/2 0 1/2 -1/2").stdout
    expect working.contains("Only one product state has m1 + m2 = 1/2:\n")
    expect working.contains("collect like terms:\n    |J=1/2, M=-1/2⟩ = |-1/2,0⟩\n\nMeasuring")
  })
}

fn expect_true_working(label: CombinedLabel) {
  (j1, j2) = (label.spins.first, label.spins.second)
  result = run_command("derive {j1} {j2} {label.total} {label.projection}")
  expect result.exit_code == 0
  expect plain_lines(result.stdout) == working.expected_derive_lines(label)
}

test "every line that derive prints is true, for every state of spins up to 5/2" with scenarios {
  set_time_limit(120s)
  labels = samples.all_combined_labels(each(0..6), each(0..6))
  with_tool(() => for label in labels { expect_true_working(label) })
}

test "every line of a long derivation is true" with scenarios {
  label = samples.combined_label(each("6 9/2 9/2 -7/2", "5 5 0 0", "7/2 7 15/2 -15/2"))
  with_tool(() => expect_true_working(label))
}

test "product reads a product state off the combined states" with scenarios {
  expected = """
    The combined states of j1 = 1 and j2 = 1/2 with M = -1/2:
      |J=3/2, M=-1/2⟩ = √(2/3) |0,-1/2⟩ + √(1/3) |-1,1/2⟩
      |J=1/2, M=-1/2⟩ = √(1/3) |0,-1/2⟩ - √(2/3) |-1,1/2⟩
    Take the coefficient of |0,-1/2⟩ in each:
      |0,-1/2⟩ = √(2/3) |J=3/2, M=-1/2⟩ + √(1/3) |J=1/2, M=-1/2⟩

    Measuring the total spin gives:
        J  J(J+1)  probability
      3/2    15/4  2/3          ≈ 66.67%
      1/2     3/4  1/3          ≈ 33.33%
    The probabilities add to exactly 1.
    """
  with_tool(() => {
    expect run_command("product 1 1/2 0 -1/2") == printed(expected)
  })
}

test "product lists a state that lacks the ket, but not as a term or an outcome" with scenarios {
  expected = """
    The combined states of j1 = 1 and j2 = 1 with M = 0:
      |J=2, M=0⟩ = √(1/6) |1,-1⟩ + √(2/3) |0,0⟩ + √(1/6) |-1,1⟩
      |J=1, M=0⟩ = √(1/2) |1,-1⟩ - √(1/2) |-1,1⟩
      |J=0, M=0⟩ = √(1/3) |1,-1⟩ - √(1/3) |0,0⟩ + √(1/3) |-1,1⟩
    Take the coefficient of |0,0⟩ in each:
      |0,0⟩ = √(2/3) |J=2, M=0⟩ - √(1/3) |J=0, M=0⟩

    Measuring the total spin gives:
      J  J(J+1)  probability
      2       6  2/3          ≈ 66.67%
      0       0  1/3          ≈ 33.33%
    The probabilities add to exactly 1.
    """
  with_tool(() => { expect run_command("product 1 1 0 0") == printed(expected) })
}

test "every line that product prints is true, for every state of spins up to 5/2" with scenarios {
  set_time_limit(120s)
  (j1, j2) = (each(0..6), each(0..6))
  labels = samples.all_product_labels(j1, j2)
  expected = labels.map(label => working.expected_product_lines(label))
  with_tool(
    () => for at, label in labels {
      result = run_command("product {j1}/2 {j2}/2 {label.first} {label.second}")
      expect result.exit_code == 0
      expect plain_lines(result.stdout) == expected[at]
    }
  )
}

test "J(J+1) doesn't overflow for the largest spins" with scenarios {
  with_tool(() => {
    lines = plain_lines(run_command("product 500000000 500000000 500000000 499999999").stdout)
    expect lines.has("1000000000 1000000001000000000 1/2 = 50.00%")
  })
}
