// The command line. It exits with 1 if an answer isn't accepted, and with 2 for a request that it
// can't carry out.
import cli
import io
import system
import ./coupling { Label, Spins }
import ./derivation
import ./feedback
import ./half { Half }
import ./ladder
import ./measurement

// Adds two quantum spins exactly. Write each number like 1, 3/2 or -0.5.
type Command =
  // list every combined state of two spins
  | states(j1: Half, j2: Half)
  // work out a state step by step, and print its probabilities
  | derive(j1: Half, j2: Half, j: Half, m: Half)
  // print just the state and its probabilities
  | measure(j1: Half, j2: Half, j: Half, m: Half)
  // check one answer, such as '(|1,0> - |0,1>)/sqrt(2)'
  | check(j1: Half, j2: Half, j: Half, m: Half, answer: cli.AnyText)

Command is cli.Cli

fn print_states(spins: Spins) {
  Console.print("The combined states of {spins}, in terms of |m1,m2⟩:")
  for total in spins.totals() {
    Console.print("")
    bottom = Label(spins, total, total.negated())
    _ = ladder.derive(bottom, step => Console.print(step.state.format()))
  }
}

fn print_derivation(label: Label) {
  Console.print("{derivation.introduction(label)}\n")
  var step_number = 0
  state = ladder.derive(label, step => {
    step_number += 1
    Console.print("{derivation.format_step(step_number, step)}\n")
  })

  Console.print(measurement.format(state))
}

fn print_measurement(label: Label) {
  state = ladder.state_of(label)
  Console.print("{state.format()}\n\n{measurement.format(state)}")
}

fn check_answer(label: Label, written: Str) -> u8 {
  state = ladder.state_of(label)
  review = feedback.review(state, written)
  Console.print("{state.format()}\nAnswer: {review.text}")
  if review.outcome is :accepted { 0 } else { 1 }
}

fn run(command: Command) -> u8 {
  match command {
    :states(j1, j2) => print_states(Spins(j1, j2))
    :derive(j1, j2, j, m) => print_derivation(Label(Spins(j1, j2), j, m))
    :measure(j1, j2, j, m) => print_measurement(Label(Spins(j1, j2), j, m))
    :check(j1, j2, j, m, written) => return check_answer(Label(Spins(j1, j2), j, m), written.text())
  }

  0
}

fn refuse(reason: Str) -> u8 { io.report(2, "spins: {system.unquoted_line(reason)}") }

fn main() -> u8 {
  command = cli.read<Command>("spins") catch e { return cli.report(e) }
  run(command) catch refusal { refuse(refusal.reason()) }
}
