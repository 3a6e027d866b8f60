// The command line. It exits with 1 if an answer isn't accepted, and with 2 for a request that it
// can't carry out.
import cli
import io
import system
import ./coupling { Spins }
import ./derivation
import ./feedback { Outcome }
import ./half { Half }
import ./label { CombinedLabel, ProductLabel }
import ./ladder
import ./measurement
import ./product_state { ProductState }
import ./question { Question }
import ./refusal { Refusal }
import ./sheet { Problem, Submission }

// Adds two quantum spins exactly. Write each number like 1, 3/2 or -0.5.
type Command =
  // list every combined state of two spins
  | states(j1: Half, j2: Half)
  // work out a state step by step, and print its probabilities
  | derive(j1: Half, j2: Half, j: Half, m: Half)
  // print just the state and its probabilities
  | measure(j1: Half, j2: Half, j: Half, m: Half)
  // expand |m1,m2> in combined states, as in `product 1 1/2 0 -1/2`
  | product(j1: Half, j2: Half, m1: Half, m2: Half)
  // check one answer, such as '(|1,0> - |0,1>)/sqrt(2)'
  | check(j1: Half, j2: Half, j: Half, m: Half, answer: cli.AnyText)
  // check one sum of kets |J,M>, such as '(|1,0> - |0,0>)/sqrt(2)'
  | check_product(j1: Half, j2: Half, m1: Half, m2: Half, answer: cli.AnyText)
  // check a file of `spins J1 J2`, `state J M`, `product M1 M2` and
  // `NAME: ANSWER` lines, such as `spins 1 1`, `product 1 1` and
  // `Ada: |2,2>`
  | grade(sheet: cli.FileOrDash)

Command is cli.Cli

fn print_states(spins: Spins) {
  Console.print("The combined states of {spins}, in terms of |m1,m2⟩:")
  (lowest, highest) = (spins.lowest_total(), spins.highest_total())
  for steps in 0..=(highest.twice - lowest.twice) / 2 {
    Console.print("")
    total = highest.plus(-steps)
    bottom = CombinedLabel(spins, total, total.negated())
    _ = ladder.derive(bottom, step => Console.print(step.state.format()))
  }
}

fn print_derivation(label: CombinedLabel) {
  Console.print("{derivation.introduce_ladder(label)}\n")
  var step_number = 0
  state = ladder.derive(label, step => {
    step_number += 1
    Console.print("{derivation.format_ladder_step(step_number, step)}\n")
  })

  Console.print(measurement.format_combined(state))
}

fn print_measurement(label: CombinedLabel) {
  state = ladder.state_of(label)
  Console.print("{state.format()}\n\n{measurement.format_combined(state)}")
}

fn print_product(label: ProductLabel) {
  product = ProductState(label)
  Console.print("{derivation.format_product(product)}\n\n{measurement.format_product(product)}")
}

fn check_answer(question: Question, written: Str) -> u8 {
  claim any feedback.review(solution, text) returned review {
    solution.question() == question
      and text == written
      and result == if review.outcome is :accepted { 0 } else { 1 }
  }

  claim last feedback.review returned review
    and last Console.print(printed) returned _
    and printed.ends_with("\nAnswer: {review.text}")

  solution = question.solve()
  review = feedback.review(solution, written)
  Console.print("{solution.format()}\nAnswer: {review.text}")
  if review.outcome is :accepted { 0 } else { 1 }
}

fn read_sheet(path: Path?) -> List<Problem> {
  input = io.reader_or_stdin(path)
  sheet.parse(input.read_all())
}

spec fn is_graded(question: Question, submission: Submission) -> Bool {
  any feedback.review(solution, text) returned review {
    solution.question() == question
      and text == submission.answer
      and Console.print("{submission.student}: {review.text}") returned _
  }
}

spec fn matches_reviews(outcomes: [Outcome]) -> Bool {
  outcomes.size == feedback.review.calls.size and every at, call in feedback.review.calls {
    call.result is some(review) and review.outcome == outcomes[at]
  }
}

spec fn is_all_accepted() -> Bool {
  every feedback.review returned review { review.outcome is :accepted }
}

fn grade_problems(problems: [Problem]) -> u8 {
  // There are as many reviews as answers, and each is against its own problem's state.
  claim feedback.review.calls.size == problems.sum(problem => problem.submissions.size)
  claim before feedback.review(solution, text) {
    any problem in problems {
      problem.question == solution.question()
        and any submission in problem.submissions { submission.answer == text }
    }
  }

  // Nobody is left out, and each student's feedback is printed beside their own name.
  claim every problem in problems {
    every submission in problem.submissions { is_graded(problem.question, submission) }
  }

  // The totals are of just those reviews, and are the last thing that's printed.
  claim before totals(outcomes) { matches_reviews(outcomes) }

  claim if result != 2 {
    last totals returned line and last Console.print(printed) returned _ and printed == line
  }

  claim (result == 2) == problems.all(problem => problem.submissions.is_empty())
  claim if result != 2 {
    result == if is_all_accepted() { 0 } else { 1 }
  }

  if problems.all(problem => problem.submissions.is_empty()) {
    return refuse("the sheet has no answers")
  }

  var outcomes = List<Outcome>()
  for done, problem in problems {
    invariant feedback.review.calls.size == problems[..done].sum(past => past.submissions.size)
    invariant matches_reviews(outcomes)
    invariant is_all_accepted() == outcomes.all(outcome => outcome is :accepted)
    invariant every past in problems[..done] {
      every submission in past.submissions { is_graded(past.question, submission) }
    }

    solution = problem.question.solve()
    Console.print("For {problem.question.spins()}, {solution.format()}")
    for at, submission in problem.submissions {
      invariant feedback.review.calls.size
        == problems[..done].sum(past => past.submissions.size) + at
      invariant matches_reviews(outcomes)
      invariant is_all_accepted() == outcomes.all(outcome => outcome is :accepted)
      invariant every past in problems[..done] {
        every earlier in past.submissions { is_graded(past.question, earlier) }
      }

      invariant every earlier in problem.submissions[..at] { is_graded(problem.question, earlier) }

      review = feedback.review(solution, submission.answer)
      Console.print("{submission.student}: {review.text}")
      outcomes.push(review.outcome)
    }

    Console.print("")
  }

  Console.print(totals(outcomes))
  if outcomes.all(outcome => outcome is :accepted) { 0 } else { 1 }
}

fn totals(outcomes: [Outcome]) -> Text {
  spec accepted = outcomes.count_of(:accepted)
  spec rejected = outcomes.count_of(:rejected)
  spec unreadable = outcomes.count_of(:unreadable)
  claim result == "{accepted} accepted, {rejected} rejected, {unreadable} unreadable"

  Outcome.all.map(kind => "{outcomes.count(outcome => outcome == kind)} {kind.name}").join(", ")
}

fn run(command: Command) -> u8 {
  match command {
    :states(j1, j2) => print_states(Spins(j1, j2))
    :derive(j1, j2, j, m) => print_derivation(CombinedLabel(Spins(j1, j2), j, m))
    :measure(j1, j2, j, m) => print_measurement(CombinedLabel(Spins(j1, j2), j, m))
    :product(j1, j2, m1, m2) => print_product(ProductLabel(Spins(j1, j2), m1, m2))
    :check(j1, j2, j, m, written) =>
      return check_answer(:combined_to_product(CombinedLabel(Spins(j1, j2), j, m)), written.text())
    :check_product(j1, j2, m1, m2, written) =>
      return check_answer(:product_to_combined(ProductLabel(Spins(j1, j2), m1, m2)), written.text())
    :grade(file) => return grade_problems(read_sheet(file.path()))
  }

  0
}

fn refuse(reason: Str) -> u8 { io.report(2, "spins: {system.unquoted_line(reason)}") }

pub fn main() -> u8 {
  command = cli.read<Command>("spins", prints_help: false) catch e {
    // A student's answer may be `-h`, and a script would take help's exit code for "accepted".
    if e.reason is :help and e.command is "check" | "check-product" and e.operand_count > 0 {
      return refuse("no answer was checked. For help, run just `spins {e.command} --help`")
    }

    return cli.report(e)
  }

  run(command) catch e {
    match e {
      Refusal(refusal) => refuse(refusal.reason())
      sheet.BadLine(line) => refuse("line {line.number}: {line.reason}")
      io.Error(reason) => refuse("{reason}")
    }
  }
}
