// Reads an instructor's sheet of problems and students' answers:
//
//   # A comment.
//   spins 1/2 1/2
//   state 0 0
//   Ada: (|1/2,-1/2> - |-1/2,1/2>) / sqrt(2)
//   product 1/2 -1/2
//   Ada: (|1,0> + |0,0>) / sqrt(2)
import printf
import unicode
import ./coupling { Spins }
import ./half { Half }
import ./label { CombinedLabel, ProductLabel }
import ./pasted
import ./question { Question }
import ./refusal { Refusal }

pub data Problem { question: Question, submissions: List<Submission> = [] }

// The answer stays as text, so that one student's typing can't stop the others from being graded.
pub data Submission { student: Text, answer: Text }

pub data BadLine { number: Int, reason: Text }

data Malformed { reason: Text }

table Heading | usage: Str {
  spins       | "spins J1 J2"
  state       | "state J M"
  product     | "product M1 M2"
}

// How a line looks decides what it is, but a student's name and answer are kept as they're written.
type Line { written: Text, seen: Text, is_name_utf8: Bool }

// `current` is the problem that answers are being added to.
type Reader { finished: List<Problem> = [], spins: Spins? = none, current: Problem? = none }

// This takes bytes, since what happens to one that isn't UTF-8 depends on where it is.
pub fn parse(bytes: [u8]) -> List<Problem> {
  plain = pasted.with_plain_breaks(bytes)
  var reader = Reader {}
  for index, line in plain.lines() {
    reader.read_line(Line(line)) catch e {
      reason = match e {
        Refusal(refusal) => refusal.reason()
        Malformed(malformed) => malformed.reason
      }

      fail BadLine { number: index + 1, reason }
    }
  }

  reader.finish_problem()
  reader.finished
}

fn Line.new(bytes: [u8]) -> Line {
  // Where files were joined, any line may start with a byte order mark. `as_seen` would drop it,
  // but a name is taken from what's written, and the mark would become part of it.
  unmarked = bytes.strip_prefix("\u{feff}") else bytes

  // A byte that isn't UTF-8 becomes U+FFFD, which makes just the answer that it's in unreadable. A
  // name may have a real U+FFFD, so only its bytes can tell whether it's damaged.
  (written, is_name_utf8): (Text, Bool) = match unmarked.utf8() {
    some(text) => (text, true)
    none => (unmarked.utf8_lossy(), unmarked.cut(':').0.utf8() is not none)
  }

  seen = pasted.as_seen(written)
  Line { written, seen, is_name_utf8 }
}

fn Reader.read_line(edit self, line: Line) {
  if line.seen.is_blank() or is_comment(line.seen) { return }

  // If "State: 1 0" were taken for a student, the answers below it would get the wrong problem.
  spaced = line.seen.lower_ascii().replace(":", " ")
  var words = spaced.words()
  if words.next() is some(word) and Heading.from_name(word) is some(heading) {
    @read_heading(heading, words.list())
  } else {
    @read_submission(line)
  }
}

// "#1042" isn't one, since it may be a student's number.
fn is_comment(seen: Str) -> Bool {
  rest = seen.trim().strip_prefix("#") else return false
  rest.get(0) is not some('0'..='9')
}

fn Reader.read_heading(edit self, heading: Heading, numbers: [Str]) {
  (first, second) = parse_pair(numbers, heading.usage)
  @finish_problem()
  match heading {
    :spins => @spins = Spins(first, second)
    :state =>
      @start_problem(:combined_to_product(CombinedLabel(@spins_for(heading), first, second)))
    :product =>
      @start_problem(:product_to_combined(ProductLabel(@spins_for(heading), first, second)))
  }
}

fn Reader.spins_for(self, heading: Heading) -> Spins {
  @spins else fail Malformed { reason: "a {heading.name} needs a `spins` line above it" }
}

fn Reader.start_problem(edit self, question: Question) { @current = Problem { question } }

fn Reader.finish_problem(edit self) {
  if @current.take() is some(problem) { @finished.push(problem) }
}

fn Reader.read_submission(edit self, line: Line) {
  (seen_name, some(seen_answer)) = line.seen.cut(':') else fail Malformed {
    reason: "expected `spins J1 J2`, `state J M`, `product M1 M2` or `NAME: ANSWER`",
  }

  if seen_name.is_blank() {
    fail Malformed { reason: "an answer needs a student's name" }
  }

  if resembles_heading(seen_name, seen_answer) {
    fail Malformed {
      reason: "this looks like a heading, so write `spins J1 J2`, `state J M` or `product M1 M2`",
    }
  }

  edit problem = @current else fail Malformed {
    reason: "an answer needs a `spins` line and then a `state` or `product` line above it",
  }

  // This comes last, so that any other mistake in the line is the one that's reported.
  if not line.is_name_utf8 {
    fail Malformed { reason: "this name isn't UTF-8, so save the sheet as UTF-8" }
  }

  (name, some(answer)) = line.written.cut(':') else panic("a colon that's seen was written")

  // A name keeps its invisible characters, since some languages spell with them.
  student = printf.replace_control_chars(unicode.trim(name))
  problem.submissions.push(Submission { student, answer: pasted.trim(answer) })
}

// Whether a line such as "Next state: J=1" or "Stat: 1 0" may have been meant as a heading. It
// takes the two parts as they're seen.
fn resembles_heading(name: Str, answer: Str) -> Bool {
  if answer.has('|') or not answer.bytes.any(byte => byte.is_digit()) { return false }
  ends_in_two_numbers(answer) or ["spin", "state", "product"].any(word => has_word(name, word))
}

fn ends_in_two_numbers(answer: Str) -> Bool {
  [.., first, second] = answer.words().list() else return false
  half.parse(first) is not none and half.parse(second) is not none
}

// The plural counts too.
fn has_word(text: Str, singular: Str) -> Bool {
  lowered = text.lower_ascii()
  words = unicode.split_where(lowered, char => not unicode.is_letter(char))
  words.any(word => word.trim_suffix("s") == singular)
}

fn parse_pair(words: [Str], usage: Str) -> (Half, Half) {
  [first, second] = words else fail Malformed { reason: "expected `{usage}`" }
  (parse_number(first), parse_number(second))
}

fn parse_number(word: Str) -> Half {
  half.parse(word) else fail Malformed { reason: "{word} {half.requirement}" }
}
