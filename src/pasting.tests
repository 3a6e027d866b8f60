// Makes up the changes that text picks up as it's pasted and saved, which its reader can't see.
import random { Rng }

const spaces = " \t\u{a0}\u{2003}\u{2009}\u{202f}\u{205f}\u{3000}"
pub const minuses = "-−–"
pub const line_breaks = "\n\r\u{b}\u{c}\u{85}\u{2028}\u{2029}"
const unseen = "\u{ad}\u{200b}\u{200e}\u{2060}\u{2062}\u{feff}"

// Returns text that looks the same, as it might after a trip through a word processor or a web
// page. A space may also become one of `more_spaces`.
pub fn lookalike(edit rng: Rng, text: Str, more_spaces: Str = "") -> Text {
  var alike = ""
  for char in text.chars {
    if rng.below(4) == 0 { alike.push_char(pick_char(edit rng, unseen)) }
    alike.push_char(match char {
      ' ' => pick_char(edit rng, spaces + more_spaces)
      '-' => pick_char(edit rng, minuses)
      else => char
    })
  }

  alike
}

// Returns the lines with any mix of endings. The last may have none.
pub fn join_lines(edit rng: Rng, lines: [Text]) -> Text {
  var text = ""
  for at, line in lines {
    text.add(line)
    if at == lines.size - 1 and rng.below(2) == 0 { break }

    // An LF straight after a CR wouldn't end another line.
    char = pick_char(edit rng, line_breaks)
    is_pair = char == '\n' and (text.ends_with("\r") or rng.below(2) == 0)
    text.add(if is_pair { "\r\n" } else { "{char}" })
  }

  text
}

fn pick_char(edit rng: Rng, choices: Str) -> Char {
  choices.char_list()[rng.below(choices.char_count())]
}
