// Text from a word processor, a web page or a joined file has characters that its reader can't see.
import unicode

// CR LF comes before CR, so that it's taken for one break.
const other_line_breaks: List<Text> = [
  "\r\n",
  "\r",
  "\u{b}",
  "\u{c}",
  "\u{85}",
  "\u{2028}",
  "\u{2029}",
]

// Makes every kind of line break an LF. The bytes needn't all be UTF-8.
pub fn with_plain_breaks(bytes: [u8]) -> List<u8> {
  var plain: List<u8> = bytes
  for line_break in other_line_breaks {
    if plain.contains(line_break) { plain = plain.replace(line_break, "\n") }
  }

  plain
}

// Drops what's invisible, and makes a typeset minus or an en dash a plain minus. Any space or line
// break becomes a plain space.
pub fn as_seen(text: Str) -> Text {
  var seen = ""
  for char in text.chars {
    if unicode.is_default_ignorable(char) { continue }
    seen.push_char(if char is '−' | '–' { '-' } else if char.is_space() { ' ' } else { char })
  }

  seen
}

// Drops spaces of any kind, and what's invisible, from both ends.
pub fn trim(text: Str) -> Str {
  unicode.trim_where(text, char => char.is_space() or unicode.is_default_ignorable(char))
}
