// Text from a word processor, a web page or a joined file has characters that its reader can't see.
import unicode

// Drops what's invisible, and makes a typeset minus a plain one. Any space or line break becomes
// a plain space.
pub fn as_seen(text: Str) -> Text {
  var seen = ""
  for char in text.chars {
    if unicode.is_default_ignorable(char) { continue }
    seen.push_char(if char.is_space() { ' ' } else { char })
  }

  seen.replace("−", "-")
}
