// How the names of skills and charities are printed.
import printf

// These are invisible and harmless, and are common in Hebrew and Arabic text.
fn is_direction_mark(char: Char) -> Bool { char is '\u{61c}' | '\u{200e}' | '\u{200f}' }

// A name could hold a terminal's escapes or a line break, so each of those becomes U+FFFD.
pub fn printable(text: Str) -> Text {
  var kept = ""
  for char in text.chars {
    if not is_direction_mark(char) { kept.push_char(char) }
  }

  printf.replace_control_chars(kept)
}
