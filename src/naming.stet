// How the names of skills and charities are printed, and which count as the same.
import printf
import unicode

// Put a name straight into a sentence, as in "{skill.name}", and it's printed safely. Only the
// sheet's messages about mistakes quote `typed`, and main escapes those.
pub data Name { typed: Text }

pub Name is Shown {
  fn text(self) -> Text { printable(@typed) }
}

// These are invisible and harmless, and are common in Hebrew and Arabic text.
fn is_direction_mark(char: Char) -> Bool { char is '\u{61c}' | '\u{200e}' | '\u{200f}' }

fn without(text: Str, is_dropped: fn(Char) -> Bool) -> Text {
  claim if text.is_empty() { result.is_empty() }

  var kept = ""
  for char in text.chars {
    if not is_dropped(char) { kept.push_char(char) }
  }

  kept
}

// A name could hold a terminal's escapes or a line break, so each of those becomes U+FFFD.
fn printable(text: Str) -> Text {
  printf.replace_control_chars(without(text, is_direction_mark))
}

fn visible(name: Str) -> Text { without(printable(name), unicode.is_default_ignorable) }

// The report would show nothing for this name.
pub fn is_blank(name: Str) -> Bool {
  claim if name.is_empty() { result }

  unicode.trim(visible(name)).is_empty()
}

const dot_above: Char = '\u{307}'

// NFD puts a mark that's under a letter, such as an ogonek, between the letter and its dot.
fn goes_before_dot(char: Char) -> Bool {
  not unicode.nfd("{dot_above}{char}").starts_with("{dot_above}")
}

// Turkish pairs i with İ, and ı with I. In lower case, İ is an i with a dot of its own.
fn with_plain_i(lowered: Str) -> Text {
  var plain = "", is_on_i = false
  letters = unicode.nfd(lowered).replace("ı", "i")
  for char in letters.chars {
    if is_on_i and char == dot_above { continue }
    is_on_i = char == 'i' or (is_on_i and goes_before_dot(char))
    plain.push_char(char)
  }

  plain
}

// Names have the same key if they'd differ in the report only by case, spacing, what's invisible,
// the dot of an i or the curl of an apostrophe.
pub fn key(name: Str) -> Text {
  lowered = unicode.name_key(unicode.words(visible(name)).join(" "))
  with_plain_i(lowered).replace("‘", "'").replace("’", "'")
}
