// Characters that a reader can't see, or can't tell from a space.
import unicode

// Writes each of them by its number, as in <U+00A0>, so that an error which quotes the user's text
// shows what's wrong with it.
pub fn spelled_out(text: Str) -> Text {
  var shown = ""
  for c in text.chars {
    if is_invisible(c) { shown.add("<{code_point(c)}>") } else { shown.push_char(c) }
  }

  shown
}

pub fn code_point(c: Char) -> Text { "U+{Int(c).hex(4).upper_ascii()}" }

// Controls and a file name's invalid bytes are left for the log, which has its own escapes.
fn is_invisible(c: Char) -> Bool {
  (unicode.is_default_ignorable(c) or not unicode.is_printable(c)) and not c.is_unsafe_to_print()
}

expect spelled_out("écru 赤 e\u{301}\n") == "écru 赤 e\u{301}\n"
expect spelled_out("\u{feff}red\u{e0100}") == "<U+FEFF>red<U+E0100>"
