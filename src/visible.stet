// Whether people can see anything of a text. The types of saved names can't ask this, since a name
// that was saved earlier has to open whatever is in it.
import calls
import unicode

// Refuses a field that has nothing visible in it. Pass the words with which a blank one is refused.
pub fn check(text: Str, field: Literal, refusal: Literal) {
  if not has_something(text) { fail calls.invalid(refusal, field: field) }
}

pub fn has_something(text: Str) -> Bool {
  for c in text.chars {
    if leaves_a_mark(c) { return true }
  }

  false
}

fn leaves_a_mark(c: Char) -> Bool {
  is_layout = unicode.category(c) is :control | :format | :space_separator | :line_separator
    | :paragraph_separator

  // Unicode counts these as symbols or letters, but they're drawn as nothing: the blank of braille,
  // the place of an object, and the fillers and blanks of Egyptian, Khitan and music.
  is_empty_glyph =
    c is '\u{2800}' | '\u{fffc}' | '\u{13441}' | '\u{13442}' | '\u{16fe4}' | '\u{1d159}'
  not (is_layout or is_empty_glyph or unicode.is_default_ignorable(c))
}

expect has_something(each("Ann\u{200e}", "\u{200f}شريف", "7", "?", "🏠", "한"))

expect not has_something(
  each("", " \t\u{a0}\u{3000}", "\u{200f}\u{200e}", "\u{3164}", "\u{115f}\u{1160}")
)

expect not has_something(
  each("\u{ad}", "\u{fe0f}", "\u{e0041}", "\u{1}", "\u{2800} \u{202e}", "\u{fff9}")
)
